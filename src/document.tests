import sim
import system { FakeDisk }
import tasks
import ./samples { example_of, lost_update }

with Fs, Disk = FakeDisk.new()

fn analysis_of(script: Str) -> Analysis { analysis.analyze(example_of(script)) }

test "of several programs that export to one new file at once, just one gets to" {
  scripts = ["1 read x", "1 read y", "1 read z"]
  simulate(only: [], () => {
    exported = tasks.map(scripts, script => {
      var document = Document {
        path: "a.md",
        name: "a.md",
        example: Frozen.of(Example.new()),
        text: Frozen.of(""),
      }

      document.export(analysis_of(script), 0, may_replace: false) catch HasOtherWork(_) {
        return false
      }

      true
    })

    expect exported.count(did => did) == 1
    winner = exported.find(true) else panic("nobody exported")
    expect io.read_text("a.md") == markdown.write(analysis_of(scripts[winner]))
  })
}

test "a crash or a failing disk leaves the old export or the new one, and success means the new" {
  (before, after) = (analysis_of("1 read x"), analysis_of(lost_update))
  io.save("a.md", markdown.write(before))
  is_exported = simulate(() => sim.with_crashes(() => {
    var document = open("a.md", "a.md").0 catch io.Error(_) { return false }
    document.export(after, 0, may_replace: false) catch io.Error(_) { return false }
    true
  }))

  Disk.restart(Sim.below(9))  // The power fails.
  held = io.read_text("a.md")
  expect held == markdown.write(after) or (held == markdown.write(before) and not is_exported)
}
