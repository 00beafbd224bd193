import ./example { Isolation }
import ./model
import ./random_examples { random_example }
import ./samples { example_of, lost_update }

// Lists each link with its rows counted from 1, as in "1 rw 4".
fn links_in(script: Str, isolation: Isolation = :latest_committed) -> Text {
  links = find_links(outcome.run(example_of(script, isolation)))
  links.map(link => "{link.from.row + 1} {link.kind.label} {link.to.row + 1}").join(", ")
}

test "a lost update has a link each way" { expect links_in(lost_update) == "2 rw 3, 3 ww 4" }

test "a read depends on the version that it saw, and comes before the next one" {
  script = "1 read y; 2 write x=1; 2 commit; 1 read x; 1 commit; 3 write x=2; 3 commit"
  expect links_in(script, :latest_committed) == "2 wr 4, 2 ww 6, 4 rw 6"
  expect links_in(script, :snapshot) == "2 ww 6, 4 rw 2"
}

test "links follow the order of commits, and point to each transaction's last write" {
  script = "1 write x=1; 2 write x=2; 1 write x=3; 2 write x=4; 2 commit; 1 commit"
  expect links_in(script) == "4 ww 3"
}

test "an aborted or open transaction has no links" {
  script = "1 read x; 2 read y; 1 write y=1; 2 write x=1; 1 commit; 2 {each("abort", "read y")}"
  expect links_in(script) == ""
}

test "reading one's own write makes no link" {
  expect links_in("1 write x=1; 1 read x; 1 commit; 2 write x=2; 2 commit") == "1 ww 4"
}

test "a write that replaces a value is the next one of its item to be committed" {
  for seed in 0..3000 {
    example = random_example(u64(seed))
    outcome = outcome.run(example)
    for link in find_links(outcome).filter(link => link.kind is not :write_read) {
      replaced: Row? = if link.kind is :read_write {
        outcome.sources.get(link.from.row)
      } else {
        link.from.row
      }

      writers = example.committed().filter(transaction => example.steps.any(step => {
        step.transaction == transaction and step.action is :write(item, _) and item == link.item
      }))

      previous = replaced.map(row => example.steps[row].transaction)
      at = writers.find(link.to.transaction) else panic("it isn't a committed writer")
      expect writers.get(at - 1) == previous
    }
  }
}

test "the links are those of the model, each once, in the order of their rows" {
  for seed in 0..3000 {
    example = random_example(u64(seed))
    expect find_links(outcome.run(example))
      == model.links(example).sorted_by(link => (link.from.row, link.to.row))
  }
}
