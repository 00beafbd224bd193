// The file that the example is opened from and exported to.
import io
import ./analysis { Analysis }
import ./example { Example }
import ./markdown
import ./markdown_reader

pub type Document {
  path: Path,
  pub readonly name: Text,
  // The example that was last opened or exported, and its export. If the file holds anything
  // else, that's somebody's work.
  example: Frozen<Example>,
  example_number: Int = 0,
  text: Frozen<Text>,
}

pub data HasOtherWork {}

// Also returns the file's example, which is empty if the file is missing or blank.
pub fn open(path: Path, name: Str) -> (Document, Analysis) {
  claim never uses files except [files.read]

  held = io.read_text(path) catch io.Error { reason: :missing, .. } { "" }
  analysis = if held.is_blank() {
    analysis.analyze(Example.new()) catch _ { panic("an empty example has no write") }
  } else {
    markdown_reader.parse(held)
  }

  example = analysis.outcome.example
  text = markdown.write(analysis)
  (Document { path, name, example: Frozen.of(example), text: Frozen.of(text) }, analysis)
}

pub fn Document.is_behind(self, example: Example) -> Bool { example != @example.value }

// Fails with HasOtherWork, unless `may_replace`, if the file holds anything but an export of the
// example that has this number.
pub fn Document.export(edit self, analysis: Analysis, example_number: Int, may_replace: Bool) {
  text = markdown.write(analysis)
  io.update(@path, wait: 2s, held => {
    if held is some(bytes) and @would_lose(bytes, example_number, text) and not may_replace {
      fail HasOtherWork {}
    }

    copy text.bytes
  })

  @example = Frozen.of(analysis.outcome.example)
  @example_number = example_number
  @text = Frozen.of(text)
}

// Whether somebody's work would be lost if `text` replaced what the file holds.
fn Document.would_lose(self, held: [u8], example_number: Int, text: Str) -> Bool {
  is_last_export = example_number == @example_number and held == @text.bytes
  not (held.is_empty() or held == text.bytes or is_last_export)
}
