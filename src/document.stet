// The file that the example is exported to.
import io
import ./analysis { Analysis }
import ./example { Example }
import ./markdown

pub type Document {
  path: Path,
  pub readonly name: Text,
  // The example that was last exported, and the text that it made. If the file holds anything
  // else, that's somebody's work.
  example: Frozen<Example>,
  text: Frozen<Text>,
}

pub data HasOtherWork {}

pub fn Document.new(path: Path, name: Str) -> Document {
  Document { path, name, example: Frozen.of(Example.new()), text: Frozen.of("") }
}

pub fn Document.is_behind(self, example: Example) -> Bool { example != @example.value }

// Fails with HasOtherWork, unless `may_replace`, if the file holds what this didn't put there.
pub fn Document.export(edit self, analysis: Analysis, may_replace: Bool) {
  text = markdown.write(analysis)
  io.update(@path, wait: 2s, held => {
    is_other_work =
      held is some(bytes) and not bytes.is_empty() and bytes != @text.bytes and bytes != text.bytes
    if is_other_work and not may_replace { fail HasOtherWork {} }
    copy text.bytes
  })

  @example = Frozen.of(analysis.outcome.example)
  @text = Frozen.of(text)
}
