// The file that the example is opened from and exported to.
import io
import ./analysis { Analysis }
import ./example { Example }
import ./markdown

pub type Document {
  path: Path,
  pub readonly name: Text,
  // The example that was last opened or exported, and its export. If the file holds anything
  // else, that's somebody's work.
  example: Frozen<Example>,
  text: Frozen<Text>,
}

pub data HasOtherWork {}

// Also returns the file's example, which is empty if the file is missing or blank.
pub fn open(path: Path, name: Str) -> (Document, Analysis) {
  held = io.read_text(path) catch io.Error { reason: :missing, .. } { "" }
  example = if held.is_blank() { Example.new() } else { markdown.parse(held) }
  analysis = analysis.analyze(example)
  text = markdown.write(analysis)
  (Document { path, name, example: Frozen.of(example), text: Frozen.of(text) }, analysis)
}

pub fn Document.is_behind(self, example: Example) -> Bool { example != @example.value }

// Treats what the file holds as other work, as it is once the user has begun a new example.
pub fn Document.protect(edit self) { @text = Frozen.of("") }

// Fails with HasOtherWork, unless `may_replace`, if the file holds anything but that export.
pub fn Document.export(edit self, analysis: Analysis, may_replace: Bool) {
  text = markdown.write(analysis)
  io.update(@path, wait: 2s, held => {
    is_other_work =
      held is some(bytes) and not bytes.is_empty() and bytes != @text.bytes and bytes != text.bytes
    if is_other_work and not may_replace { fail HasOtherWork {} }
    copy text.bytes
  })

  @example = Frozen.of(analysis.outcome.example)
  @text = Frozen.of(text)
}
