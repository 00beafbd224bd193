// Breaks a cell's text into lines, and decides how wide each column's text may be.

// Each line after a cell's first begins this far in.
pub const indent = 2

// No column is narrowed to less than this.
const narrowest = 16

// Returns the lines without their indents. Each takes as much as fits, and at least one piece.
pub fn lines(text: Str, width: Int) -> List<Str> {
  claim result.join(" ") == text
  claim every at in 0..result.size - 1 { not is_sign_last(result[at].bytes) }

  var done = List<Str>(), start = 0, end = piece_end(text, 0)
  var used = text[..end].char_count()
  while end < text.size {
    invariant end == text.size or (text[end] == ' ' and not is_sign_last(text.bytes[..end]))
    invariant text.bytes[..start] == if done.is_empty() { [] } else { done.join(" ").bytes + [' '] }

    next = piece_end(text, end + 1)
    size = text[end + 1..next].char_count()
    if used + 1 + size <= width {
      used += 1 + size
    } else {
      done.push(text[start..end])
      (start, used) = (end + 1, indent + size)
    }

    end = next
  }

  done.push(text[start..])
  done
}

spec fn is_sign_last(line: [u8]) -> Bool {
  line.ends_with("=")
    or line.ends_with("→")
    or line.ends_with("+")
    or line.ends_with("-")
    or line.ends_with("*")
}

// The first space from `start` on at which a line may break, or else the end of the text.
fn piece_end(text: Str, start: Size) -> Size {
  for at in start..text.size {
    if text[at] == ' ' and not ends_with_sign(text.bytes[..at]) { return at }
  }

  text.size
}

// A leading minus has no space after it, so a minus before a space is between two terms.
fn ends_with_sign(bytes: [u8]) -> Bool {
  bytes.last() is some('=' | '+' | '-' | '*') or bytes.ends_with("→")
}

// How wide a column's text is with nothing wrapped, and with every break taken.
pub data Extent { whole: Size = 0, least: Size = 0 }

pub fn Extent.make_room_for(edit self, text: Str) {
  @whole = max(@whole, text.char_count())
  for at, piece in lines(text, 0) {
    @least = max(@least, piece.char_count() + if at == 0 { 0 } else { indent })
  }
}

// Narrows the widest columns to one width: the largest at which they add up to no more than `room`.
pub fn widths(extents: [Extent], room: Int) -> List<Size> {
  claim result.size == extents.size
  claim every at, width in result {
    width >= extents[at].least and width >= min(extents[at].whole, 16)
  }

  claim if extents.sum(extent => narrowed(extent, 16)) <= room { result.sum() <= room }
  claim if extents.sum(extent => max(extent.whole, extent.least)) <= room {
    every at, width in result { width >= extents[at].whole }
  }

  widest = extents.map(extent => extent.whole).max() else 0
  var limit = narrowest
  while limit < widest and extents.sum(extent => extent.within(limit + 1)) <= room { limit += 1 }
  extents.map(extent => extent.within(limit))
}

spec fn narrowed(extent: Extent, limit: Int) -> Int {
  max(if extent.whole <= limit { extent.whole } else { limit }, extent.least)
}

fn Extent.within(self, limit: Size) -> Size { max(min(@whole, limit), @least) }
