// A slow, plain way to wrap cells and narrow columns, which shares no code with wrapping.stet.

// A cell's lines, with their indents. Each is the longest that fits, or else the shortest.
pub fn wrap(text: Str, width: Int) -> List<Text> {
  var words = text.split(' ').list(), lines = List<Text>()
  while not words.is_empty() {
    indent = if lines.is_empty() { "" } else { "  " }
    counts = List
      .filled_by(words.size, at => at + 1)
      .filter(count => words[count - 1] is not "=" | "→" | "+" | "-" | "*")
    count = counts.filter(count => (indent + words[..count].join(" ")).char_count() <= width).max()
      else counts[0]
    lines.push(indent + words[..count].join(" "))
    words.remove_range(0, count)
  }

  lines
}

// How wide each column's text is, given its cells and the room that they have between them.
pub fn column_widths(columns: [List<Text>], room: Int) -> List<Int> {
  widest = columns.flat_map(cells => cells.map(text => text.char_count())).max() else 0
  for limit in reverse 16..=max(widest, 16) {
    widths = columns.map(cells => {
      whole = cells.map(text => text.char_count()).max() else 0
      piece = cells.flat_map(text => wrap(text, 0)).map(line => line.char_count()).max() else 0
      if whole <= limit { whole } else { max(limit, piece) }
    })

    if widths.sum() <= room or limit == 16 { return widths }
  }

  panic("16 is always taken")
}
