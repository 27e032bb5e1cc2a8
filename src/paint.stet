// Colours the plants on a terminal. The words and marks say everything without it.

table color_of(mark: Char) -> Str {
  '*'  => "\x1b[93m"  // bright yellow
  '#'  => "\x1b[32m"  // green
  else => plain
}

const plain = "\x1b[0m"

pub fn painted(line: Str) -> Text {
  var text = "", color = plain
  for char in line.chars {
    if color_of(char) != color {
      color = color_of(char)
      text += color
    }

    text.push_char(char)
  }

  if color == plain { text } else { text + plain }
}

expect painted("no plants") == "no plants"
expect painted("**.#") == "\x1b[93m**\x1b[0m.\x1b[32m#\x1b[0m"
