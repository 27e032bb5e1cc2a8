// Small helpers for writing to the player.
import unicode/wrapping
import ./streets { Ghaut, Layout }

pub const width = 78

// Fills the text into whole lines. The first begins with `lead`, and the others are indented to
// match.
pub fn paragraph(text: Str, lead: Str = "") -> Text {
  var lines = ""
  unbroken = text.replace("\n", " ").replace(" ft", "_ft")  // A number stays with its unit.
  rows = wrapping.at_spaces(unbroken, F64(width - lead.size), word => F64(word.size))
  for index, row in rows {
    lines += if index == 0 { "{lead}{row}\n" } else { "{" ".repeat(lead.size)}{row}\n" }
  }

  lines.replace("_ft", " ft")
}

// Joins items as in "a, b and c".
pub fn listed(items: [Text]) -> Text {
  match items {
    [] => ""
    [only] => only
    [.., last] => "{items[..items.size - 1].join(", ")} and {last}"
  }
}

// Names a ghaut by its streets, as in "A-D-H".
pub fn route(layout: Layout, ghaut: Ghaut) -> Text {
  layout.course(ghaut).map(street => street.letter).join("-")
}
