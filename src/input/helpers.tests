// What the tests of the tables share: ways to write a table, and to see what's wrong with it.
import /src/money { Amount }
import /src/samples { offers_header }
import ./offer_table { read_offers }
import ./year_table { read_years }

pub fn years_mistake(text: Str) -> Text {
  _ = read_years(text) catch e { return e.message }
  "none"
}

pub fn offers_mistake(rows: Str, header: Str = offers_header) -> Text {
  _ = read_offers(header + rows) catch e { return e.message }
  "none"
}

// With so few names, rows often share one.
pub type Name = a | b | c

pub fn cell_of(amount: Amount?) -> Text { amount?.text() else "" }

// Writes a table with its columns rotated by `turn`, and every other row in capitals.
pub fn table_of(rows: [List<Text>], turn: u8) -> Text {
  var text = ""
  for at, row in rows {
    first = Int(turn) % row.size
    line = (row[first..] + row[..first]).join(",")
    text.add("{if at % 2 == 0 { line } else { line.upper_ascii() }}\n")
  }

  text
}

// What can be in a name without a reader seeing it, and what a reader sees as one space.
const unseen: [Str] = ["", "\u{200b}", "\u{feff}", "\u{ad}", "\u{200e}", "\u{2060}"]
const spaces: [Str] = [" ", "  ", "\t", "\u{a0}", "\u{202f}", " \u{200b} "]

// One of the ways to type a name, which a reader would take for the same.
pub data Spelling { mark: u8, marked_at: u8, space: u8, is_padded: Bool, is_upper: Bool }

pub fn Spelling.of(self, name: Str) -> Text {
  padded: Text = if @is_padded { " {name} " } else { name }
  at = Int(@marked_at) % (padded.size + 1)
  marked = padded[..at] + unseen[Int(@mark) % unseen.size] + padded[at..]
  spaced = marked.replace(" ", spaces[Int(@space) % spaces.size])
  if @is_upper { spaced.upper_ascii() } else { spaced }
}
