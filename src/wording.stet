// How figures and names are written on the page.
import ./variance { Unit }

// What stands in for a percentage that's withheld.
pub const not_meaningful = "n/m"

fn digits(size: i128, unit: Unit) -> Text {
  if unit == :exact { "{size / 100}.{Int(size % 100).zero_pad(2)}" } else { "{size}" }
}

pub fn amount(figure: i128, unit: Unit) -> Text {
  "{if figure < 0 { "−" } else { "" }}{digits(figure.abs(), unit).with_commas()}"
}

// An amount for a spreadsheet to read.
pub fn plain(figure: i128, unit: Unit) -> Text {
  "{if figure < 0 { "-" } else { "" }}{digits(figure.abs(), unit)}"
}

pub fn change(figure: i128, unit: Unit) -> Text {
  "{if figure > 0 { "+" } else { "" }}{amount(figure, unit)}"
}

pub fn percent(in_tenths: i128?) -> Text {
  tenths = in_tenths else return not_meaningful
  if tenths >= 10_000 { return ">+999%" }
  if tenths <= -10_000 { return "<−999%" }
  sign = if tenths > 0 { "+" } else if tenths < 0 { "−" } else { "" }
  "{sign}{tenths.abs() / 10}.{tenths.abs() % 10}%"
}

pub fn unit_name(currency: Str, unit: Unit) -> Text {
  if unit is :exact | :ones { isolated(currency) } else { "{isolated(currency)} {unit.name}" }
}

// A name as it has to be written among other words, or a right-to-left one would draw the figures
// beside it into its own order. It goes between left-to-right marks, and any embedding or isolate
// that it opens is closed. It looks the same as it does alone, and a spare closer does nothing.
pub fn isolated(name: Str) -> Text {
  var can_turn = false, embeddings = 0, isolates = 0
  for letter in name.chars {
    match letter {
      '\u{202a}' | '\u{202b}' | '\u{202d}' | '\u{202e}' => embeddings += 1
      '\u{2066}'..='\u{2068}' => isolates += 1
      else => can_turn = can_turn or is_right_to_left(letter)
    }
  }

  if not can_turn and embeddings + isolates == 0 { return name }
  "\u{200e}{name}{"\u{2069}".repeat(isolates)}{"\u{202c}".repeat(embeddings)}\u{200e}"
}

// The right-to-left mark, and the blocks that Unicode keeps for such scripts, present and future.
fn is_right_to_left(letter: Char) -> Bool {
  letter is '\u{200f}' | '\u{590}'..='\u{8ff}' | '\u{fb1d}'..='\u{fdff}' | '\u{fe70}'..='\u{fefe}'
    | '\u{10800}'..='\u{10fff}' | '\u{1e800}'..='\u{1efff}'
}
