// How figures are written on the page.
import ./variance { Unit }

// What stands in for a percentage that's withheld.
pub const not_meaningful = "n/m"

fn digits(size: i128, unit: Unit) -> Text {
  if unit == :exact { "{size / 100}.{Int(size % 100).zero_pad(2)}" } else { "{size}" }
}

pub fn amount(figure: i128, unit: Unit) -> Text {
  "{if figure < 0 { "−" } else { "" }}{digits(figure.abs(), unit).with_commas()}"
}

// An amount for a spreadsheet to read.
pub fn plain(figure: i128, unit: Unit) -> Text {
  "{if figure < 0 { "-" } else { "" }}{digits(figure.abs(), unit)}"
}

pub fn change(figure: i128, unit: Unit) -> Text {
  "{if figure > 0 { "+" } else { "" }}{amount(figure, unit)}"
}

pub fn percent(in_tenths: i128?) -> Text {
  tenths = in_tenths else return not_meaningful
  if tenths >= 10_000 { return ">+999%" }
  if tenths <= -10_000 { return "<−999%" }
  sign = if tenths > 0 { "+" } else if tenths < 0 { "−" } else { "" }
  "{sign}{tenths.abs() / 10}.{tenths.abs() % 10}%"
}

pub fn unit_name(currency: Str, unit: Unit) -> Text {
  if unit is :exact | :ones { currency } else { "{currency} {unit.name}" }
}
