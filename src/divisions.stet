// Tells the divisions apart. No file declares them, so two spellings of one name would otherwise
// pass for two divisions, and an entry that's repeated under both would be counted twice.
import unicode
import ./input { Problem }

pub const company_title = "All divisions"

const company_key = key_of(company_title)
const total_keys = ["Total", "Totals", "Grand total"].map(name => key_of(name))

// A division's name, as it's spelled on the first line that has it.
data Division { name: Text, line: Int }

pub type Roster {
  by_key: Map<Text, Division>,
  by_spelling: Map<Text, Text>,  // saves working out a name's key on every row
}

pub fn Roster.new() -> Roster { Roster { by_key: Map(), by_spelling: Map() } }

// The first spelling that has the same key as this one.
pub fn Roster.name_for(edit self, spelling: Str, line: Int) -> Text {
  if @by_spelling.get(spelling) is some(name) { return name }

  division = @by_key.get_or_insert(key_of(spelling), Division { name: spelling, line })
  @by_spelling[spelling] = division.name
  division.name
}

// Beside other divisions, rows with a name for the whole company are an export's own totals.
pub fn Roster.refuse_totals(self) {
  if @by_key.size == 1 { return }
  for key, division in @by_key {
    if key == company_key or total_keys.has(key) {
      whose = if key == company_key { "the page's" } else { "an export's" }
      fail Problem {
        line: division.line,
        message: "'{division.name}' is {whose} name for the whole company, which is added up "
          + "from the divisions",
      }
    }
  }
}

// What's left of a name once it's drawn, without its capitals.
fn key_of(name: Str) -> Text {
  var visible = ""
  for letter in name.chars {
    if not unicode.is_default_ignorable(letter) { visible.push_char(letter) }
  }

  folded = unicode.nfd(unicode.name_key(unicode.words(visible).join(" ")))

  // Turkish pairs ı with I and i with İ, where other languages pair i with I, so all four match.
  folded.replace("ı", "i").replace("i\u{307}", "i")
}
