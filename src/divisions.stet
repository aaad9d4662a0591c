// Tells the divisions apart. No file declares them, so two spellings of one name would otherwise
// pass for two divisions, and an entry that's repeated under both would be counted twice.
import unicode
import ./input { Problem }

pub const company_title = "All divisions"

const total_names: List<Text> = ["Total", "Totals", "Grand total"]

// A division's name, as it's spelled on the first line that has it.
data Division { name: Text, line: Int }

pub type Roster {
  by_look: Map<Text, Division>,
  by_spelling: Map<Text, Text>,  // saves working out a name's look on every row
}

pub fn Roster.new() -> Roster { Roster { by_look: Map(), by_spelling: Map() } }

// The first spelling that looked like this one.
pub fn Roster.name_for(edit self, spelling: Str, line: Int) -> Text {
  if @by_spelling.get(spelling) is some(name) { return name }

  division = @by_look.get_or_insert(look_of(spelling), Division { name: spelling, line })
  @by_spelling[spelling] = division.name
  division.name
}

// Beside other divisions, rows with a name for the whole company are an export's own totals.
pub fn Roster.refuse_totals(self) {
  if @by_look.size == 1 { return }
  for look, division in @by_look {
    is_title = unicode.equals_no_case(look, company_title)
    if is_title or total_names.any(name => unicode.equals_no_case(look, name)) {
      whose = if is_title { "the page's" } else { "an export's" }
      fail Problem {
        line: division.line,
        message: "'{division.name}' is {whose} name for the whole company, which is added up "
          + "from the divisions",
      }
    }
  }
}

// What's left of a name once it's drawn.
fn look_of(name: Str) -> Text {
  var visible = ""
  for letter in name.chars {
    if not unicode.is_default_ignorable(letter) { visible.push_char(letter) }
  }

  unicode.words(unicode.nfc(visible)).join(" ")
}
