import random { Rng }
import unicode
import ./companies { Company, Entry, Recipe }
import ./comparison { expect_same_statements }
import ./input { Problem }
import ./model
import ./samples { cents, in_cents, statements_of }

test "one division has one statement, with just the accounts that it uses" {
  [only] = statements_of("North,rent,USD,30,40\nNorth,goods,USD,100,90\n") else panic("one")
  expect only.title == "North"
  expect only.bottom_line.amounts == in_cents(70_00, 50_00, 50_00)
  expect only.bottom_line.parts.map(part => part.heading.name) == ["Revenue", "Costs"]
  expect only.bottom_line.row_count == 5
}

test "several divisions follow the whole company" {
  all = statements_of("North,goods,USD,100,90\nSouth,goods,EUR,100,120\n")
  expect all.map(statement => statement.title) == ["All divisions", "North", "South"]
  expect all[0].bottom_line.amounts == in_cents(225_00, 240_00, 270_00)
}

test "where differences cancel out, a subtotal explains the largest of them" {
  line = statements_of(
    "North,goods,EUR,120,100\nNorth,wages,USD,9,8\nNorth,rent,USD,1,2\n"
  )[0].bottom_line
  expect line.amounts.actual == line.amounts.budget
  expect line.explains == cents(25_00 + 25_00)
}

test "every line of every statement is the sum of its own entries" (recipe: Recipe) {
  company = Company.of(recipe)
  expect_same_statements(company, company.statements(), model.statements_of(company))
}

const spaces: List<Text> = [" ", "  ", "\t", "\u{a0}", "\u{202f}", " \u{3000}"]
const invisibles: List<Text> = ["\u{ad}", "\u{200b}", "\u{200e}", "\u{2060}", "\u{feff}"]

// The name in other characters, which a reader would take for the same ones.
fn respelled(edit rng: Rng, name: Str) -> Text {
  var spelling = ""
  for letter in name.chars {
    if rng.chance(0.1) { spelling.add(invisibles[rng.below(invisibles.size)]) }
    match letter {
      ' ' => spelling.add(spaces[rng.below(spaces.size)])
      'é' if rng.chance(0.5) => spelling.add("e\u{301}")
      else => spelling.push_char(letter)
    }
  }

  spelling
}

test "how a division's name is encoded changes no statement" (recipe: Recipe) {
  plain = Company.of(recipe)
  var rng = random.new(recipe.seed), mixed = copy plain
  for edit entry in mixed.entries {
    entry.division = respelled(edit rng, "Région {entry.division}")
  }

  expect mixed.statements().map(each => each.bottom_line)
    == plain.statements().map(each => each.bottom_line)
}

// The name with any of its letters as capitals.
fn recapitalized(edit rng: Rng, name: Str) -> Text {
  share = [0.0, 0.5, 1.0][rng.below(3)]
  var spelling = ""
  for letter in name.chars {
    spelling.add(
      if rng.chance(share) { unicode.upper("{letter}") } else { unicode.lower("{letter}") }
    )
  }

  spelling
}

// Some of these have a letter whose capital is two letters, or is shared with another letter.
const regions: List<Text> = ["Région", "Île", "Gießen", "Σύρος", "Москва", "Aydın", "İzmir"]

test "how a division's name is capitalized changes no statement, and hides no repeat" (
  recipe: Recipe,
) {
  plain = Company.of(recipe)
  var rng = random.new(recipe.seed), mixed = copy plain
  region = regions[rng.below(regions.size)]
  var first_spellings = Map<Text, Text>()
  for edit entry in mixed.entries {
    spelling = recapitalized(edit rng, "{region} {entry.division}")
    _ = first_spellings.get_or_insert(entry.division, spelling)
    entry.division = spelling
  }

  expect mixed.statements() == plain.statements().map(each => {
    Statement { ..each, title: first_spellings.get(each.title) else each.title }
  })

  repeated = plain.entries[rng.below(plain.entries.size)]
  division = respelled(edit rng, recapitalized(edit rng, "{region} {repeated.division}"))
  mixed.entries.push(Entry { ..repeated, division })
  line = mixed.entries.size + 1
  expect mixed.statements() fails Problem { line, .. }
}

// Gives one of the divisions this name, in any spelling, and returns the first line that has it.
fn rename_a_division(edit company: Company, edit rng: Rng, name: Str) -> Int {
  renamed = company.entries[rng.below(company.entries.size)].division
  first = company.entries.find_where(entry => entry.division == renamed) else panic("it's used")
  capitalized = recapitalized(edit rng, name)
  for edit entry in company.entries {
    if entry.division == renamed { entry.division = respelled(edit rng, capitalized) }
  }

  first + 2
}

test "no division can pass for the company, unless it's the only one" (recipe: Recipe) {
  var company = Company.of(recipe), rng = random.new(recipe.seed)
  before = company.statements()
  name = each("All divisions", "Total", "Totals", "Grand total")
  line = rename_a_division(edit company, edit rng, name)
  if before.size == 1 {
    expect company.statements().map(each => each.bottom_line) == [before[0].bottom_line]
  } else {
    expect company.statements() fails Problem { line, .. }
  }
}

test "a name that's only like a total's is a division" (recipe: Recipe) {
  var company = Company.of(recipe), rng = random.new(recipe.seed)
  before = company.statements()
  name = each("Total Care", "Europe total", "Subtotal", "Grand totals", "Grand", "Totál")
  _ = rename_a_division(edit company, edit rng, name)
  expect company.statements().map(each => each.bottom_line) == before.map(each => each.bottom_line)
}
