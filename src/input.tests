import random

fn records_in(text: Str) -> List<(Int, List<Text>)> {
  var records = List<(Int, List<Text>)>()
  each_record(text, ["a", "b"], record => records.push((record.line, record.cells)))
  records
}

// A column that nothing asks for. Its heading is any of a few, so that they often repeat.
data Extra { heading: u8, position: u8 }

const headings: List<Text> = ["", "note", " Note", "ab"]
const cells: List<Text> = ["", "x", "a", "\"1,5\""]

test "extra columns change nothing, whatever they hold" (extras: List<Extra>, seed: u32) {
  var rng = random.new(seed)
  var rows: List<List<Text>> = [["b", "a"], ["1", "2"], ["", ""], ["3", ""]]
  for extra in extras {
    at = Int(extra.position) % (rows[0].size + 1)
    rows[0].insert(at, headings[Int(extra.heading) % headings.size])
    for edit row in rows[1..] { row.insert(at, cells[rng.below(cells.size)]) }
  }

  expect records_in(rows.map(row => row.join(",")).join("\n")) == [(2, ["2", "1"]), (4, ["", "3"])]
}

const blanks: List<Text> = ["", " ", "\t", "\u{a0}", "\u{3000} ", "\"\"", "\" \""]

test "blank rows change only the line numbers, wherever they are and however many cells they have" (
  seed: u32,
) {
  var rng = random.new(seed), lines = List<Text>(), numbers = List<Int>()
  for row in ["b,note,a", "1,x,2", "3,,", ""] {
    for _ in 0..rng.below(3) {
      lines.push(List.filled_by(1 + rng.below(5), _ => blanks[rng.below(blanks.size)]).join(","))
    }

    lines.push(row)
    numbers.push(lines.size)
  }

  text = lines.join(each("\n", "\r\n"))
  expect records_in(text) == [(numbers[1], ["2", "1"]), (numbers[2], ["", "3"])]
}

expect records_in(" \n,,\n") fails Problem {
  line: none,
  message: "the first row has to name the columns a,b",
}

test "a file is refused if it's unclear which cell a column has" {
  (text, line, message) = each(
    ("a,b,a\n1,2,3\n", 1, "two columns have the same name"),
    ("a,b, B\n1,2,3\n", 1, "two columns have the same name"),
    ("a,b,note\n1,2\n", 2, "a row has a different number of cells than the header"),
    (" \na,b,note\n,\n ,x\n", 4, "a row has a different number of cells than the header"),
    ("a,b,note\n1,000,2,\n", 2, "a row has a different number of cells than the header"),
  )

  expect records_in(text) fails Problem { line, message }
}
