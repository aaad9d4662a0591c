// What the three input files share: CSV with named columns, and problems that name their line.
import csv
import unicode

// A mistake in an input file. It has no line if it's about the file as a whole.
pub data Problem { line: Int? = none, message: Text }

// The cells of one row, without the spaces around them. That includes the no-break space, which
// spreadsheets leave behind, or one entry could be counted under two names that look the same.
pub type Record { pub readonly line: Int, columns: [Str], cells: List<Text> }

// Passes on each row of `text`. The file may have its columns in any order, and others as well.
pub fn each_record(text: Str, columns: [Str], handle: fn(Record) fails Problem) {
  {
    // A `named_reader` would refuse two of the other columns for having the same name.
    var reader = csv.reader(text, ',')
    _ = next_row(edit reader)
    names = reader.row.map(name => unicode.trim(name).lower_ascii())
    positions = columns.map(column => {
      if names.count(name => name == column) > 1 {
        fail csv.ParseError { line: reader.line, kind: :duplicate_column }
      }

      names.find_where(name => name == column)
        else fail Problem { message: "the first row has to name the columns {columns.join(",")}" }
    })

    while next_row(edit reader) {
      if reader.row.size != names.size {
        fail csv.ParseError { line: reader.line, kind: :wrong_cell_count }
      }

      cells = positions.map(at => Text(unicode.trim(reader.row[at])))

      // A row with nothing but a note in an extra column is as good as blank.
      if cells.all(cell => cell.is_empty()) { continue }
      handle(Record { line: reader.line, columns, cells })
    }
  } catch csv.ParseError(e) {
    fail Problem { line: e.line, message: "{e.kind.message()}" }
  }
}

// Moves to the next row that isn't blank, and returns false if there's none.
fn next_row(edit reader: csv.Reader) -> Bool {
  while reader.next() {
    if reader.row.any(cell => not unicode.trim(cell).is_empty()) { return true }
  }

  false
}

pub fn Record.problem(self, message: Str) -> Problem { Problem { line: @line, message } }

pub fn Record.optional(self, column: Str) -> Str? {
  cell = @cells[@columns.find(column) else panic("each_record was asked for this column")]
  if cell.is_empty() { none } else { cell }
}

pub fn Record.required(self, column: Str) -> Str {
  @optional(column) else fail @problem("the {column} column is empty")
}
