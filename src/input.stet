// What the three input files share: CSV with named columns, and problems that name their line.
import csv
import unicode

// A mistake in an input file. It has no line if it's about the file as a whole.
pub data Problem { line: Int? = none, message: Text }

// The cells of one row, without the spaces around them. That includes the no-break space, which
// spreadsheets leave behind, or one entry could be counted under two names that look the same.
pub type Record { pub readonly line: Int, columns: [Str], cells: List<Text> }

// Passes on each row of `text`. The file may have its columns in any order, and others as well.
pub fn each_record(text: Str, columns: [Str], handle: fn(Record) fails Problem) {
  {
    var reader = csv.named_reader(text, ',')
    reader.rename_columns(name => unicode.trim(name).lower_ascii())
    positions = columns.map(column => {
      reader.names.find_where(name => name == column)
        else fail Problem { message: "the first row has to name the columns {columns.join(",")}" }
    })

    while reader.next() {
      // A spreadsheet exports an empty row as a row of commas.
      if reader.row.all(cell => unicode.trim(cell).is_empty()) { continue }
      cells = positions.map(at => Text(unicode.trim(reader.row[at])))
      handle(Record { line: reader.line, columns, cells })
    }
  } catch csv.ParseError(e) {
    fail Problem { line: e.line, message: "{e.kind.message()}" }
  }
}

pub fn Record.problem(self, message: Str) -> Problem { Problem { line: @line, message } }

pub fn Record.optional(self, column: Str) -> Str? {
  cell = @cells[@columns.find(column) else panic("each_record was asked for this column")]
  if cell.is_empty() { none } else { cell }
}

pub fn Record.required(self, column: Str) -> Str {
  @optional(column) else fail @problem("the {column} column is empty")
}
