// Reads a CSV file whose first row names its columns, as a spreadsheet exports it.
import csv
import unicode
import ./names
import ./source { Mistake, Place, Source }

pub type Header { file: Text, headings: List<Text> }

pub type Row { header: read Header, cells: [Text], pub readonly line: Int }

// Visits the rows below the header, and returns the header. Only `columns` will be looked at.
pub fn each_row(file: Source, columns: [Text], visit: fn(Row) fails Mistake) -> Header {
  read_rows(file, columns, visit) catch csv.ParseError(e) {
    fail file.place(e.line).mistake("{e.kind.message()}")
  }
}

fn read_rows(file: Source, columns: [Text], visit: fn(Row) fails Mistake) -> Header {
  // csv.named_reader would refuse a repeated heading, even of a column that isn't used.
  var rows = csv.reader(file.text, ',')
  if not rows.next() { return Header { file: file.name, headings: [] } }

  header = Header { file: file.name, headings: rows.row.map(name => names.key(name)) }
  if columns.any(column => header.headings.count(heading => heading == column) > 1) {
    fail csv.ParseError { line: rows.line, kind: :duplicate_column }
  }

  while rows.next() {
    if rows.row.size != header.headings.size {
      fail csv.ParseError { line: rows.line, kind: :wrong_cell_count }
    }

    visit(Row { header, cells: rows.row, line: rows.line })
  }

  header
}

pub fn Header.require_columns(self, columns: [Text]) {
  if columns.first_where(column => not @headings.has(column)) is some(column) {
    fail @missing(column)
  }
}

fn Header.position(self, column: Str) -> Size {
  @headings.find_where(heading => heading == column) else fail @missing(column)
}

fn Header.missing(self, column: Str) -> Mistake {
  Mistake { message: "{@file}: there's no {column} column" }
}

// Returns the cell without the space around it, and refuses a blank one.
pub fn Row.cell(self, column: Str) -> Str {
  cell = unicode.trim(@cells[@header.position(column)])
  if cell.is_empty() { fail @mistake("the {column} is blank") }

  cell
}

pub fn Row.mistake(self, message: Str) -> Mistake {
  Place { file: @header.file, line: @line }.mistake(message)
}
