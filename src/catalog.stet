// The products on sale, which are read from a CSV file.
import csv
import unicode
import ./category { Category }
import ./money { Paise }
import ./names
import ./source { Mistake, Place, Source }

// The seller is paid too little if a purchase costs less than `floor`.
pub data Product { sku: Text, category: Category, price: Paise, floor: Paise }

const columns: List<Text> = ["sku", "category", "price", "floor"]

data Row { headings: [Text], cells: [Text] }

pub fn parse(file: Source) -> List<Product> {
  products = read_rows(file) catch csv.ParseError(e) {
    fail file.place(e.line).mistake("{e.kind.message()}")
  }

  // An export that came out empty mustn't pass as a catalog in which everything is safe.
  if products.is_empty() {
    fail Mistake { message: "{file.name}: there are no products" }
  }

  products
}

fn read_rows(file: Source) -> List<Product> {
  // csv.named_reader would refuse a repeated heading, even of a column that isn't used.
  var rows = csv.reader(file.text, ',')
  if not rows.next() { return [] }

  headings = rows.row.map(name => names.key(name))
  if columns.any(column => headings.count(heading => heading == column) > 1) {
    fail csv.ParseError { line: rows.line, kind: :duplicate_column }
  }

  var products = List<Product>(), first_lines = Map<Text, Int>()
  while rows.next() {
    if rows.row.size != headings.size {
      fail csv.ParseError { line: rows.line, kind: :wrong_cell_count }
    }

    place = file.place(rows.line)
    product = read_product(Row { headings, cells: rows.row }, place)
    if first_lines.get(product.sku) is some(line) {
      fail place.mistake("the sku {product.sku} is already on line {line}")
    }

    first_lines[product.sku] = place.line
    products.push(product)
  }

  products
}

fn read_product(row: Row, place: Place) -> Product {
  path = read_cell(row, "category", place)
  Product {
    sku: read_cell(row, "sku", place),
    category: category.parse(path) else fail place.mistake("\"{path}\" has a blank level"),
    price: read_amount(row, "price", place),
    floor: read_amount(row, "floor", place),
  }
}

fn read_cell(row: Row, column: Str, place: Place) -> Text {
  at = row.headings.find_where(heading => heading == column)
    else fail Mistake { message: "{place.file}: there's no {column} column" }
  cell = unicode.trim(row.cells[at])
  if cell.is_empty() { fail place.mistake("the {column} is blank") }

  cell
}

fn read_amount(row: Row, column: Str, place: Place) -> Paise {
  cell = read_cell(row, column, place)
  money.parse_rupees(cell) else fail place.mistake("the {column} {money.not_an_amount(cell)}")
}
