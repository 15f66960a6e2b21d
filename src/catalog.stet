// The products on sale, which are read from a CSV file.
import csv
import unicode
import ./category { Category }
import ./money { Paise }
import ./names
import ./source { Mistake, Place, Source }

// The seller is paid too little if a purchase costs less than `floor`.
pub data Product { sku: Text, category: Category, price: Paise, floor: Paise }

pub fn parse(file: Source) -> List<Product> {
  products = read_rows(file) catch csv.ParseError(e) {
    fail file.place(e.line).mistake("{e.kind.message()}")
  }

  // An export that came out empty mustn't pass as a catalog in which everything is safe.
  if products.is_empty() {
    fail Mistake { message: "{file.name}: there are no products" }
  }

  products
}

fn read_rows(file: Source) -> List<Product> {
  var rows = csv.named_reader(file.text, ',')
  rows.rename_columns(name => names.key(name))
  var products = List<Product>(), first_lines = Map<Text, Int>()
  while rows.next() {
    place = file.place(rows.line)
    product = read_product(rows, place)
    if first_lines.get(product.sku) is some(line) {
      fail place.mistake("the sku {product.sku} is already on line {line}")
    }

    first_lines[product.sku] = place.line
    products.push(product)
  }

  products
}

fn read_product(row: csv.Reader, place: Place) -> Product {
  path = read_cell(row, "category", place)
  Product {
    sku: read_cell(row, "sku", place),
    category: category.parse(path) else fail place.mistake("\"{path}\" has a blank level"),
    price: read_amount(row, "price", place),
    floor: read_amount(row, "floor", place),
  }
}

fn read_cell(row: csv.Reader, column: Str, place: Place) -> Text {
  cell = row.get(column) else fail Mistake { message: "{place.file}: there's no {column} column" }
  if unicode.trim(cell).is_empty() { fail place.mistake("the {column} is blank") }

  unicode.trim(cell)
}

fn read_amount(row: csv.Reader, column: Str, place: Place) -> Paise {
  cell = read_cell(row, column, place)
  money.parse_rupees(cell) else fail place.mistake("the {column} {money.not_an_amount(cell)}")
}
