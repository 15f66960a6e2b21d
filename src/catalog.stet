// The products on sale, which are read from a CSV file.
import bitset { BitSet }
import ./category { Category }
import ./money { Paise }
import ./sheet { Row }
import ./source { Mistake, Source }

// The seller is paid too little if a purchase costs less than `floor`.
pub data Product {
  sku: Text,
  category: Category,
  price: Paise,
  floor: Paise,
  withheld: BitSet = BitSet.new(),  // The positions of the offers that no purchase of it gets.
}

const columns: List<Text> = ["sku", "category", "price", "floor"]

pub fn parse(file: Source) -> List<Product> {
  var products = List<Product>(), first_lines = Map<Text, Int>()
  _ = sheet.each_row(file, columns, row => {
    product = read_product(row)
    if first_lines.get(product.sku) is some(line) {
      fail row.mistake("the sku {product.sku} is already on line {line}")
    }

    first_lines[product.sku] = row.line
    products.push(product)
  })

  // An export that came out empty mustn't pass as a catalog in which everything is safe.
  if products.is_empty() {
    fail Mistake { message: "{file.name}: there are no products" }
  }

  products
}

fn read_product(row: Row) -> Product {
  path = row.cell("category")
  Product {
    sku: row.cell("sku"),
    category: category.parse(path) else fail row.mistake("\"{path}\" has a blank level"),
    price: read_amount(row, "price"),
    floor: read_amount(row, "floor"),
  }
}

fn read_amount(row: Row, column: Str) -> Paise {
  cell = row.cell(column)
  money.parse_rupees(cell) else fail row.mistake("the {column} {money.not_an_amount(cell)}")
}
