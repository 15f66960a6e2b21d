import random

const header = "sku,category,price,floor\n"

fn mistake_in(text: Str) -> Text {
  _ = parse(Source { name: "c.csv", text }) catch e { return e.message }
  "no mistake"
}

test "a spreadsheet's export is read, whatever its other columns" {
  text =
    "\u{feff}Floor,Name, SKU ,Category,Price\r\n900,\"Pan, large\",P1 ,Home/Pans,\"₹1,299.50\"\r\n"
  [pan] = parse(Source { name: "c.csv", text }) else panic("there's one row")
  expect (pan.sku, pan.category.describe(), pan.price, pan.floor)
    == ("P1", "home/pans", 129_950, 90_000)
}

test "two other columns may have the same name" {
  expect mistake_in("sku,Image,image,category,price,floor\nA,x,y,toys,5,4") == "no mistake"
}

test "other columns change nothing, but a second price or floor is refused" (seed: u64) {
  var rng = random.new(seed)
  needed: List<(Text, Text)> = [("sku", "A"), ("category", "toys"), ("price", "5"), ("floor", "4")]
  others: List<Text> = ["", "image", "Image ", "old price", "floors"]
  var cells = copy needed
  for _ in 0..rng.below(6) { cells.push((others[rng.below(others.size)], "1")) }

  has_repeat = rng.below(4) == 0
  if has_repeat {
    cells.push((needed[rng.below(needed.size)].0.upper_ascii(), "1"))
  }

  rng.shuffle(edit cells)
  text = cells.map(cell => cell.0).join(",") + "\n" + cells.map(cell => cell.1).join(",")
  if has_repeat {
    expect mistake_in(text) == "c.csv:1: two columns have the same name"
  } else {
    plain = Source { name: "c.csv", text: header + "A,toys,5,4" }
    expect parse(Source { name: "c.csv", text }) == parse(plain)
  }
}

test "a mistake is reported with its line" {
  expect mistake_in(header + "A,toys,5,4\nA,toys,6,4") == "c.csv:3: the sku A is already on line 2"
  expect mistake_in(header + "A,toys,5, ") == "c.csv:2: the floor is blank"
  expect mistake_in(header + "A,toys/,5,4") == `c.csv:2: "toys/" has a blank level`
  expect mistake_in(header + "A,toys,5.001,4")
    .starts_with(`c.csv:2: the price "5.001" isn't an amount`)
  expect mistake_in(header + each("A,toys,1,500,4", "A,toys,5")).starts_with("c.csv:2: ")
  expect mistake_in("sku,category,price\nA,toys,5") == "c.csv: there's no floor column"
  expect mistake_in(each("", header)) == "c.csv: there are no products"
}
