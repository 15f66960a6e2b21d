// Turns the text of input files into what the searches take.
import ./catalog { Product }
import ./rule_files
import ./source { Source }
import ./stacking { Stacking }

pub const settings = "sale 2027-10-10 to 2027-10-20\naccepts upi, card, cash\nrounding half-up\n"

pub fn stacking_of(text: Str) -> Stacking {
  Stacking(rule_files.parse([Source { name: "rules", text }]))
}

pub fn products_of(text: Str) -> List<Product> { catalog.parse(Source { name: "catalog", text }) }

// Each offer is its discount and any other clauses, between semicolons. They're named o0, o1 and so
// on.
pub fn offers(bodies: [Str]) -> Stacking {
  var text: Text = settings
  for id, body in bodies {
    text.add("offer o{id}\ndiscount {body.replace(";", "\n")}\n")
  }

  stacking_of(text)
}

pub fn product(price: Str, floor: Str) -> Product {
  products_of("sku,category,price,floor\nP,toys,{price},{floor}")[0]
}
