// Turns the text of input files into what the searches take.
import bitset { BitSet }
import ./catalog { Product }
import ./model
import ./rule_files
import ./sale { OfferId }
import ./source { Source }
import ./stacking { Stacking }

pub const settings = "sale 2027-10-10 to 2027-10-20\naccepts upi, card, cash\nrounding half-up\n"

pub fn stacking_of(text: Str) -> Stacking {
  Stacking(rule_files.parse([Source { name: "rules", text }]))
}

pub fn products_of(text: Str) -> List<Product> { catalog.parse(Source { name: "catalog", text }) }

// Reads one of the model's worlds through its files, and withholds what its items say.
pub fn load(world: model.World) -> (Stacking, List<Product>) {
  var products = products_of(world.catalog_file())
  for at, item in world.items {
    products[at].withheld = BitSet.of(item.withheld.map(id => OfferId(id)))
  }

  (stacking_of(world.rule_file()), products)
}

// Writes a stack as the model does.
pub fn as_stack(order: [OfferId]) -> List<Int> { order.map(id => Int(id)).sorted() }

// Each offer is its discount and any other clauses, between semicolons. They're named o0, o1 and so
// on.
pub fn offers(bodies: [Str]) -> Stacking {
  var text: Text = settings
  for id, body in bodies {
    text.add("offer o{id}\ndiscount {body.replace(";", "\n")}\n")
  }

  stacking_of(text)
}

pub fn product(price: Str, floor: Str) -> Product {
  products_of("sku,category,price,floor\nP,toys,{price},{floor}")[0]
}
