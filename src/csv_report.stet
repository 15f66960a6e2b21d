// A plan as a CSV file, which the checkout can load and --withhold reads back.
import ./planning { Plan }
import ./sale { Sale }

const needs_quotes = ascii_set(",\"\r\n")

pub fn of_plans(plans: [Plan], sale: Sale) -> Text {
  offers = sale.offers.map(offer => "{cell(offer.name)},{cell(offer.team else "")}")
  var text = "sku,offer,team,reason\n"
  for plan in plans {
    sku = cell(plan.product.sku)
    for entry in plan.entries {
      text.add("{sku},{offers[entry.offer]},{entry.reason.name}\n")
    }
  }

  text
}

// csv.Writer would also quote a name that starts with a byte-order mark, which isn't needed here.
fn cell(name: Str) -> Text {
  if name.find_in(needs_quotes) is none { name } else { `"` + name.replace(`"`, `""`) + `"` }
}
