// What `groups` reports.
import server/scenarios { CommandResult, run_command }
import /src/main { Inputs, refusal, shop, with_inputs }

test "the whole report of groups" with scenarios {
  report = """
    == Groups that can apply together: 1 ==

    UPI50 takes off at most ₹50.00.
      For example, PEN on 2027-10-10, paid by upi:
        list price                       ₹80.00
        UPI50       ₹50.00 off  -₹50.00  ₹30.00

    PEN, with a floor of ₹30.00, is safe.

    """

  with_inputs(shop, () => {
    expect run_command("groups c.csv r.offers --sku PEN") == CommandResult { stdout: report }
    expect run_command("groups c.csv r.offers --sku KITE").exit_code == 1
    expect run_command("groups c.csv r.offers --sku INK")
      == refusal("c.csv: there's no product INK")
  })
}

test "offers that share just one day are a group on that day" with scenarios {
  report = """
    == Groups that can apply together: 2 ==

    ALONE takes off at most ₹300.00.
      For example, P on 2027-10-25, paid by upi:
        list price                     ₹1,000.00
        ALONE       30% off  -₹300.00    ₹700.00

    EARLY + LATE takes off at most ₹250.00.
      For example, P on 2027-10-27, paid by upi:
        list price                                   ₹1,000.00
        LATE        20% off up to ₹150.00  -₹150.00    ₹850.00
        EARLY       ₹100.00 off            -₹100.00    ₹750.00

    P, with a floor of ₹700.00, is safe.

    """

  offers = """
    offer EARLY
     discount 100
     dates 2027-10-25 to 2027-10-27
    offer LATE
     discount 20% up to 150
     dates 2027-10-27 to 2027-10-31
    offer ALONE
     discount 30%
     excludes all
    """

  with_inputs(Inputs { offers, products: "P,toys,1000,700\n" }, () => {
    expect run_command("groups c.csv r.offers --sku P") == CommandResult { stdout: report }
  })
}

test "groups flags a list or a price that it hasn't settled" with scenarios {
  with_inputs(shop, () => {
    hurried = run_command("groups c.csv r.offers --sku PEN --steps 0")
    expect hurried.exit_code == 3 and hurried.stdout.contains("There may be other groups.")
  })

  offers = List.filled_by(20, n => "offer N{n}\ndiscount 1.{n + 10}%\n").join("")
  with_inputs(Inputs { ..shop, offers }, () => {
    bounded = run_command("groups c.csv r.offers --sku PEN --steps 5000")
    expect bounded.exit_code == 0 and bounded.stdout.contains("That's a bound.")
    expect bounded.stdout.contains("The lowest price of 1 group is only bounded.")
  })
}

test "groups prints a bound as the most that's taken off, and not its example" with scenarios {
  // These leave ₹20.16 of ₹80 in any order, and the bound allows a paisa for each rounding.
  offers = [10, 20, 30, 50].map(n => "offer N{n}\ndiscount {n}%\n").join("")
  (floor, finding, code) = each(
    ("20.12", "is safe", 0),
    ("20.13", "is NOT known to be safe", 3),
    ("20.17", "can be sold below the floor", 1),
  )

  products = shop.products.replace("80,30", "80,{floor}")
  with_inputs(Inputs { ..shop, offers, products }, () => {
    result = run_command("groups c.csv r.offers --sku PEN --steps 40")
    expect result.stdout.contains(
      "takes off at most ₹59.88.\n  That's a bound. The most that was found is ₹59.84.\n"
    )
    expect result.stdout.ends_with("PEN, with a floor of ₹{floor}, {finding}.\n")
    expect result.exit_code == code
  })
}

// A ₹1,000 product with a floor of ₹500, and offers of ₹10 whose payment methods overlap.
fn overlapping_payments(count: Size, other_offers: Str = "") -> Inputs {
  by_turns = List.filled_by(count, n => {
    "offer O{n}\ndiscount 10\npayments upi, {if n % 2 == 0 { "card" } else { "wallet" }}\n"
  })

  Inputs {
    settings: "sale 2027-10-25 to 2027-10-31\naccepts upi, card, wallet\nrounding down\n",
    offers: by_turns.join("") + other_offers,
    products: "P,toys,1000,500\n",
  }
}

// The lines of a receipt for these offers of ₹10, with their columns closed up.
fn tens_off(price: Int, ids: [Int]) -> Text {
  List
    .filled_by(ids.size, at => {
      "O{ids[at]} ₹10.00 off -₹10.00 ₹{price - 10 * (at + 1)}.00\n"
    })
    .join("")
}

fn closed_up(report: Str) -> Text {
  report.lines().map(line => "{line.words().list().join(" ")}\n").join("")
}

test "48 offers whose payment methods overlap are one group" with scenarios {
  ids = List.filled_by(48, n => n)
  report = """
    == Groups that can apply together: 1 ==

    {ids.map(n => "O{n}").join(" + ")} takes off at most ₹480.00.
    For example, P on 2027-10-25, paid by upi:
    list price ₹1,000.00
    {tens_off(1000, ids)}
    P, with a floor of ₹500.00, is safe.

    """

  with_inputs(overlapping_payments(48), () => {
    found = run_command("groups c.csv r.offers --sku P")
    expect found.exit_code == 0 and closed_up(found.stdout) == report
  })
}

test "overlapping payment methods don't hide an offer that breaks the floor" with scenarios {
  ids = List.filled_by(24, n => n)
  for_wallets = ids.filter(n => n % 2 == 1)
  report = """
    == Groups that can apply together: 2 ==

    {for_wallets.map(n => "O{n}").join(" + ")} + BIG takes off at most ₹720.00.
    For example, P on 2027-10-25, paid by wallet:
    list price ₹1,000.00
    BIG 60% off -₹600.00 ₹400.00
    {tens_off(400, for_wallets)}That's ₹220.00 below its floor of ₹500.00.

    {ids.map(n => "O{n}").join(" + ")} takes off at most ₹240.00.
    For example, P on 2027-10-25, paid by upi:
    list price ₹1,000.00
    {tens_off(1000, ids)}
    P, with a floor of ₹500.00, can be sold below the floor.

    """

  with_inputs(overlapping_payments(24, "offer BIG\ndiscount 60%\npayments wallet\n"), () => {
    found = run_command("groups c.csv r.offers --sku P")
    expect found.exit_code == 1 and closed_up(found.stdout) == report
  })
}
