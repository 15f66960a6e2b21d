// What `check` reports.
import server/scenarios { CommandResult, run_command, write_file }
import /src/main { Inputs, shop, with_inputs }

test "the whole report of check" with scenarios {
  report = """
    == Dangerous stacks: 1 ==

    TENTH + CARD100 breaks the floor of 1 product:
      KITE
      For example, KITE on 2027-10-12, paid by card:
        list price                                     ₹999.99
        TENTH (Toys)  10% off up to ₹500.00   -₹99.99  ₹900.00
        CARD100       ₹100.00 off            -₹100.00  ₹800.00
      That's ₹50.00 below its floor of ₹850.00.

    == Order-dependent pairs: 1 ==

    TENTH + CARD100: the order changes the price of 1 product
      By up to ₹10.00, for KITE on 2027-10-12, paid by card:
        TENTH, then CARD100  ₹800.00
        CARD100, then TENTH  ₹810.00

    Checked 3 offers against 2 products, rounding discounts down.
        1  can be sold below the floor
        0  undecided
        1  safe

    """

  with_inputs(shop, () => {
    expect run_command("check c.csv r.offers") == CommandResult { exit_code: 1, stdout: report }
  })
}

test "a stack is reported once, with its deepest breach, and a cut list is flagged" with scenarios {
  products = shop.products + "BALL,toys,1000,900\nTOP,toys,600,490\n"
  with_inputs(Inputs { ..shop, products }, () => {
    report = run_command("check c.csv r.offers --max-stacks 1").stdout
    expect report.contains("3 products:\n  KITE, BALL, TOP\n  For example, BALL on")
    expect not report.contains("Unfinished")
  })

  with_inputs(Inputs { ..shop, products: shop.products + "BALL,toys,1000,999\n" }, () => {
    expect run_command("check c.csv r.offers --max-stacks 1").stdout
      .contains("Raise --max-stacks to list them (1 product):\n  BALL\n")
  })
}

test "a safe sale exits with 0, but with 3 if its search is left unfinished" with scenarios {
  with_inputs(Inputs { ..shop, products: shop.products.replace("850", "800") }, () => {
    expect run_command("check c.csv r.offers").exit_code == 0

    hurried = run_command("check c.csv r.offers --steps 2")
    expect hurried.exit_code == 3
    expect hurried.stdout.contains("Any stack above may also break these products' floors")
    expect hurried.stdout.contains(
      "NOT known to be safe. Raise --steps to decide (1 product):\n  KITE\n"
    )
    expect hurried.stdout.ends_with("1  undecided\n    1  safe\n")
  })
}

test "a search that runs out of steps after a breach is flagged too" with scenarios {
  with_inputs(shop, () => {
    result = run_command("check c.csv r.offers --steps 8")
    expect result.exit_code == 1
    expect result.stdout.contains("Raise --steps to look further (1 product):\n  KITE\n")
  })
}

test "priorities don't change what check and groups find" with scenarios {
  with_inputs(shop, () => {
    ranked = shop.offers.replace("team Toys", "team Toys\npriority promised") + "\npriority 9"
    write_file("ranked", shop.settings + ranked)
    command = each("check", "groups --sku KITE")
    expect run_command("{command} c.csv ranked") == run_command("{command} c.csv r.offers")
  })
}
