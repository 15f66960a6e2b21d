// What `check` reports.
import server/scenarios { CommandResult, run_command, write_file }
import /src/main { Inputs, shop, with_inputs }

test "the whole report of check" with scenarios {
  report = """
    == Dangerous stacks: 1 ==

    TENTH + CARD100 breaks the floor of 1 product:
      KITE
      For example, KITE on 2027-10-12, paid by card:
        list price                                     ₹999.99
        TENTH (Toys)  10% off up to ₹500.00   -₹99.99  ₹900.00
        CARD100       ₹100.00 off            -₹100.00  ₹800.00
      That's ₹50.00 below its floor of ₹850.00.

    == Order-dependent pairs: 1 ==

    TENTH + CARD100: the order changes the price of 1 product
      By up to ₹10.00, for KITE on 2027-10-12, paid by card:
        TENTH, then CARD100  ₹800.00
        CARD100, then TENTH  ₹810.00

    Checked 3 offers against 2 products, rounding discounts down.
        1  can be sold below the floor
        0  undecided
        1  safe

    """

  with_inputs(shop, () => {
    expect run_command("check c.csv r.offers") == CommandResult { exit_code: 1, stdout: report }
  })
}

test "the whole JSON report of check" with scenarios {
  offers = """
    offer A
     team Toys
     discount 10% up to 500
     dates 2027-10-27 to 2027-11-05
    offer B
     discount 100
     payments card
    """

  purchase = `{"sku":"P","date":"2027-10-27","payment":"card","list_paise":99999,`
  cheaper = purchase
    + `"offers":[{"name":"A","team":"Toys","discount_paise":10000},`
    + `{"name":"B","discount_paise":10000}],"paid_paise":79999,"floor_paise":80000}`
  dearer = purchase
    + `"offers":[{"name":"B","discount_paise":10000},`
    + `{"name":"A","team":"Toys","discount_paise":9000}],"paid_paise":80999,"floor_paise":80000}`
  report = `{"verdict":"breaks_floor","rounding":"up","dangerous_stacks":[{"skus":["P"],"example":`
    + cheaper
    + `}],"order_dependent_pairs":[{"product_count":1,"cheaper":`
    + cheaper
    + `,"dearer":`
    + dearer
    + `}],"products":[{"sku":"P","verdict":"breaks_floor"}],"warnings":[]}`
    + "\n"

  settings = "sale 2027-10-25 to 2027-10-31\naccepts upi, card\nrounding up\n"
  with_inputs(Inputs { settings, offers, products: "P,toys,999.99,800\n" }, () => {
    expect run_command("check c.csv r.offers --json")
      == CommandResult { exit_code: 1, stdout: report }
  })
}

test "a list price can break a floor, and so can half a paisa rounded to even" with scenarios {
  report = """
    == Dangerous stacks: 2 ==

    The list price alone breaks the floor of 1 product:
      LOW
      For example, LOW on 2027-10-25, paid by upi:
        list price      ₹99.00
      That's ₹1.00 below its floor of ₹100.00.

    A breaks the floor of 1 product:
      ODD
      For example, ODD on 2027-10-25, paid by upi:
        list price                    ₹100.35
        A           10% off  -₹10.04   ₹90.31
      That's ₹0.01 below its floor of ₹90.32.

    Checked 1 offer against 3 products, rounding discounts half-even.
        2  can be sold below the floor
        0  undecided
        1  safe

    """

  settings = "sale 2027-10-25 to 2027-10-31\naccepts upi, card\nrounding half-even\n"
  products = "LOW,toys,99,100\nEVEN,toys,100.25,90.23\nODD,toys,100.35,90.32\n"
  with_inputs(Inputs { settings, offers: "offer A\n discount 10%\n", products }, () => {
    expect run_command("check c.csv r.offers") == CommandResult { exit_code: 1, stdout: report }
  })
}

test "a stack is reported once, with its deepest breach, and a cut list is flagged" with scenarios {
  products = shop.products + "BALL,toys,1000,900\nTOP,toys,600,490\n"
  with_inputs(Inputs { ..shop, products }, () => {
    report = run_command("check c.csv r.offers --max-stacks 1").stdout
    expect report.contains("3 products:\n  KITE, BALL, TOP\n  For example, BALL on")
    expect not report.contains("Unfinished")
  })

  with_inputs(Inputs { ..shop, products: shop.products + "BALL,toys,1000,999\n" }, () => {
    expect run_command("check c.csv r.offers --max-stacks 1").stdout
      .contains("Raise --max-stacks to list them (1 product):\n  BALL\n")
  })
}

test "a list that's cut short keeps the larger offer" with scenarios {
  report = """
    == Dangerous stacks: 1 ==

    B breaks the floor of 1 product:
      P
      For example, P on 2027-10-25, paid by upi:
        list price                         ₹1,000.00
        B           ₹200.00 off  -₹200.00    ₹800.00
      That's ₹100.00 below its floor of ₹900.00.

    == Unfinished searches: 1 ==
    Any stack above may also break these products' floors, even if it doesn't list them.

    Below the floor by other stacks too. Raise --max-stacks to list them (1 product):
      P

    Checked 2 offers against 1 product, rounding discounts half-up.
        1  can be sold below the floor
        0  undecided
        0  safe

    """

  offers = "offer A\n discount 150\noffer B\n discount 200\n"
  with_inputs(Inputs { offers, products: "P,toys,1000,900\n" }, () => {
    expect run_command("check c.csv r.offers --max-stacks 1")
      == CommandResult { exit_code: 1, stdout: report }
  })
}

test "a safe sale exits with 0, but with 3 if its search is left unfinished" with scenarios {
  with_inputs(Inputs { ..shop, products: shop.products.replace("850", "800") }, () => {
    expect run_command("check c.csv r.offers").exit_code == 0

    hurried = run_command("check c.csv r.offers --steps 2")
    expect hurried.exit_code == 3
    expect hurried.stdout.contains("Any stack above may also break these products' floors")
    expect hurried.stdout.contains(
      "NOT known to be safe. Raise --steps to decide (1 product):\n  KITE\n"
    )
    expect hurried.stdout.ends_with("1  undecided\n    1  safe\n")
  })
}

test "a product with no offers is safe without a step" with scenarios {
  report = """
    == Unfinished searches: 1 ==
    Any stack above may also break these products' floors, even if it doesn't list them.

    NOT known to be safe. Raise --steps to decide (1 product):
      P

    Checked 1 offer against 2 products, rounding discounts half-up.
        0  can be sold below the floor
        1  undecided
        1  safe

    """

  offers = "offer A\n discount 10%\n categories toys\n"
  with_inputs(Inputs { offers, products: "P,toys,1000,500\nBOOK,books,500,500\n" }, () => {
    expect run_command("check c.csv r.offers --steps 0")
      == CommandResult { exit_code: 3, stdout: report }
  })
}

test "a search that runs out of steps after a breach is flagged too" with scenarios {
  with_inputs(shop, () => {
    result = run_command("check c.csv r.offers --steps 8")
    expect result.exit_code == 1
    expect result.stdout.contains("Raise --steps to look further (1 product):\n  KITE\n")
  })
}

test "priorities don't change what check and groups find" with scenarios {
  with_inputs(shop, () => {
    ranked = shop.offers.replace("team Toys", "team Toys\npriority promised") + "\npriority 9"
    write_file("ranked", shop.settings + ranked)
    command = each("check", "groups --sku KITE")
    expect run_command("{command} c.csv ranked") == run_command("{command} c.csv r.offers")
  })
}
