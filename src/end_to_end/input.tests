// How the catalog and the rule files are read, and what's refused.
import server/scenarios { CommandResult, run_command, write_file }
import /src/main { Inputs, refusal, shop, with_inputs }

test "bad input gets a message and no report" with scenarios {
  with_inputs(shop, () => {
    write_file("bad", "offer X\ndiscount 5\nexcludes TENHT")
    expect run_command("check c.csv r.offers bad")
      == refusal("bad:3: there's no offer or group called tenht")
    expect run_command("check missing r.offers") == refusal("missing: no such file or folder")
    expect run_command("check c.csv").exit_code == 2
  })
}

test "a file with CR for its line endings isn't taken for one long comment" with scenarios {
  with_inputs(shop, () => {
    write_file("mac", "# Toys\roffer HALF\rdiscount 50%\r")
    expect run_command("check c.csv r.offers mac")
      == refusal("mac:1: there's a line break here that isn't LF or CR LF")
  })
}

test "a # doesn't merge two groups into one" with scenarios {
  bank = each("bank#", "bank #")
  offers = "offer A\ndiscount 15%\ngroup {bank}1\noffer B\ndiscount 15%\ngroup {bank}2\n"
  with_inputs(Inputs { offers }, () => {
    expect run_command("{each("check", "groups --sku P")} c.csv r.offers")
      == refusal("r.offers:6: put a name that has a # in quotes, or spaces around a comment's #")
  })
}

test "a # can be in a quoted name, or start a comment" with scenarios {
  offers = """
    #note
    offer A #
      #another note
    discount 15% # see #12
    group "bank#1"
    offer B
    discount 15%\t#\tagreed
    group "bank#2"

    """

  report = """
    == Dangerous stacks: 1 ==

    A + B breaks the floor of 1 product:
      P
      For example, P on 2027-10-25, paid by upi:
        list price                     ₹1,000.00
        A           15% off  -₹150.00    ₹850.00
        B           15% off  -₹127.50    ₹722.50
      That's ₹77.50 below its floor of ₹800.00.

    Checked 2 offers against 1 product, rounding discounts half-up.
        1  can be sold below the floor
        0  undecided
        0  safe

    """

  with_inputs(Inputs { offers }, () => {
    expect run_command("check c.csv r.offers") == CommandResult { exit_code: 1, stdout: report }
  })
}

fn two_in_groups(first: Str, second: Str) -> Text {
  "offer A\ndiscount 15%\ngroup {first}\noffer B\ndiscount 15%\ngroup {second}\n"
}

test "a group called none or - doesn't hide a stack" with scenarios {
  with_inputs(Inputs { offers: two_in_groups("None", "none") }, () => {
    expect run_command("check c.csv r.offers")
      == refusal("r.offers:6: a group can't be called none")
  })

  with_inputs(Inputs { offers: two_in_groups("banks", "coupons, -") }, () => {
    expect run_command("plan c.csv r.offers --csv")
      == refusal("r.offers:9: a group can't be called -")
  })
}

test "any other placeholder is a real group" with scenarios {
  report = """
    Checked 2 offers against 1 product, rounding discounts half-up.
        0  can be sold below the floor
        0  undecided
        1  safe

    """

  with_inputs(Inputs { offers: two_in_groups("n/a, none-stacking", "n/a, bank-offers") }, () => {
    expect run_command("check c.csv r.offers") == CommandResult { stdout: report }
  })
}

test "a product isn't left out of an offer by a difference that nobody can see" with scenarios {
  path = each("soft\u{a0}toys", "soft  toys", "soft toys\u{200b}")
  products = shop.products + "DUCK,soft toys,100,0\nBEAR,{path},1000,900\n"
  offers = "offer HALF\ndiscount 50%\ncategories soft toys"
  with_inputs(Inputs { ..shop, offers, products }, () => {
    expect run_command("check c.csv r.offers").exit_code == 1
  })
}

test "a list of categories matches whole levels, and so does except" with scenarios {
  offers = """
    offer A
     discount 100
     categories fashion/brand2, fashion/brand1, fashion/brand, fashion/brand1/shoes
     except fashion/brand1/bags
    """

  products = """
    ONE,Fashion/Brand1,1000,950
    TEN,fashion/brand10,1000,950
    SHOE,fashion/brand1/shoes,1000,950
    BAG,fashion/brand1/bags/tote,1000,950
    TWO,fashion/brand2/bags,1000,950
    TOP,fashion,1000,950
    """

  with_inputs(Inputs { offers, products }, () => {
    planned = run_command("plan c.csv r.offers --csv")
    expect planned.exit_code == 4
    expect planned.stdout == "sku,offer,team,reason\nONE,A,,floor\nSHOE,A,,floor\nTWO,A,,floor\n"
    expect planned.stderr.contains("A names fashion/brand, which has no products")
  })
}
