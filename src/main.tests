// These tests run the real main on a simulated machine.
import tasks
import server/scenarios { CommandResult, run_command, start_command, write_file }
import ./model

// What a test's files hold. By default there's one toy, at ₹1,000 with a floor of ₹800.
pub data Inputs {
  settings: Text = "sale 2027-10-25 to 2027-10-31\naccepts upi, card\nrounding half-up\n",
  offers: Text = "",
  products: Text = "P,toys,1000,800\n",  // The catalog's rows.
}

pub fn Inputs.of_world(world: model.World) -> Inputs {
  Inputs { settings: "", offers: world.rule_file(), products: world.catalog_rows() }
}

pub fn Inputs.rule_file(self) -> Text { @settings + @offers }

pub fn Inputs.catalog_file(self) -> Text { "sku,category,price,floor\n{@products}" }

// Runs the scene on a machine that has the catalog in c.csv, and the sale and its offers in
// r.offers.
pub fn with_inputs(inputs: Inputs, scene: fn()) {
  (catalog_file, rule_file) = (inputs.catalog_file(), inputs.rule_file())
  files = [("c.csv", catalog_file.bytes), ("r.offers", rule_file.bytes)]
  scenarios.run(main, autostart: false, files: files, scene)
}

const shop_offers = """
  offer TENTH
    team Toys
    discount 10% up to ₹500  # Agreed with finance.
    categories toys
    dates 2027-10-12 to 2027-10-15
  offer CARD100
    discount ₹100
    payments card
    minimum 500
    group bank
  offer UPI50
    discount ₹50
    payments upi
    except toys/kites
    excludes TENTH
  """

// Two of these offers take the kite below its floor, and one takes the pen right down to its own.
pub const shop = Inputs {
  settings: "sale 2027-10-10 to 2027-10-20\naccepts upi, card\nrounding down\n",
  offers: shop_offers,
  products: "KITE,toys/kites,999.99,850\nPEN,office,80,30\n",
}

pub fn refusal(message: Str) -> CommandResult {
  CommandResult { exit_code: 2, stderr: "stackcheck: {message}\n" }
}

pub fn held_back(report: Str) -> CommandResult {
  CommandResult {
    exit_code: 4,
    stdout: report,
    stderr: "stackcheck: the warnings may mean lost rules. Mend them, or use --allow-warnings\n",
  }
}

test "--json changes the report, and not the exit code" with scenarios {
  with_inputs(shop, () => {
    result = run_command("{each("check", "groups --sku KITE")} c.csv r.offers --json")
    expect result.exit_code == 1 and result.stdout.starts_with(`{"verdict":"breaks_floor",`)
  })
}

test "bad input gets a message and no report" with scenarios {
  with_inputs(shop, () => {
    write_file("bad", "offer X\ndiscount 5\nexcludes TENHT")
    expect run_command("check c.csv r.offers bad")
      == refusal("bad:3: there's no offer or group called tenht")
    expect run_command("check missing r.offers") == refusal("missing: no such file or folder")
    expect run_command("check c.csv").exit_code == 2
  })
}

test "a file with CR for its line endings isn't taken for one long comment" with scenarios {
  with_inputs(shop, () => {
    write_file("mac", "# Toys\roffer HALF\rdiscount 50%\r")
    expect run_command("check c.csv r.offers mac")
      == refusal("mac:1: there's a line break here that isn't LF or CR LF")
  })
}

test "a product isn't left out of an offer by a difference that nobody can see" with scenarios {
  path = each("soft\u{a0}toys", "soft  toys", "soft toys\u{200b}")
  products = shop.products + "DUCK,soft toys,100,0\nBEAR,{path},1000,900\n"
  offers = "offer HALF\ndiscount 50%\ncategories soft toys"
  with_inputs(Inputs { ..shop, offers, products }, () => {
    expect run_command("check c.csv r.offers").exit_code == 1
  })
}

test "a # doesn't merge two groups into one" with scenarios {
  bank = each("bank#", "bank #")
  offers = "offer A\ndiscount 15%\ngroup {bank}1\noffer B\ndiscount 15%\ngroup {bank}2\n"
  with_inputs(Inputs { offers }, () => {
    expect run_command("{each("check", "groups --sku P")} c.csv r.offers")
      == refusal("r.offers:6: put a name that has a # in quotes, or spaces around a comment's #")
  })
}

test "a group called none or - doesn't hide a stack" with scenarios {
  with_inputs(Inputs { offers: two_in_groups("None", "none") }, () => {
    expect run_command("check c.csv r.offers")
      == refusal("r.offers:6: a group can't be called none")
  })

  with_inputs(Inputs { offers: two_in_groups("banks", "coupons, -") }, () => {
    expect run_command("plan c.csv r.offers --csv")
      == refusal("r.offers:9: a group can't be called -")
  })
}

test "any other placeholder is a real group" with scenarios {
  report = """
    Checked 2 offers against 1 product, rounding discounts half-up.
        0  can be sold below the floor
        0  undecided
        1  safe

    """

  with_inputs(Inputs { offers: two_in_groups("n/a, none-stacking", "n/a, bank-offers") }, () => {
    expect run_command("check c.csv r.offers") == CommandResult { stdout: report }
  })
}

fn two_in_groups(first: Str, second: Str) -> Text {
  "offer A\ndiscount 15%\ngroup {first}\noffer B\ndiscount 15%\ngroup {second}\n"
}

test "a # can be in a quoted name, or start a comment" with scenarios {
  offers = """
    #note
    offer A #
      #another note
    discount 15% # see #12
    group "bank#1"
    offer B
    discount 15%\t#\tagreed
    group "bank#2"

    """

  report = """
    == Dangerous stacks: 1 ==

    A + B breaks the floor of 1 product:
      P
      For example, P on 2027-10-25, paid by upi:
        list price                     ₹1,000.00
        A           15% off  -₹150.00    ₹850.00
        B           15% off  -₹127.50    ₹722.50
      That's ₹77.50 below its floor of ₹800.00.

    Checked 2 offers against 1 product, rounding discounts half-up.
        1  can be sold below the floor
        0  undecided
        0  safe

    """

  with_inputs(Inputs { offers }, () => {
    expect run_command("check c.csv r.offers") == CommandResult { exit_code: 1, stdout: report }
  })
}

test "a second --sku doesn't replace the first" with scenarios {
  offers = "offer A\ndiscount 200\n"
  with_inputs(Inputs { offers, products: "P,toys,1000,900\nQ,toys,1000,500\n" }, () => {
    expect_repeat("groups c.csv r.offers --sku P --sku Q", "--sku")
    expect_repeat("groups c.csv r.offers --sku=P --json --sku=Q", "--sku")
    expect_repeat("check c.csv r.offers --steps 0 --steps 100", "--steps")
    expect_repeat("--steps 0 check c.csv r.offers --steps 100", "--steps")
  })
}

test "any option but --withhold is refused twice, even with the same value" with scenarios {
  common: List<Text> = ["--json", "--all", "--allow-warnings", "--steps 99"]
  commands = [
    ("check", common + ["--max-stacks 5"]),
    ("groups --sku P", common),
    ("plan", common + ["--max-stacks 5", "--csv"]),
  ]

  with_inputs(Inputs { offers: "offer A\ndiscount 200\n" }, () => {
    for (command, options) in commands {
      for option in options {
        expect run_command("{command} c.csv r.offers {option}").exit_code == 0
        expect_repeat("{command} {option} c.csv r.offers {option}", option.cut(' ').0)
      }
    }

    expect_repeat("groups c.csv r.offers --sku P --sku P", "--sku")
  })
}

test "a value or a file that looks like an option isn't a repeat" with scenarios {
  offers = "offer A\ndiscount 200\n"
  with_inputs(Inputs { offers, products: "--all,toys,1000,500\n" }, () => {
    write_file("--all", "offer B\ndiscount 200\n")
    write_file("w.csv", "sku,offer\n")
    options = "--all --sku=--all --withhold=w.csv --withhold=w.csv"
    expect run_command("groups {options} -- c.csv r.offers --all").exit_code == 0
  })
}

fn expect_repeat(command: Str, option: Str) {
  refused = run_command(command)
  expect refused.exit_code == 2 and refused.stdout.is_empty()
  expect refused.stderr.contains("{option} was given twice")
}

test "a list of categories matches whole levels, and so does except" with scenarios {
  offers = """
    offer A
     discount 100
     categories fashion/brand2, fashion/brand1, fashion/brand, fashion/brand1/shoes
     except fashion/brand1/bags
    """

  products = """
    ONE,Fashion/Brand1,1000,950
    TEN,fashion/brand10,1000,950
    SHOE,fashion/brand1/shoes,1000,950
    BAG,fashion/brand1/bags/tote,1000,950
    TWO,fashion/brand2/bags,1000,950
    TOP,fashion,1000,950
    """

  with_inputs(Inputs { offers, products }, () => {
    planned = run_command("plan c.csv r.offers --csv")
    expect planned.exit_code == 4
    expect planned.stdout == "sku,offer,team,reason\nONE,A,,floor\nSHOE,A,,floor\nTWO,A,,floor\n"
    expect planned.stderr.contains("A names fashion/brand, which has no products")
  })
}

// Changes one byte of each file, or cuts the file short there.
test "damaged input is refused or checked, with no panic or hang" (position: u16, new_byte: u8?) {
  sources = [shop.rule_file(), shop.catalog_file()].map(text => {
    var bytes = copy text.bytes
    index = Int(position) % bytes.size
    if new_byte is some(byte) { bytes[index] = byte } else { bytes.truncate(index) }
    Source { name: "damaged", text: bytes.utf8_lossy() }
  })

  _ = tasks.isolated(limits: tasks.Limits { cpu: :total(5s), memory: 1 << 28 }, () => {
    sale = rule_files.parse(sources[..1]) catch _ { return 0 }
    items = catalog.parse(sources[1]) catch _ { return 0 }
    text_report.of_audit(
      audit.run(Stacking(sale), items, Limits { steps: 1000, stacks: 5 }),
      true,
    ).size
  })
}

test "a reader that goes away ends the tool with 141" with scenarios {
  with_inputs(shop, () => {
    process = start_command("check c.csv r.offers")
    process.close_output()
    expect process.wait_for_exit(1m) == 141
  })
}
