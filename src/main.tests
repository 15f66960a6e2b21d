// The setup for running the real main on a simulated machine, and the tests of its options and its
// output. The other tests that use this setup are in end_to_end/, with a file for each subject.
import server/scenarios { CommandResult, run_command, start_command, write_file }
import ./model

// What a test's files hold. By default there's one toy, at ₹1,000 with a floor of ₹800.
pub data Inputs {
  settings: Text = "sale 2027-10-25 to 2027-10-31\naccepts upi, card\nrounding half-up\n",
  offers: Text = "",
  products: Text = "P,toys,1000,800\n",  // The catalog's rows.
}

pub fn Inputs.of_world(world: model.World) -> Inputs {
  Inputs { settings: "", offers: world.rule_file(), products: world.catalog_rows() }
}

pub fn Inputs.rule_file(self) -> Text { @settings + @offers }

pub fn Inputs.catalog_file(self) -> Text { "sku,category,price,floor\n{@products}" }

// Runs the scene on a machine that has the catalog in c.csv, and the sale and its offers in
// r.offers.
pub fn with_inputs(inputs: Inputs, scene: fn()) {
  (catalog_file, rule_file) = (inputs.catalog_file(), inputs.rule_file())
  files = [("c.csv", catalog_file.bytes), ("r.offers", rule_file.bytes)]
  scenarios.run(main, autostart: false, files: files, scene)
}

const shop_offers = """
  offer TENTH
    team Toys
    discount 10% up to ₹500  # Agreed with finance.
    categories toys
    dates 2027-10-12 to 2027-10-15
  offer CARD100
    discount ₹100
    payments card
    minimum 500
    group bank
  offer UPI50
    discount ₹50
    payments upi
    except toys/kites
    excludes TENTH
  """

// Two of these offers take the kite below its floor, and one takes the pen right down to its own.
pub const shop = Inputs {
  settings: "sale 2027-10-10 to 2027-10-20\naccepts upi, card\nrounding down\n",
  offers: shop_offers,
  products: "KITE,toys/kites,999.99,850\nPEN,office,80,30\n",
}

pub fn refusal(message: Str) -> CommandResult {
  CommandResult { exit_code: 2, stderr: "stackcheck: {message}\n" }
}

pub fn held_back(report: Str) -> CommandResult {
  CommandResult {
    exit_code: 4,
    stdout: report,
    stderr: "stackcheck: the warnings may mean lost rules. Mend them, or use --allow-warnings\n",
  }
}

fn expect_repeat(command: Str, option: Str) {
  refused = run_command(command)
  expect refused.exit_code == 2 and refused.stdout.is_empty()
  expect refused.stderr.contains("{option} was given twice")
}

test "a second --sku doesn't replace the first" with scenarios {
  offers = "offer A\ndiscount 200\n"
  with_inputs(Inputs { offers, products: "P,toys,1000,900\nQ,toys,1000,500\n" }, () => {
    expect_repeat("groups c.csv r.offers --sku P --sku Q", "--sku")
    expect_repeat("groups c.csv r.offers --sku=P --json --sku=Q", "--sku")
    expect_repeat("check c.csv r.offers --steps 0 --steps 100", "--steps")
    expect_repeat("--steps 0 check c.csv r.offers --steps 100", "--steps")
  })
}

test "any option but --withhold is refused twice, even with the same value" with scenarios {
  common: List<Text> = ["--json", "--all", "--allow-warnings", "--steps 99"]
  commands = [
    ("check", common + ["--max-stacks 5"]),
    ("groups --sku P", common),
    ("plan", common + ["--max-stacks 5", "--csv"]),
  ]

  with_inputs(Inputs { offers: "offer A\ndiscount 200\n" }, () => {
    for (command, options) in commands {
      for option in options {
        expect run_command("{command} c.csv r.offers {option}").exit_code == 0
        expect_repeat("{command} {option} c.csv r.offers {option}", option.cut(' ').0)
      }
    }

    expect_repeat("groups c.csv r.offers --sku P --sku P", "--sku")
  })
}

test "a value or a file that looks like an option isn't a repeat" with scenarios {
  offers = "offer A\ndiscount 200\n"
  with_inputs(Inputs { offers, products: "--all,toys,1000,500\n" }, () => {
    write_file("--all", "offer B\ndiscount 200\n")
    write_file("w.csv", "sku,offer\n")
    options = "--all --sku=--all --withhold=w.csv --withhold=w.csv"
    expect run_command("groups {options} -- c.csv r.offers --all").exit_code == 0
  })
}

test "--json changes the report, and not the exit code" with scenarios {
  with_inputs(shop, () => {
    result = run_command("{each("check", "groups --sku KITE")} c.csv r.offers --json")
    expect result.exit_code == 1 and result.stdout.starts_with(`{"verdict":"breaks_floor",`)
  })
}

test "a reader that goes away ends the tool with 141" with scenarios {
  with_inputs(shop, () => {
    process = start_command("check c.csv r.offers")
    process.close_output()
    expect process.wait_for_exit(1m) == 141
  })
}
