// What `plan` reports, and the plans that it saves.
import server/scenarios { CommandResult, run_command, write_file }
import /src/main { Inputs, held_back, refusal, with_inputs }
import /src/model

test "the whole report of plan" with scenarios {
  offers = """
    offer CARD10
     discount 10%
     payments card
     team Banks
    offer DEAL20
     discount 20%
     categories toys
     team Toys
    offer SAVE50
     discount 50
     minimum 999
    """

  report = """
    == Offers to withhold: 2 ==

    DEAL20 (Toys), from 2 products:
      ROBOT, KITE

    CARD10 (Banks), from 1 product:
      KITE

    The rest of this report assumes that they are withheld.

    == Order-dependent pairs: 1 ==

    CARD10 + SAVE50: the order changes the price of 1 product
      By up to ₹5.00, for ROBOT on 2027-10-25, paid by card:
        CARD10, then SAVE50  ₹850.00
        SAVE50, then CARD10  ₹855.00

    Checked 3 offers against 3 products, rounding discounts half-up.
        0  can be sold below the floor
        0  undecided
        3  safe

    """

  products = "ROBOT,toys,1000,700\nKITE,toys,500,460\nBALL,toys,200,144\n"
  with_inputs(Inputs { offers, products }, () => {
    expect run_command("plan c.csv r.offers") == CommandResult { stdout: report }
  })
}

test "a plan can't mend a floor that promised offers break" with scenarios {
  offers = """
    offer A
     discount 15%
     priority promised
    offer B
     discount 15%
     priority promised
    offer C
     discount 1%
    offer BOOKS
     discount 5%
     categories books
    """

  report = """
    == Offers to withhold: 2 ==

    C, from 1 product:
      P

    BOOKS, from 1 product:
      Q

    The rest of this report assumes that they are withheld.

    == Dangerous stacks: 1 ==

    A + B breaks the floor of 1 product:
      P
      For example, P on 2027-10-25, paid by upi:
        list price                     ₹1,000.00
        A           15% off  -₹150.00    ₹850.00
        B           15% off  -₹127.50    ₹722.50
      That's ₹77.50 below its floor of ₹800.00.

    Checked 4 offers against 2 products, rounding discounts half-up.
        1  can be sold below the floor
        0  undecided
        1  safe

    """

  with_inputs(Inputs { offers, products: "P,toys,1000,800\nQ,books,1000,700\n" }, () => {
    expect run_command("plan c.csv r.offers") == CommandResult { exit_code: 1, stdout: report }
  })
}

test "with nothing to withhold, plan prints only check's report" with scenarios {
  offers = [0, 1, 2].map(n => "offer N{n}\ndiscount 15%\npriority promised\n").join("")
  with_inputs(Inputs { offers }, () => {
    arguments = "c.csv r.offers {each("", "--max-stacks 1", "--steps 0")}"
    expect run_command("plan {arguments}") == run_command("check {arguments}")
  })
}

test "a plan's lists are cut as usual, but not its count of unfinished searches" with scenarios {
  offers = List.filled_by(12, n => "offer N{n}\ndiscount 1\n").join("")
  products = List.filled_by(11, n => "P{n},toys,1000,800\n").join("")
  with_inputs(Inputs { offers, products }, () => {
    short = run_command("plan c.csv r.offers --steps 0")
    expect short.exit_code == 0 and short.stdout.starts_with("== Offers to withhold: 12 ==\n")
    expect short.stdout.contains(
      "N9, from 11 products:\n  P0, P1, P2, P3, P4, P5, P6, P7, P8, P9 and 1 more\n\n"
        + "… and 2 more, which --all shows.\n\n"
        + "In 132 cases, an offer is withheld from a product because the search ran out of steps. "
        + "Raise --steps to decide.\n\nThe rest of this report"
    )
    expect run_command("plan c.csv r.offers --steps 0 --all").stdout
      .contains("N11, from 11 products:\n  P0, P1, P2, P3, P4, P5, P6, P7, P8, P9, P10\n")
  })
}

test "with no steps, a plan withholds every offer and says why" with scenarios {
  offers = "offer A\n discount 10\noffer B\n discount 500\n"
  with_inputs(Inputs { offers, products: "P,toys,1000,900\n" }, () => {
    saved = run_command("plan c.csv r.offers --steps 0 --csv")
    expect saved.exit_code == 0 and saved.stderr.contains("ran out of steps")
    expect saved.stdout == "sku,offer,team,reason\nP,A,,steps\nP,B,,steps\n"
  })
}

test "a plan's JSON ends with its rows, given or not" with scenarios {
  offers = "offer A\n discount 50\n team Toys\noffer B\n discount 150\noffer C\n discount 180\n"
  with_inputs(Inputs { offers, products: "P,toys,1000,800\nQ,toys,1000,620\n" }, () => {
    write_file("w.csv", "sku,offer\nGONE,A\nP,A\nGONE,B\n")
    expect run_command("plan c.csv r.offers --withhold w.csv --json") == held_back(
      `{"verdict":"safe","rounding":"half-up","dangerous_stacks":[],"order_dependent_pairs":[],`
        + `"products":[{"sku":"P","verdict":"safe"},{"sku":"Q","verdict":"safe"}],`
        + `"warnings":["w.csv names GONE, which isn't in the catalog"],`
        + `"withheld":[{"sku":"P","offer":"A","team":"Toys","reason":"given"},`
        + `{"sku":"P","offer":"C","reason":"floor"}]}`
        + "\n"
    )
  })
}

test "a plan that withholds nothing is a header alone, or an empty list" with scenarios {
  offers = "offer A\n discount 15%\n group deals\noffer B\n discount 20%\n group deals\n"
  with_inputs(Inputs { offers }, () => {
    write_file("w.csv", "sku,offer,team,reason\n")
    report = run_command("check c.csv r.offers").stdout
    expect run_command("plan c.csv r.offers --csv --withhold w.csv")
      == CommandResult { stdout: "sku,offer,team,reason\n", stderr: report }
    expect run_command("plan c.csv r.offers --json").stdout.ends_with(`,"withheld":[]}` + "\n")
    expect run_command("plan c.csv r.offers --csv --json")
      == refusal("--csv can't be used with --json (see --help)")
    expect run_command("check c.csv r.offers --csv").exit_code == 2
  })
}

test "a plan is saved as CSV, checked later, and kept by the next plan" with scenarios {
  offers = """
    offer LOW
     discount 10
     priority 4
    offer Z
     discount 100
    offer A
     discount 100
     team "Home, Kitchen"
    offer UPI
     discount 200
     payments upi
     priority 9
    offer CARD
     discount 200
     payments card
     priority 6
    """

  saved = """
    sku,offer,team,reason
    "TV,32\"\"\",LOW,,floor
    "TV,32\"\"\",A,"Home, Kitchen",floor
    FAN,A,"Home, Kitchen",floor
    FAN,UPI,,floor
    FAN,CARD,,floor

    """

  products = `"TV,32""",home,1000,700` + "\nFAN,home,1000,850\nMAT,home,1000,590\n"
  with_inputs(Inputs { offers, products }, () => {
    report = run_command("plan c.csv r.offers").stdout
    expect report.starts_with("== Offers to withhold: 4 ==\n\nA (Home, Kitchen), from 2 products:")
    expect run_command("plan c.csv r.offers --csv")
      == CommandResult { stdout: saved, stderr: report }

    write_file("w.csv", saved)
    checked = run_command("check c.csv r.offers --withhold w.csv")
    expect checked.exit_code == 0 and report.ends_with("are withheld.\n\n{checked.stdout}")
    expect run_command("plan c.csv r.offers --withhold w.csv --csv")
      == CommandResult { stdout: saved.replace("floor", "given"), stderr: report }
  })
}

test "plan reports what check does with its saved plan" (seed: u64, steps: u8) with scenarios {
  var world = model.random_world(seed)
  world.prioritize(seed)
  with_inputs(Inputs.of_world(world), () => {
    arguments = "c.csv r.offers --steps {steps}"
    saved = run_command("plan {arguments} --csv")
    write_file("saved", saved.stdout)
    checked = run_command("check {arguments} --withhold saved")
    expect saved.exit_code == checked.exit_code
    expect saved.stderr.ends_with(checked.stdout + checked.stderr)

    as_json = run_command("check {arguments} --withhold saved --json").stdout
    expect run_command("plan {arguments} --json").stdout
      .starts_with(as_json.trim_suffix("}\n") + `,"withheld":[`)
  })
}
