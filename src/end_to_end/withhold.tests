// What --withhold does to each command, with rows that name an offer, a group or `all`.
import server/scenarios { CommandResult, run_command, write_file }
import /src/main { Inputs, held_back, refusal, with_inputs }
import /src/model

test "check passes a sale that's safe with some offers withheld" with scenarios {
  report = """
    Checked 2 offers against 2 products, rounding discounts half-up.
        0  can be sold below the floor
        0  undecided
        2  safe

    """

  offers = "offer A\n discount 15%\noffer B\n discount 100\n"
  with_inputs(Inputs { offers, products: "P,toys,1000,800\n\"Q,1\",toys,2000,1700\n" }, () => {
    write_file("w.csv", "Offer,note,SKU\nb,agreed,P\nB,,\"Q,1\"\nB,again,P\n")
    expect run_command("check c.csv r.offers --withhold w.csv") == CommandResult { stdout: report }
    expect run_command("check c.csv r.offers").exit_code == 1
  })
}

test "groups leaves out a withheld offer" with scenarios {
  report = """
    == Groups that can apply together: 1 ==

    B takes off at most ₹150.00.
      For example, P on 2027-10-25, paid by upi:
        list price                     ₹1,000.00
        B           15% off  -₹150.00    ₹850.00

    P, with a floor of ₹800.00, is safe.

    """

  offers = "offer A\n discount 15%\noffer B\n discount 15%\n"
  with_inputs(Inputs { offers, products: "P,toys,1000,800\nQ,toys,1000,500\n" }, () => {
    write_file("w.csv", "sku,offer\nP,A\n")
    expect run_command("groups c.csv r.offers --sku P --withhold w.csv")
      == CommandResult { stdout: report }
  })
}

test "a promised offer can't be withheld, and the file has to be there" with scenarios {
  with_inputs(Inputs { offers: "offer A\n discount 30%\n priority promised\n" }, () => {
    write_file("w.csv", "sku,offer\nP,A\n")
    start = "{each("check", "groups --sku P", "plan")} c.csv r.offers --withhold"
    expect run_command("{start} w.csv")
      == refusal("w.csv:2: A is promised, so it can't be withheld")
    expect run_command("{start} missing") == refusal("missing: no such file or folder")
  })
}

test "a file with no rows still needs both columns" with scenarios {
  with_inputs(Inputs { offers: "offer A\n discount 10\n", products: "P,toys,1000,500\n" }, () => {
    write_file("w.csv", "sku,name\n")
    expect run_command("check c.csv r.offers --withhold w.csv")
      == refusal("w.csv: there's no offer column")
  })
}

test "a second --withhold adds to the first" with scenarios {
  with_inputs(Inputs { offers: "offer A\ndiscount 30%\noffer B\ndiscount 30%\n" }, () => {
    write_file("a.csv", "sku,offer\nP,A\n")
    write_file("b.csv", "sku,offer\nP,B\n")
    expect run_command("check c.csv r.offers --withhold a.csv --withhold b.csv").exit_code == 0
  })
}

const toy_offers = """
  offer DEAL20
   discount 20%
   categories toys
   team Toys
  offer SAVE50
   discount 50
   group coupons
   team Growth
  offer SAVE100
   discount 100
   minimum 999
   group coupons
   team Growth
  offer CARD10
   discount 10%
   payments card
   group banks
  """

const overlapping_groups = """
  offer A
   discount 100
   group coupons, app
  offer B
   discount 150
   group coupons
  offer C
   discount 30
   group app
  """

// Runs a command with these rows in w.csv, as its --withhold file.
fn run_withholding(command: Str, rows: Str) -> CommandResult {
  write_file("w.csv", "sku,offer\n{rows}")
  run_command("{command} c.csv r.offers --withhold w.csv")
}

test "check passes a product that's opted out of a group" with scenarios {
  report = """
    Checked 4 offers against 1 product, rounding discounts half-up.
        0  can be sold below the floor
        0  undecided
        1  safe

    """

  with_inputs(Inputs { offers: toy_offers, products: "ROBOT,toys,1000,720\n" }, () => {
    expect run_withholding("check", "ROBOT,coupons\n") == CommandResult { stdout: report }
  })
}

test "a group's row does nothing for another product" with scenarios {
  report = """
    == Dangerous stacks: 1 ==

    B breaks the floor of 1 product:
      Q
      For example, Q on 2027-10-25, paid by upi:
        list price                         ₹1,000.00
        B           ₹150.00 off  -₹150.00    ₹850.00
      That's ₹10.00 below its floor of ₹860.00.

    Checked 3 offers against 2 products, rounding discounts half-up.
        1  can be sold below the floor
        0  undecided
        1  safe

    """

  products = "P,toys,1000,860\nQ,toys,1000,860\n"
  with_inputs(Inputs { offers: overlapping_groups, products }, () => {
    expect run_withholding("check", "P,Coupons\n") == CommandResult { exit_code: 1, stdout: report }
  })
}

test "groups leaves out a withheld group" with scenarios {
  report = """
    == Groups that can apply together: 1 ==

    B takes off at most ₹150.00.
      For example, P on 2027-10-25, paid by upi:
        list price                         ₹1,000.00
        B           ₹150.00 off  -₹150.00    ₹850.00

    P, with a floor of ₹850.00, is safe.

    """

  with_inputs(Inputs { offers: overlapping_groups, products: "P,toys,1000,850\n" }, () => {
    expect run_withholding("groups --sku P", "P,app\n") == CommandResult { stdout: report }
  })
}

test "a misspelled group is refused" with scenarios {
  with_inputs(Inputs { offers: overlapping_groups, products: "P,toys,1000,900\n" }, () => {
    expect run_withholding("check", "P,coupons\nP,coupon\n")
      == refusal("w.csv:3: there's no offer called coupon")
  })
}

test "an unknown sku's rows for a group or all get one warning" with scenarios {
  with_inputs(Inputs { offers: overlapping_groups, products: "P,toys,1000,900\n" }, () => {
    rows = "GONE,all\nP,coupons\nGONE,app\n"
    expect run_withholding("plan --json", rows) == held_back(
      `{"verdict":"safe","rounding":"half-up","dangerous_stacks":[],"order_dependent_pairs":[],`
        + `"products":[{"sku":"P","verdict":"safe"}],`
        + `"warnings":["w.csv names GONE, which isn't in the catalog"],`
        + `"withheld":[{"sku":"P","offer":"A","reason":"given"},`
        + `{"sku":"P","offer":"B","reason":"given"}]}`
        + "\n"
    )
  })
}

test "a promised offer still counts against a product that's opted out of all" with scenarios {
  (floor, code) = each(("700", 0), ("700.01", 1))
  offers = "offer A\ndiscount 30%\npriority promised\noffer B\ndiscount 1\n"
  with_inputs(Inputs { offers, products: "P,toys,1000,{floor}\n" }, () => {
    for command in ["check", "groups --sku P", "plan"] {
      result = run_withholding(command, "P,all\n")
      expect result.exit_code == code and result.stderr == ""
    }

    expect run_command("plan c.csv r.offers --withhold w.csv --csv").stdout
      == "sku,offer,team,reason\nP,B,,given\n"
  })
}

test "a plan lists a group's offers one by one" with scenarios {
  report = """
    == Offers to withhold: 3 ==

    A, from 1 product:
      P

    B, from 1 product:
      P

    C, from 1 product:
      P

    The rest of this report assumes that they are withheld.

    Checked 3 offers against 2 products, rounding discounts half-up.
        0  can be sold below the floor
        0  undecided
        2  safe

    """

  products = "P,toys,1000,900\nQ,toys,1000,800\n"
  with_inputs(Inputs { offers: overlapping_groups, products }, () => {
    expect run_withholding("plan", "P,app\n") == CommandResult { stdout: report }
  })
}

test "a plan lists only the offers of all that the product could have" with scenarios {
  products = "ROBOT,toys,1000,700\nBOOK,books,500,500\n"
  with_inputs(Inputs { offers: toy_offers, products }, () => {
    saved = run_withholding("plan --csv", "BOOK,ALL\n")
    expect saved.exit_code == 0 and saved.stderr.contains("Offers to withhold")
    expect saved.stdout == """
      sku,offer,team,reason
      ROBOT,DEAL20,Toys,floor
      BOOK,SAVE50,Growth,given
      BOOK,CARD10,,given

      """
  })
}

test "an offer that several rows withhold is listed once" with scenarios {
  products = "ROBOT,toys,1000,900\nKITE,toys,500,360\n"
  with_inputs(Inputs { offers: toy_offers, products }, () => {
    rows = "KITE,coupons\nKITE,SAVE50\nKITE,SAVE100\nROBOT,banks\nROBOT,all\n"
    saved = run_withholding("plan --csv", rows)
    expect saved.exit_code == 0 and saved.stderr.contains("Offers to withhold")
    expect saved.stdout == """
      sku,offer,team,reason
      ROBOT,DEAL20,Toys,given
      ROBOT,SAVE50,Growth,given
      ROBOT,SAVE100,Growth,given
      ROBOT,CARD10,,given
      KITE,SAVE50,Growth,given
      KITE,SAVE100,Growth,given

      """
  })
}

test "an opt-out file beside the saved plan covers a late coupon" with scenarios {
  with_inputs(Inputs { offers: overlapping_groups, products: "P,toys,1000,900\n" }, () => {
    write_file("saved", run_withholding("plan --csv", "P,coupons\n").stdout)
    write_file("late", "offer LATE\ndiscount 500\ngroup coupons\n")
    command = "check c.csv r.offers late --withhold saved"
    expect run_command(command).exit_code == 1
    expect run_command("{command} --withhold w.csv").exit_code == 0
  })
}

test "a plan adds to a saved plan and an opt-out, within each offer's limits" with scenarios {
  offers = """
    offer EDGE
     discount 10
     dates 2027-10-20 to 2027-10-25
    offer OLD
     discount 10
     dates 2027-10-24
    offer BIG
     discount 50
     minimum 500.01
    offer SURE
     discount 20
     priority promised
    offer LATE
     discount 100
     team Growth
    """

  with_inputs(Inputs { offers, products: "P,toys,500,400\nQ,toys,1000,880\n" }, () => {
    write_file("saved.csv", "sku,offer,team,reason\nQ,BIG,,floor\n")
    write_file("out.csv", "sku,offer\nP,all\n")
    saved = run_command("plan c.csv r.offers --withhold saved.csv --withhold out.csv --csv")
    expect saved.exit_code == 4 and saved.stderr.contains("OLD wasn't checked")
    expect saved.stdout == """
      sku,offer,team,reason
      P,EDGE,,given
      P,LATE,Growth,given
      Q,BIG,,given
      Q,LATE,Growth,floor

      """
  })
}

test "a saved plan needs no opt-out file to give its verdicts" (seed: u64, steps: u8)
    with scenarios {
  var world = model.random_world(seed)
  world.prioritize(seed)
  opt_outs = world.opt_out(seed)
  given = List.filled_by(world.items.size, at => {
    world.items[at].withheld.map(id => "p{at},o{id},,given")
  })

  with_inputs(Inputs.of_world(world), () => {
    write_file("opt-outs", opt_outs)
    arguments = "c.csv r.offers --steps {steps}"
    saved = run_command("plan {arguments} --withhold opt-outs --csv").stdout
    expect saved.lines().filter(line => line.ends_with(",given")).join("\n")
      == given.flat_map(rows => rows).join("\n")

    write_file("saved", saved)
    planned = run_command("plan {arguments} --withhold opt-outs --json")
    checked = run_command("check {arguments} --withhold saved --json")
    expect planned.exit_code == checked.exit_code
    expect planned.stdout.starts_with(checked.stdout.trim_suffix("}\n") + `,"withheld":[`)
  })
}
