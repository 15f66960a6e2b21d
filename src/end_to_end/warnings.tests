// What each command warns of, and what a warning does to the exit code.
import json
import server/scenarios { CommandResult, run_command, write_file }
import /src/main { Inputs, held_back, shop, with_inputs }
import /src/model

test "a misspelled category gets a warning" with scenarios {
  with_inputs(Inputs { ..shop, offers: "offer X\ndiscount 99%\ncategories tosy" }, () => {
    expect run_command("check c.csv r.offers").stdout
      .starts_with("== Warnings: 2 ==\n  X names tosy, which has no products\n")
  })
}

test "groups doesn't call a product safe without warning of a misspelled offer" with scenarios {
  with_inputs(Inputs { ..shop, offers: "offer X\ndiscount 99%\ncategories tosy" }, () => {
    expect run_command("groups c.csv r.offers --sku KITE").stdout
      .contains("== Warnings: 2 ==\n  X names tosy, which has no products\n")
  })
}

test "a misspelled category doesn't pass" with scenarios {
  report = """
    == Warnings: 2 ==
      A names tosy, which has no products
      A applies to no product

    Checked 1 offer against 1 product, rounding discounts half-up.
        0  can be sold below the floor
        0  undecided
        1  safe

    """

  with_inputs(Inputs { offers: "offer A\ndiscount 30%\ncategories tosy\n" }, () => {
    expect run_command("check c.csv r.offers") == held_back(report)
  })
}

test "last year's dates don't pass" with scenarios {
  offers = "offer A\ndiscount 10%\noffer OLD\ndiscount 30%\ndates 2026-10-26\n"
  with_inputs(Inputs { offers }, () => {
    expect run_command("groups c.csv r.offers --sku P --json") == held_back(
      `{"verdict":"safe","rounding":"half-up","has_every_group":true,"groups":[`
        + `{"max_discount_paise":10000,"is_exact":true,"example":{"sku":"P","date":"2027-10-25",`
        + `"payment":"upi","list_paise":100000,"offers":[{"name":"A","discount_paise":10000}],`
        + `"paid_paise":90000,"floor_paise":80000}}],`
        + `"warnings":["OLD wasn't checked, since its dates are outside the sale"]}`
        + "\n"
    )
  })
}

test "every report warns of just the offers that nobody can get" (seed: u64) with scenarios {
  world = model.random_world(seed)
  with_inputs(Inputs.of_world(world), () => {
    for command in ["check", "groups --sku p0"] {
      for format in ["--all", "--json"] {
        report = run_command("{command} c.csv r.offers {format}").stdout
        for id in 0..world.rules.size {
          is_warned = report.contains("o{id} applies to no product")
            or report.contains("o{id} wasn't checked")
          expect is_warned == not world.items.any(item => world.stacks(item).has([id]))
        }
      }
    }
  })
}

test "files with no rules are warned of, and then a sale with no offers" with scenarios {
  with_inputs(Inputs {}, () => {
    write_file("z.offers", "# To follow\n\n")
    write_file("a.offers", "")
    expect run_command("check c.csv z.offers r.offers a.offers --json") == held_back(
      `{"verdict":"safe","rounding":"half-up","dangerous_stacks":[],"order_dependent_pairs":[],`
        + `"products":[{"sku":"P","verdict":"safe"}],"warnings":["z.offers has no rules",`
        + `"a.offers has no rules","the sale has no offers"]}`
        + "\n"
    )
  })
}

type TeamFile = empty | blank | comments | sound | expired
type TeamFiles = List<TeamFile> where it.size <= 4

table TeamFile.text(self, offer: Str) -> Text {
  :empty    | _ => ""
  :blank    | _ => "\u{feff}\r\n \t\u{a0}\n"
  :comments | _ => "#offer {offer}\n\n  # discount 30%"
  :sound    | _ => "# Agreed.\noffer {offer}\ndiscount 1%"
  :expired  | _ => "offer {offer}\ndiscount 30%\ndates 2026-10-26"
}

test "every report warns of just what's missing, in order" (teams: TeamFiles) with scenarios {
  with_inputs(Inputs {}, () => {
    var paths = List<Text>(), of_files = List<Text>(), of_offers = List<Text>()
    for at, team in teams {
      path = "./{9 - at}.offers"
      write_file(path, team.text("T{at}"))
      paths.push(path)
      match team {
        :empty | :blank | :comments => of_files.push("{path} has no rules")
        :expired => of_offers.push("T{at} wasn't checked, since its dates are outside the sale")
        :sound => {}
      }
    }

    var expected = copy of_files
    if of_files.size == teams.size { expected.push("the sale has no offers") }
    expected.append(of_offers)
    paths.insert(paths.size / 2, "r.offers")
    for command in ["check", "groups --sku P"] {
      arguments = "{command} c.csv {paths.join(" ")}"
      expect run_command("{arguments} --json").stdout
        .ends_with(`"warnings":` + json.encode(expected) + "}\n")

      report = run_command(arguments).stdout
      if expected.is_empty() {
        expect not report.contains("Warnings")
      } else {
        expect report.contains("== Warnings: {expected.size} ==\n  {expected.join("\n  ")}\n\n")
      }
    }
  })
}

test "unknown skus are warned of last, and count like any warning" with scenarios {
  with_inputs(Inputs { offers: "offer A\ndiscount 30%\n" }, () => {
    write_file("w.csv", "sku,offer\nZ,A\nP,A\nGONE,A\nZ,A\n")
    write_file("empty", "")
    command = "{each("check", "groups --sku P", "plan")} c.csv r.offers --withhold w.csv"
    allowed = run_command("{command} --allow-warnings")
    expect allowed.exit_code == 0 and run_command(command) == held_back(allowed.stdout)
    expect run_command("{command} empty").stdout.contains(
      "== Warnings: 3 ==\n  empty has no rules\n  w.csv names Z, which isn't in the catalog\n"
        + "  w.csv names GONE, which isn't in the catalog\n\n"
    )
  })
}

test "a broken floor outranks a warning" with scenarios {
  report = """
    == Dangerous stacks: 1 ==

    A breaks the floor of 1 product:
      P
      For example, P on 2027-10-25, paid by upi:
        list price                     ₹1,000.00
        A           30% off  -₹300.00    ₹700.00
      That's ₹100.00 below its floor of ₹800.00.

    == Warnings: 1 ==
      OLD wasn't checked, since its dates are outside the sale

    Checked 2 offers against 1 product, rounding discounts half-up.
        1  can be sold below the floor
        0  undecided
        0  safe

    """

  offers = "offer A\ndiscount 30%\noffer OLD\ndiscount 30%\ndates 2026-10-26\n"
  with_inputs(Inputs { offers }, () => {
    expect run_command("check c.csv r.offers") == CommandResult { exit_code: 1, stdout: report }
  })
}

test "--allow-warnings passes a sale, and hides none of its warnings" with scenarios {
  report = """
    == Warnings: 3 ==
      teams/toys.offers has no rules
      A names tosy, which has no products
      A applies to no product

    Checked 1 offer against 1 product, rounding discounts half-up.
        0  can be sold below the floor
        0  undecided
        1  safe

    """

  with_inputs(Inputs { offers: "offer A\ndiscount 30%\ncategories tosy\n" }, () => {
    write_file("teams/toys.offers", "")
    expect run_command("check c.csv r.offers teams/toys.offers --allow-warnings")
      == CommandResult { stdout: report }
  })
}

test "a warning only turns 0 into 4, and --allow-warnings only turns it back" with scenarios {
  (discount, limit, code) =
    each(("10%", "", 0), ("30%", "", 1), ("ten", "", 2), ("10%", "--steps 0", 3))

  with_inputs(Inputs { offers: "offer A\ndiscount {discount}\n" }, () => {
    write_file("empty", "")
    for command in ["check", "check --json", "groups --sku P", "groups --sku P --json"] {
      sound = "{command} c.csv r.offers {limit}"
      plain = run_command(sound)
      expect plain.exit_code == code and run_command("{sound} --allow-warnings") == plain

      allowed = run_command("{sound} empty --allow-warnings")
      expect allowed.exit_code == code and allowed.stderr == plain.stderr
      expect run_command("{sound} empty")
        == if code == 0 { held_back(allowed.stdout) } else { allowed }
    }
  })
}
