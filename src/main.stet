// The stackcheck command, which reads the files, runs a search and prints its report.
import cli
import io
import system
import ./audit
import ./budget { Steps }
import ./catalog
import ./checkout { is_safe }
import ./csv_report
import ./findings { Findings, has_nothing_to_warn_of }
import ./floors { Limits, StackLimit, Verdict }
import ./groups
import ./planning
import ./rule_files
import ./sale { Sale }
import ./source { Mistake, Source }
import ./stacking { Stacking }
import ./withholding { Stock }

const exit_breach: u8 = 1
const exit_trouble: u8 = 2  // The input is bad, or some output was lost.
const exit_undecided: u8 = 3
const exit_warned: u8 = 4

table exit_code(verdict: Verdict, has_warnings: Bool, allows_warnings: Bool) -> u8 {
  :breaks_floor | _    | _     => exit_breach
  :undecided    | _    | _     => exit_undecided
  :safe         | true | false => exit_warned
  :safe         | _    | _     => 0
}

// Finds the offers that stack too far.
data Options {
  json: Bool,                // print the whole report as JSON
  all: Bool,                 // show long lists in full
  allow_warnings: Bool,      // exit with 0 despite warnings, if the catalog is only a sample
  steps: Steps = 1_000_000,  // give up on a product after N steps of searching
  withhold: List<cli.File>,  // withhold offers from products, as this CSV file says
  command: Command,
} where not (json and command.prints_csv()), "--csv can't be used with --json"

type Command =
  // find dangerous stacks and order-dependent pairs
  | check(catalog: cli.File, rules: RuleFiles, Check)
  | groups(catalog: cli.File, rules: RuleFiles, Groups)  // list what stacks on one product
  | plan(catalog: cli.File, rules: RuleFiles, Plan)      // choose offers to withhold from products

data Check {
  max_stacks: StackLimit = 20,  // list at most N dangerous stacks for a product
}

data Groups {
  sku: Text,  // the product to look at
}

data Plan {
  csv: Bool,                    // print the plan as CSV, and the report on standard error
  max_stacks: StackLimit = 20,  // list at most N dangerous stacks for a product
}

type RuleFiles = List<cli.File> where it.size > 0

Options is cli.Cli { withhold as "--withhold FILE", command as "COMMAND" }
Check is cli.Cli
Plan is cli.Cli
Groups is cli.Cli { sku as "--sku SKU" }

fn Command.prints_csv(self) -> Bool { self is :plan(_, _, plan) and plan.csv }

// Returns the first option that's given a second time, apart from --withhold.
//
// cli.read's `reject_repeats` won't do, since it lets a flag be given twice. cli.read accepts no
// value that looks like an option, so each such word before `--` is one.
fn repeated_option() -> Text? {
  var seen = Set<Text>()
  for word in Env.args() {
    if word == "--" { break }

    (name, _) = word.cut('=')
    if name.starts_with("--") and name != "--withhold" and not seen.add(name) { return name }
  }

  none
}

fn read_source(file: cli.File) -> Source {
  text = io.read_text(file.path()) catch e { fail Mistake { message: "{e.unquoted()}" } }
  Source { name: file.text(), text }
}

fn read_rules(files: [cli.File]) -> Stacking {
  Stacking(rule_files.parse(files.map(file => read_source(file))))
}

fn read_stock(stacking: Stacking, catalog_file: Source, options: Options) -> Stock {
  claim if succeeds {
    any catalog.parse(file) returned products {
      file == catalog_file
        and withholding.only_withholds(stacking.sale, products, result.products)
        and (options.withhold.size > 0 or result.products == products)
    }
  }

  products = catalog.parse(catalog_file)
  withholding.apply(options.withhold.map(file => read_source(file)), stacking, products)
}

fn lost_report(error: io.Error) -> Mistake {
  Mistake { message: "the report is incomplete: {error.text()}" }
}

fn print(report: Str) {
  io.with_stdout(add => add(report)) catch e { fail lost_report(e) }
}

// The report goes to standard error, and the rows are printed even if it's lost.
fn print_csv(rows: Str, report: Str) {
  outcome = Stderr.write(report)
  print(rows)
  if outcome is :failed(reason) { fail lost_report(io.error("standard error", reason)) }
}

fn print_findings(found: Findings, sale: Sale, options: Options) {
  report = if options.json { found.as_json(sale) } else { found.as_text(sale, options.all) }
  if options.command.prints_csv() and found.details is :plan(plans, _) {
    print_csv(csv_report.of_plans(plans, sale), report)
  } else {
    print(report)
  }
}

// Runs the command on the catalog, prints what it finds, and returns the exit code.
fn answer(stacking: Stacking, catalog_file: Source, options: Options) -> u8 {
  // It exits with 0 only if it has no warnings, or they're allowed, and its products are safe.
  claim if succeeds and result == 0 {
    any read_stock(rules, file, given) returned stock {
      identical((rules, file, given), (stacking, catalog_file, options))
        and (options.allow_warnings or has_nothing_to_warn_of(stacking.sale, stock))
        and match options.command {
          :check(_, _, _) => every product in stock.products { is_safe(stacking.sale, product) }
          :groups(_, _, which) => any product in stock.products {
            product.sku == which.sku and is_safe(stacking.sale, product)
          }
          :plan(_, _, _) => any planning.plan_all(_, products, _) returned plans {
            products == stock.products
              and every each in plans { is_safe(stacking.sale, each.product) }
          }
        }
    }
  }

  // The search itself has said so.
  claim if succeeds and result == 0 {
    if options.command is :groups(_, _, _) {
      groups.Survey.verdict returned :safe
    } else {
      audit.Audit.verdict returned :safe
    }
  }

  stock = read_stock(stacking, catalog_file, options)
  steps = options.steps
  found = match options.command {
    :check(_, _, check) =>
      findings.of_check(stacking, stock, Limits { steps, stacks: check.max_stacks })
    :groups(_, _, which) => {
      product = stock.products.first_where(each => each.sku == which.sku)
        else fail Mistake { message: "{catalog_file.name}: there's no product {which.sku}" }

      findings.of_groups(stacking, stock, product, steps)
    }
    :plan(_, _, plan) =>
      findings.of_plan(stacking, stock, Limits { steps, stacks: plan.max_stacks })
  }

  print_findings(found, stacking.sale, options)
  exit_code(found.verdict, found.has_warnings, options.allow_warnings)
}

fn run(options: Options) -> u8 {
  match options.command {
    :check(file, rules, _) | :groups(file, rules, _) | :plan(file, rules, _) =>
      answer(read_rules(rules), read_source(file), options)
  }
}

fn main() -> u8 {
  // Apart from --help, only a command that passes under the user's own options exits with 0.
  claim if result == 0 {
    cli.report returned 0
      or any cli.read<Options> returned given { answer(options: given) returned 0 }
  }

  // It doesn't exit with 0 after losing output, on either stream.
  claim if result == 0 {
    io.with_stdout never failed _ and every Stderr.write(_) returned outcome { outcome is :done }
  }

  options = cli.read<Options>("stackcheck") catch e { return cli.report(e) }
  if repeated_option() is some(name) {
    return cli.report(cli.invalid("stackcheck", "{system.unquoted_line(name)} was given twice"))
  }

  code = run(options) catch mistake {
    return io.report(exit_trouble, "stackcheck: {system.unquoted_line(mistake.message)}")
  }

  if code == exit_warned {
    Log.line("stackcheck: the warnings may mean lost rules. Mend them, or use --allow-warnings")
  }

  code
}
