// The stackcheck command, which reads the files, runs a search and prints its report.
import cli
import io
import system
import ./audit
import ./budget { Steps }
import ./catalog
import ./checkout { is_safe }
import ./csv_report
import ./floors { Limits, StackLimit, Verdict }
import ./groups
import ./json_report
import ./planning
import ./rule_files
import ./sale { Sale }
import ./source { Mistake, Source }
import ./stacking { Stacking }
import ./text_report
import ./warnings
import ./withholding { Stock }

const exit_breach: u8 = 1
const exit_trouble: u8 = 2  // The input is bad, or some output was lost.
const exit_undecided: u8 = 3
const exit_warned: u8 = 4

table exit_code(verdict: Verdict, has_warnings: Bool, allows_warnings: Bool) -> u8 {
  :breaks_floor | _    | _     => exit_breach
  :undecided    | _    | _     => exit_undecided
  :safe         | true | false => exit_warned
  :safe         | _    | _     => 0
}

// Finds the offers that stack too far.
data Options {
  json: Bool,                // print the whole report as JSON
  all: Bool,                 // show long lists in full
  allow_warnings: Bool,      // exit with 0 despite warnings, if the catalog is only a sample
  steps: Steps = 1_000_000,  // give up on a product after N steps of searching
  withhold: List<cli.File>,  // withhold offers from products, as this CSV file says
  command: Command,
} where not (json and command is :plan(_, _, plan) and plan.csv), "--csv can't be used with --json"

type Command =
  // find dangerous stacks and order-dependent pairs
  | check(catalog: cli.File, rules: RuleFiles, Check)
  | groups(catalog: cli.File, rules: RuleFiles, Groups)  // list what stacks on one product
  | plan(catalog: cli.File, rules: RuleFiles, Plan)      // choose offers to withhold from products

data Check {
  max_stacks: StackLimit = 20,  // list at most N dangerous stacks for a product
}

data Groups {
  sku: Text,  // the product to look at
}

data Plan {
  csv: Bool,                    // print the plan as CSV, and the report on standard error
  max_stacks: StackLimit = 20,  // list at most N dangerous stacks for a product
}

type RuleFiles = List<cli.File> where it.size > 0

Options is cli.Cli { withhold as "--withhold FILE", command as "COMMAND" }
Check is cli.Cli
Plan is cli.Cli
Groups is cli.Cli { sku as "--sku SKU" }

// Returns the first option that's given a second time, apart from --withhold.
//
// cli.read's `reject_repeats` won't do, since it lets a flag be given twice. cli.read accepts no
// value that looks like an option, so each such word before `--` is one.
fn repeated_option() -> Text? {
  var seen = Set<Text>()
  for word in Env.args() {
    if word == "--" { break }

    (name, _) = word.cut('=')
    if name.starts_with("--") and name != "--withhold" and not seen.add(name) { return name }
  }

  none
}

fn read_source(file: cli.File) -> Source {
  text = io.read_text(file.path()) catch e { fail Mistake { message: "{e.unquoted()}" } }
  Source { name: file.text(), text }
}

fn read_rules(files: [cli.File]) -> Stacking {
  Stacking(rule_files.parse(files.map(file => read_source(file))))
}

fn read_stock(stacking: Stacking, catalog_file: Source, options: Options) -> Stock {
  claim if succeeds {
    any catalog.parse(file) returned products {
      file == catalog_file
        and withholding.only_withholds(stacking.sale, products, result.products)
        and (options.withhold.size > 0 or result.products == products)
    }
  }

  products = catalog.parse(catalog_file)
  withholding.apply(options.withhold.map(file => read_source(file)), stacking, products)
}

spec fn has_nothing_to_warn_of(sale: Sale, stock: Stock) -> Bool {
  warnings.nothing_is_lost(sale, stock.products) and stock.unknown_skus.size == 0
}

fn lost_report(error: io.Error) -> Mistake {
  Mistake { message: "the report is incomplete: {error.text()}" }
}

fn print(report: Str) {
  io.with_stdout(add => add(report)) catch e { fail lost_report(e) }
}

// The report goes to standard error, and the rows are printed even if it's lost.
fn print_csv(rows: Str, report: Str) {
  outcome = Stderr.write(report)
  print(rows)
  if outcome is :failed(reason) { fail lost_report(io.error("standard error", reason)) }
}

fn run_check(stacking: Stacking, catalog_file: Source, check: Check, options: Options) -> u8 {
  claim if succeeds and result == 0 { audit.Audit.verdict returned :safe }
  claim if succeeds and result == 0 {
    any read_stock(rules, file, given) returned stock {
      identical((rules, file, given), (stacking, catalog_file, options))
        and (options.allow_warnings or has_nothing_to_warn_of(stacking.sale, stock))
        and every product in stock.products { is_safe(stacking.sale, product) }
    }
  }

  limits = Limits { steps: options.steps, stacks: check.max_stacks }
  stock = read_stock(stacking, catalog_file, options)
  found = audit.run(stacking, stock.products, limits, stock.unknown_skus)
  print(
    if options.json {
      json_report.of_audit(found)
    } else {
      text_report.of_audit(found, options.all)
    }
  )
  exit_code(found.verdict(), not found.warnings.is_empty(), options.allow_warnings)
}

fn run_groups(stacking: Stacking, catalog_file: Source, sku: Str, options: Options) -> u8 {
  claim if succeeds and result == 0 { groups.Survey.verdict returned :safe }
  claim if succeeds and result == 0 {
    any read_stock(rules, file, given) returned stock {
      identical((rules, file, given), (stacking, catalog_file, options))
        and (options.allow_warnings or has_nothing_to_warn_of(stacking.sale, stock))
        and any product in stock.products { product.sku == sku and is_safe(stacking.sale, product) }
    }
  }

  stock = read_stock(stacking, catalog_file, options)
  product = stock.products.first_where(each => each.sku == sku)
    else fail Mistake { message: "{catalog_file.name}: there's no product {sku}" }

  survey = groups.survey(stacking, product, options.steps)
  sale = stacking.sale
  sale_warnings = warnings.find(stacking, stock.products, stock.unknown_skus)
  print(
    if options.json {
      json_report.of_survey(sale, survey, sale_warnings)
    } else {
      text_report.of_survey(sale, survey, sale_warnings, options.all)
    }
  )
  exit_code(survey.verdict(), not sale_warnings.is_empty(), options.allow_warnings)
}

fn run_plan(stacking: Stacking, catalog_file: Source, plan: Plan, options: Options) -> u8 {
  claim if succeeds and result == 0 { audit.Audit.verdict returned :safe }
  claim if succeeds and result == 0 {
    any read_stock(rules, file, given) returned stock {
      identical((rules, file, given), (stacking, catalog_file, options))
        and (options.allow_warnings or has_nothing_to_warn_of(stacking.sale, stock))
        and any planning.plan_all(_, products, _) returned plans {
          products == stock.products
            and every each in plans { is_safe(stacking.sale, each.product) }
        }
    }
  }

  stock = read_stock(stacking, catalog_file, options)
  plans = planning.plan_all(stacking, stock.products, options.steps)
  limits = Limits { steps: options.steps, stacks: plan.max_stacks }
  found = audit.run(stacking, plans.map(each => each.product), limits, stock.unknown_skus)
  proof warnings.withholding_loses_nothing(stacking.sale, stock.products, found.products)
  if options.json {
    print(json_report.of_plans(plans, found))
  } else if plan.csv {
    print_csv(
      csv_report.of_plans(plans, stacking.sale),
      text_report.of_plans(plans, found, options.all),
    )
  } else {
    print(text_report.of_plans(plans, found, options.all))
  }

  exit_code(found.verdict(), not found.warnings.is_empty(), options.allow_warnings)
}

fn run(options: Options) -> u8 {
  match options.command {
    :check(file, rules, check) => run_check(read_rules(rules), read_source(file), check, options)
    :groups(file, rules, which) =>
      run_groups(read_rules(rules), read_source(file), which.sku, options)
    :plan(file, rules, plan) => run_plan(read_rules(rules), read_source(file), plan, options)
  }
}

fn main() -> u8 {
  // Apart from --help, only a command that passes under the user's own options exits with 0.
  claim if result == 0 {
    cli.report returned 0 or any cli.read<Options> returned given {
      run_check(options: given) returned 0
        or run_groups(options: given) returned 0
        or run_plan(options: given) returned 0
    }
  }

  // It doesn't exit with 0 after losing output, on either stream.
  claim if result == 0 {
    io.with_stdout never failed _ and every Stderr.write(_) returned outcome { outcome is :done }
  }

  options = cli.read<Options>("stackcheck") catch e { return cli.report(e) }
  if repeated_option() is some(name) {
    return cli.report(cli.invalid("stackcheck", "{system.unquoted_line(name)} was given twice"))
  }

  code = run(options) catch mistake {
    return io.report(exit_trouble, "stackcheck: {system.unquoted_line(mistake.message)}")
  }

  if code == exit_warned {
    Log.line("stackcheck: the warnings may mean lost rules. Mend them, or use --allow-warnings")
  }

  code
}
