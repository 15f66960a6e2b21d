// The stackcheck command, which reads the files, runs a search and prints its report.
import cli
import io
import system
import ./audit
import ./budget { Steps }
import ./catalog
import ./checkout { is_safe }
import ./floors { Limits, StackLimit, Verdict }
import ./groups
import ./json_report
import ./rule_files
import ./source { Mistake, Source }
import ./stacking { Stacking }
import ./text_report
import ./warnings

const exit_trouble: u8 = 2

table exit_code(verdict: Verdict) -> u8 {
  :safe         => 0
  :breaks_floor => 1
  :undecided    => 3
}

// Finds the offers that stack too far.
data Options {
  json: Bool,                // print the whole report as JSON
  all: Bool,                 // show long lists in full
  steps: Steps = 1_000_000,  // give up on a product after N steps of searching
  command: Command,
}

type Command =
  // find dangerous stacks and order-dependent pairs
  | check(catalog: cli.File, rules: RuleFiles, Check)
  | groups(catalog: cli.File, rules: RuleFiles, Groups)  // list what stacks on one product

data Check {
  max_stacks: StackLimit = 20,  // list at most N dangerous stacks for a product
}

data Groups {
  sku: Text,  // the product to look at
}

type RuleFiles = List<cli.File> where it.size > 0

Options is cli.Cli { command as "COMMAND" }
Check is cli.Cli
Groups is cli.Cli { sku as "--sku SKU" }

fn read_source(file: cli.File) -> Source {
  text = io.read_text(file.path()) catch e { fail Mistake { message: "{e.unquoted()}" } }
  Source { name: file.text(), text }
}

fn read_rules(files: [cli.File]) -> Stacking {
  Stacking(rule_files.parse(files.map(file => read_source(file))))
}

fn print(report: Str) {
  io.with_stdout(add => add(report)) catch e {
    fail Mistake { message: "the report is incomplete: {e.text()}" }
  }
}

fn run_check(stacking: Stacking, catalog_file: Source, check: Check, options: Options) -> Verdict {
  claim if succeeds and exit_code(result) == 0 {
    any catalog.parse(file) returned products {
      file == catalog_file
        and warnings.nothing_is_lost(stacking.sale, products)
        and every product in products { is_safe(stacking.sale, product) }
    }
  }

  limits = Limits { steps: options.steps, stacks: check.max_stacks }
  found = audit.run(stacking, catalog.parse(catalog_file), limits)
  print(
    if options.json {
      json_report.of_audit(found)
    } else {
      text_report.of_audit(found, options.all)
    }
  )
  found.verdict()
}

fn run_groups(stacking: Stacking, catalog_file: Source, sku: Str, options: Options) -> Verdict {
  claim if succeeds and exit_code(result) == 0 {
    any catalog.parse(file) returned products {
      file == catalog_file
        and warnings.nothing_is_lost(stacking.sale, products)
        and any product in products { product.sku == sku and is_safe(stacking.sale, product) }
    }
  }

  products = catalog.parse(catalog_file)
  product = products.first_where(each => each.sku == sku)
    else fail Mistake { message: "{catalog_file.name}: there's no product {sku}" }

  survey = groups.survey(stacking, product, options.steps)
  sale = stacking.sale
  sale_warnings = warnings.find(sale, products)
  print(
    if options.json {
      json_report.of_survey(sale, survey, sale_warnings)
    } else {
      text_report.of_survey(sale, survey, sale_warnings, options.all)
    }
  )
  survey.verdict()
}

fn run(options: Options) -> Verdict {
  match options.command {
    :check(file, rules, check) => run_check(read_rules(rules), read_source(file), check, options)
    :groups(file, rules, which) =>
      run_groups(read_rules(rules), read_source(file), which.sku, options)
  }
}

fn main() -> u8 {
  // Apart from --help, only the verdict "safe" exits with 0.
  claim if result == 0 {
    cli.report returned 0 or run_check returned :safe or run_groups returned :safe
  }

  options = cli.read<Options>("stackcheck") catch e { return cli.report(e) }
  exit_code(run(options)) catch mistake {
    io.report(exit_trouble, "stackcheck: {system.unquoted_line(mistake.message)}")
  }
}
