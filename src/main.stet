// The stackcheck command, which reads the files, runs a search and prints its report.
import cli
import io
import system
import ./audit
import ./catalog
import ./rule_files
import ./source { Mistake, Source }
import ./stacking { Stacking }
import ./text_report

const exit_trouble: u8 = 2

// Finds the offers that stack too far.
data Options {
  all: Bool,  // show long lists in full
  command: Command,
}

type Command =
  | check(catalog: cli.File, rules: RuleFiles)  // find order-dependent pairs

type RuleFiles = List<cli.File> where it.size > 0

Options is cli.Cli { command as "COMMAND" }

fn read_source(file: cli.File) -> Source {
  text = io.read_text(file.path()) catch e { fail Mistake { message: "{e.unquoted()}" } }
  Source { name: file.text(), text }
}

fn read_rules(files: [cli.File]) -> Stacking {
  Stacking(rule_files.parse(files.map(file => read_source(file))))
}

fn print(report: Str) {
  io.with_stdout(add => add(report)) catch e {
    fail Mistake { message: "the report is incomplete: {e.text()}" }
  }
}

fn run(options: Options) -> u8 {
  match options.command {
    :check(catalog_file, rules) => {
      found = audit.run(read_rules(rules), catalog.parse(read_source(catalog_file)))
      print(text_report.of_audit(found, options.all))
      0
    }
  }
}

fn main() -> u8 {
  options = cli.read<Options>("stackcheck") catch e { return cli.report(e) }
  run(options) catch mistake {
    io.report(exit_trouble, "stackcheck: {system.unquoted_line(mistake.message)}")
  }
}
