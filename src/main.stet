// flowcheck [--summaries] FILE
//
// Reads a program, and reports where its private inputs can flow.
import cli
import io
import system
import ./analysis
import ./report
import ./summary_report
import ./tracing

const exit_leaks = 1
const exit_unchecked = 2
const exit_output_lost = 3

// Traces a program's private inputs to its public outputs. Exits with 1 if any leaks.
data Options {
  file: cli.FileOrDash,  // the program to check, or - for standard input
  summaries: Bool,       // also print which inputs affect which results in each function
}

Options is cli.Cli { file as "FILE" }

fn complain(exit_code: u8, message: Str) -> u8 {
  io.report(exit_code, "flowcheck: {system.unquoted_line(message)}")
}

fn main() -> u8 {
  // The findings are those of the program that was just analyzed.
  claim before tracing.find(traced) {
    last analysis.analyze returned analyzed and identical(analyzed, traced)
  }

  // Once the command line is accepted, only a program that was traced and has no leak is clean.
  claim if result == 0 and cli.report never called {
    last tracing.find returned found and found.leaks.is_empty()
  }

  // A program that can be analyzed gets its verdict, unless the report is lost.
  claim if result != exit_output_lost {
    after analysis.analyze(_, _) returned _ {
      any tracing.find(_) returned found {
        result == if found.leaks.is_empty() { 0 } else { exit_leaks }
      }
    }
  }

  claim if result == exit_leaks { analysis.analyze returned _ }
  claim if io.Reader.read_all failed _ or analysis.analyze failed _ { result == exit_unchecked }

  options = cli.read<Options>("flowcheck") catch e { return cli.report(e) }
  name = options.file.text()
  bytes = io.reader_or_stdin(options.file.path()).read_all() catch e {
    return complain(exit_unchecked, e.unquoted())
  }

  text = bytes.utf8() else return complain(exit_unchecked, "{name}: it isn't UTF-8 text")
  source = text.trim_prefix("\u{feff}")
  scope: analysis.Scope = if options.summaries { :every_entry } else { :private_inputs }
  checked = analysis.analyze(source, scope) catch e {
    return complain(exit_unchecked, "{name}:{e.at.line}:{e.at.column}: {e.message}")
  }

  findings = tracing.find(checked)
  io.with_stdout(add => {
    if options.summaries {
      summary_report.write(checked, line => add("{line}\n"))
      add("\n")
    }

    report.write(checked, findings, source, line => add("{line}\n"))
  }) catch e {
    return complain(exit_output_lost, "the report is incomplete: {e}")
  }

  if findings.leaks.is_empty() { 0 } else { exit_leaks }
}
