// flowcheck FILE
//
// Reads a program, and reports where its private inputs can flow.
import cli
import io
import system
import ./analysis
import ./summary_report

const exit_unchecked = 2
const exit_output_lost = 3

// Traces a program's private inputs to its public outputs.
data Options {
  file: cli.FileOrDash,  // the program to check, or - for standard input
}

Options is cli.Cli { file as "FILE" }

fn complain(exit_code: u8, message: Str) -> u8 {
  io.report(exit_code, "flowcheck: {system.unquoted_line(message)}")
}

fn main() -> u8 {
  options = cli.read<Options>("flowcheck") catch e { return cli.report(e) }
  name = options.file.text()
  bytes = io.reader_or_stdin(options.file.path()).read_all() catch e {
    return complain(exit_unchecked, e.unquoted())
  }

  text = bytes.utf8() else return complain(exit_unchecked, "{name}: it isn't UTF-8 text")
  source = text.trim_prefix("\u{feff}")
  checked = analysis.analyze(source) catch e {
    return complain(exit_unchecked, "{name}:{e.at.line}:{e.at.column}: {e.message}")
  }

  io.with_stdout(add => summary_report.write(checked, line => add("{line}\n"))) catch e {
    return complain(exit_output_lost, "the report is incomplete: {e}")
  }

  0
}
