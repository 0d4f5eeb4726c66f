// Prints a report as text and reads it back, so that tests can judge what a reviewer is really
// told.
import ./analysis
import ./report
import ./summary_report
import ./tracing

pub fn report_text(source: Str, scope: analysis.Scope = :private_inputs) -> Text {
  checked = analysis.analyze(source, scope)
  var lines = List<Text>()
  report.write(checked, tracing.find(checked), source, line => lines.push(line))
  lines.join("\n")
}

pub fn summaries_text(source: Str) -> Text {
  var lines = List<Text>()
  summary_report.write(analysis.analyze(source, :every_entry), line => lines.push(line))
  lines.join("\n")
}

pub data Step { line: Int, note: Text }

// A leak or a release. The heading leaves out its number.
pub data Finding { heading: Text, steps: List<Step> = [], other_calls: List<Int> = [] }

pub data Report {
  leaks: List<Finding> = [],
  releases: List<Finding> = [],
  closing: List<Text> = [],
}

// Also checks that the findings are numbered in turn, and that each row quotes the line it names.
pub fn report_on(source: Str) -> Report {
  text = report_text(source)
  var found = Report {}
  source_lines = source.lines()
  for paragraph in text.split_text("\n\n") {
    if paragraph.strip_prefix("leak {found.leaks.size + 1}: ") is some(rest) {
      found.leaks.push(read_finding(rest.lines(), source_lines))
    } else if paragraph.strip_prefix("release {found.releases.size + 1}: ") is some(rest) {
      found.releases.push(read_finding(rest.lines(), source_lines))
    } else if paragraph is not ("LEAKS" | "APPROVED RELEASES") {
      expect found.closing.is_empty()
      for line in paragraph.lines() { found.closing.push(line) }
    }
  }

  found
}

pub fn Report.headings(self) -> List<Text> { (@leaks + @releases).map(finding => finding.heading) }

fn read_finding(rows: [Str], source_lines: [Str]) -> Finding {
  var finding = Finding { heading: rows[0] }
  for row in rows[1..] {
    if row.starts_with("  It also gets there through the call") {
      finding.other_calls = numbers_in(row)
      continue
    }

    (number, some(rest)) = row.cut_text(" | ") else panic("no line number in {row}")
    (quote, some(notes)) = rest.cut_text("  # ") else panic("no notes in {row}")
    [line] = numbers_in(number) else panic("no line number in {row}")
    code = source_lines[line - 1].trim()
    expect quote.trim_end() == if code.size > 100 { "{code[..97]}..." } else { "{code}" }
    for note in notes.split_text(", ") {
      if note == "as above" {
        finding.steps[finding.steps.size - 1].note.add(", {note}")
      } else {
        finding.steps.push(Step { line, note })
      }
    }
  }

  finding
}

// The lines of the calls that the chain goes into, and hasn't left by its end.
pub fn Finding.open_calls(self) -> List<Int> {
  var lines = List<Int>()
  for step in @steps {
    match step.note.words().list() {
      ["passed", ..] | ["goes", "into", ..] | [_, _, _, "is", "called"] => lines.push(step.line)
      ["comes", ..] | [_, _, _, "returns"] => _ = lines.pop()
      else => {}
    }
  }

  lines
}

pub fn numbers_in(text: Str) -> List<Int> {
  text.words().filter_map(word => word.trim_chars(ascii_set(",.")).to_int())
}
