// Prints the findings for a reviewer.
import printf
import unicode
import ./analysis { Analysis }
import ./chains { Chain }
import ./flows { NodeId }
import ./tokens
import ./tracing { Findings, Leak, Release }

// A longer line of source is cut where it's quoted, and one over `aligned_width` pushes its own
// note to the right, but no other.
const quoted_width = 100
const aligned_width = 60

type Report {
  analysis: read Analysis,
  findings: read Findings,
  quotes: List<Text>,
  number_width: Size,
}

pub fn write<E>(analysis: Analysis, findings: Findings, source: Str, print: fn(Str) fails E) {
  quotes = tokens.lines(source).map(line => quote(line))
  number_width = "{quotes.size}".size
  report = Report { analysis, findings, quotes, number_width }
  if not findings.leaks.is_empty() { print("LEAKS\n") }
  for index, leak in findings.leaks { print(report.leak(index + 1, leak)) }
  releases = findings.releases.filter(release => release.is_approved())
  if not releases.is_empty() { print("APPROVED RELEASES\n") }
  for index, release in releases { print(report.release(index + 1, release)) }
  for remark in report.remarks() { print(remark) }

  leaks = count(findings.leaks.size, "leak", "leaks")
  print("Found {leaks} and {count(releases.size, "approved release", "approved releases")}.")
}

fn count(number: Int, one: Str, many: Str) -> Text {
  if number == 0 { "no {many}" } else { number.with_noun(one, many) }
}

// The source may be hostile, so it mustn't be able to rewrite the reviewer's terminal.
fn quote(line: Str) -> Text {
  unicode.truncate(
    printf.replace_control_chars(line.trim().replace("\t", " ")),
    quoted_width,
    "...",
  )
}

fn Report.destination(self, write: NodeId) -> Text {
  node = @analysis.graph.nodes[write]
  :write(output, _) = node.role else panic("it's a write")
  "{output} on line {node.line}"
}

fn Report.destinations(self, writes: [NodeId]) -> Text {
  writes.map(write => @destination(write)).join(", ")
}

fn Report.leak(self, number: Int, leak: Leak) -> Text {
  how = if leak.is_copied { "as data" } else { "through a decision" }
  var text = "leak {number}: {leak.input} reaches {@destination(leak.write)}, {how}\n"
  text.add(@chain(leak.chain))
  if not leak.other_calls.is_empty() {
    calls = if leak.other_calls.size == 1 { "call on line" } else { "calls on lines" }
    lines = leak.other_calls.map(line => "{line}").join(", ")
    text.add("  It also gets there through the {calls} {lines}.\n")
  }

  text
}

fn Report.mask_call(self, call: NodeId) -> Text {
  graph = @analysis.graph
  "{@analysis.function_name(graph.mask_of(call))} on line {graph.nodes[call].line}"
}

fn Report.release(self, number: Int, release: Release) -> Text {
  destinations = if release.writes.is_empty() {
    "no public output"
  } else {
    @destinations(release.writes)
  }

  heading = "{@mask_call(release.call)} releases {release.input} to {destinations}"
  "release {number}: {heading}\n{@chain(release.chain)}"
}

// Accounts for the calls of masks, allows, functions and branches that are in no chain.
fn Report.remarks(self) -> List<Text> {
  @on_unapproved_masks()
    + @on_unused_allows()
    + remark_listing("Masks that release nothing private", @idle_masks())
    + remark_listing("Never called from main, so not traced", @uncalled_functions())
    + remark_listing("Switched off, so not traced", @switched_off_branches())
}

// Returns one remark, or none if there's nothing to list.
fn remark_listing(opening: Str, items: [Text]) -> List<Text> {
  if items.is_empty() { [] } else { ["{opening}: {items.join(", ")}."] }
}

fn Report.on_unapproved_masks(self) -> List<Text> {
  @findings.releases.filter_map(release => {
    if release.unapproved.is_empty() { return none }
    what = "{release.input} to {@destinations(release.unapproved)}"
    "{@mask_call(release.call)} isn't approved to release {what}."
  })
}

fn Report.on_unused_allows(self) -> List<Text> {
  @analysis.policy.rules.filter_map(rule => {
    if rule.grants.any(grant => @findings.uses.has(grant)) { return none }
    "Never used: the allow on line {rule.line}."
  })
}

fn Report.idle_masks(self) -> List<Text> {
  releasing = Set.of(@findings.releases.map(release => release.call))
  var idle = List<Text>()
  for id, node in @analysis.graph.nodes {
    if node.role is :release(_) and not releasing.has(id) { idle.push(@mask_call(id)) }
  }

  idle
}

fn Report.uncalled_functions(self) -> List<Text> {
  traced = @analysis.graph.functions_run_by(@analysis.names.main)
  var uncalled = List<Text>()
  for index, function in @analysis.program.functions {
    if not traced.has(index) { uncalled.push(function.name.text) }
  }

  uncalled
}

fn Report.switched_off_branches(self) -> List<Text> {
  @analysis.switched_off.map(name => "{name.text} on line {name.at.line}")
}

// Steps that follow each other on one line of source share a row.
data Row { line: Int, notes: Text }

fn Report.chain(self, chain: Chain) -> Text {
  steps = @findings.steps(@analysis, chain)
  var rows = List<Row>(), width = 0
  for index, step in steps {
    note = chains.describe(@analysis, steps, index)
    if rows.last()?.line == step.line {
      rows[rows.size - 1].notes.add(", {note}")
    } else {
      rows.push(Row { line: step.line, notes: note })
      quote_width = unicode.display_width(@quotes[step.line - 1])
      if quote_width <= aligned_width { width = max(width, quote_width) }
    }
  }

  var text = ""
  for row in rows {
    code = unicode.pad_end(@quotes[row.line - 1], width)
    text.add("  {"{row.line}".pad_start(@number_width)} | {code}  # {row.notes}\n")
  }

  text
}
