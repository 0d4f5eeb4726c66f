import ./printed { report_text }
import ./samples

// The sample's own inputs are made public, and main begins by writing a new private one.
test "code that no private input gets to adds nothing to the table" (seed: u64) {
  source = samples.generate(seed, may_recurse: false).source
    .replace("private input", "public input")
    .replace("fn main() \{", "private input z; fn main() \{ log(z);")
  alone = `private input z; public output log; fn main() { log(z); }`
  expect analyze(source).summaries.facts.size == analyze(alone).summaries.facts.size
}

test "the report is the same from a table of every entry, chains and all" (seed: u64) {
  source = samples.generate_with_switches(seed).source
  expect report_text(source) == report_text(source, :every_entry)
}
