import ./mistakes { outcome }

fn texts(source: Str) -> Text { split(source).map(token => token.text).join(" ").trim() }

expect texts("a<=b==-12;") == "a <= b == - 12 ;"
expect texts(`log("a \" // b", patient.ssn) // c`) == `log ( "a \" // b" , patient.ssn )`
expect texts("// a comment\rlog") == "log"

expect split("if iffy 1 \"\" (").map(token => token.kind)
  == [:keyword, :name, :number, :string, :symbol, :end]

test "positions count lines and characters" {
  places = split("a\r\n  \"é\" b\n").map(token => (token.at.line, token.at.column))
  expect places == [(1, 1), (2, 3), (2, 7), (3, 1)]
}

expect split("a\n b # c") fails Mistake {
  at: Position { line: 2, column: 4 },
  message: "unexpected character `#`",
}

expect split("é") fails Mistake { message: "unexpected character U+00E9", .. }
expect split("\"a\nb\"") fails Mistake { message: "this string isn't closed on its line", .. }
expect split(`"\q"`) fails Mistake { at: Position { line: 1, column: 1 }, .. }

// Unicode's mandatory line breaks: the classes BK, CR, LF and NL of UAX #14.
const line_breaks: List<Int> = [0xa, 0xb, 0xc, 0xd, 0x85, 0x2028, 0x2029]

// What follows a line break is read just as it would be with blanks in place of the comment.
fn check_comment(before: [Char], character: Char) {
  note = before.filter(each => not line_breaks.has(Int(each))).map(each => "{each}").join("")
  blanked = "a   {" ".repeat(note.char_count())}{character}b"
  found = outcome(() => texts("a //{note}{character}b"))
  if line_breaks.has(Int(character)) {
    expect found == outcome(() => texts(blanked))
  } else {
    expect found == "a"
  }
}

test "a comment hides nothing that could be shown on another line" (
  before: List<Char>,
  last: Char,
) {
  check_comment(before, last)
  for code in line_breaks {
    check_comment(before, Char.of(u32(code)) else panic("it's a character"))
  }
}

test "no character up to U+FFFF lets a comment hide a line" {
  for code in 0..=0xffff { check_comment(['é'], Char.of(u32(code)) else continue) }
}
