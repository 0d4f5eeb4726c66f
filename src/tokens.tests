fn texts(source: Str) -> Text { split(source).map(token => token.text).join(" ").trim() }

expect texts("a<=b==-12;") == "a <= b == - 12 ;"
expect texts(`log("a \" // b", patient.ssn) // c`) == `log ( "a \" // b" , patient.ssn )`
expect texts("// a comment\rlog") == "log"

expect split("if iffy 1 \"\" (").map(token => token.kind)
  == [:keyword, :name, :number, :string, :symbol, :end]

test "positions count lines and characters" {
  places = split("a\r\n  \"é\" b\n").map(token => (token.at.line, token.at.column))
  expect places == [(1, 1), (2, 3), (2, 7), (3, 1)]
}

expect split("a\n b # c") fails Mistake {
  at: Position { line: 2, column: 4 },
  message: "unexpected character `#`",
}

expect split("é") fails Mistake { message: "unexpected character U+00E9", .. }
expect split("\"a\nb\"") fails Mistake { message: "this string isn't closed on its line", .. }
expect split(`"\q"`) fails Mistake { at: Position { line: 1, column: 1 }, .. }
