// Splits a program's text into tokens.
import scan

pub data Position { line: Int, column: Int }

// Something that's wrong with the program being checked, and stops it from being checked.
pub data Mistake { at: Position, message: Text }

pub type Kind = name | keyword | number | string | symbol | end

// No two kinds share a spelling, so a keyword or a symbol can be told by its text alone.
pub data Token { kind: Kind, text: Str, at: Position }

const keywords: List<Text> = [
  "and", "break", "continue", "else", "false", "fn", "if", "input", "let", "mask", "not", "or",
  "output", "private", "public", "return", "true", "var", "while",
]

// A symbol comes before any shorter one that it begins with.
const symbols: List<Text> = [
  "==",
  "!=",
  "<=",
  ">=",
  "<",
  ">",
  "=",
  "+",
  "-",
  "*",
  "/",
  "%",
  "(",
  ")",
  "\{",
  "}",
  ",",
  ";",
]

const digits = ascii_set("0123456789")
const name_starts = ascii_set_where(c => c is 'a'..='z' | 'A'..='Z' | '_')
const name_parts = ascii_set_where(c => c is 'a'..='z' | 'A'..='Z' | '_' | '0'..='9' | '.')
const blanks = ascii_set(" \t")
const string_stops = ascii_set("\"\\")
const line_ends = ascii_set("\r\n")

// The lines that positions refer to. Editors show a lone CR as a line break, so it's one here too.
pub fn lines(source: Str) -> List<Str> {
  source.split_text("\r\n").flat_map(part => part.split_in(line_ends))
}

// The last token is the only one whose kind is `end`.
pub fn split(source: Str) -> List<Token> {
  var tokens = List<Token>(), at = Position { line: 0, column: 1 }
  for line in lines(source) {
    at = Position { line: at.line + 1, column: 1 }
    var input = scan.new(line)
    while not input.is_at_end() {
      start = input.offset()
      kind = eat_token(edit input, at)
      text = input.text_since(start)
      if kind is some(found) {
        is_keyword = found == :name and keywords.any(keyword => keyword == text)
        tokens.push(Token { kind: if is_keyword { :keyword } else { found }, text, at })
      }

      at.column += text.char_count()
    }
  }

  tokens.push(Token { kind: :end, text: "", at })
  tokens
}

// Only some editors start a new line at these, so there's no telling whether what follows one is
// code. A comment stops there, and the character is refused as it is anywhere outside a string.
fn may_break_line(c: Char) -> Bool { c is '\u{b}' | '\u{c}' | '\u{85}' | '\u{2028}' | '\u{2029}' }

// Returns none if what it consumed was blank or a comment.
fn eat_token(edit input: scan.Scanner, at: Position) -> Kind? {
  if not input.eat_while(blanks).is_empty() { return none }
  if input.eat("//") {
    _ = input.eat_chars_while(c => not may_break_line(c))
    return none
  }

  if not input.eat_while(digits).is_empty() { return :number }
  if not input.eat_while(name_starts).is_empty() {
    input.skip_while(name_parts)
    return :name
  }

  if input.eat("\"") {
    eat_rest_of_string(edit input, at)
    return :string
  }

  for symbol in symbols {
    if input.eat(symbol) { return :symbol }
  }

  stray = input.peek() else panic("the caller saw that there's more text")
  shown = if stray is '!'..='~' { "`{stray}`" } else { "U+{Int(stray).hex(4).upper_ascii()}" }
  fail Mistake { at, message: "unexpected character {shown}" }
}

fn eat_rest_of_string(edit input: scan.Scanner, at: Position) {
  loop {
    _ = input.eat_until_one_of(string_stops)
    if input.eat("\"") { return }
    if not input.eat("\\") {
      fail Mistake { at, message: "this string isn't closed on its line" }
    }

    if not (input.eat("\"") or input.eat("\\") or input.eat("n")) {
      fail Mistake { at, message: "a backslash in a string must be followed by \", \\ or n" }
    }
  }
}
