// Turns a program's text into its tree. README.md describes the language.
import ./syntax {
  Allow, Branch, Call, Expression, Function, Global, Name, Operand, Program, Statement, Term,
}
import ./tokens { Mistake, Token }

// Every later pass recurses as deeply as the parser did, so this keeps them all on the stack.
const max_nesting = 1000

const operators: List<Text> = ["==", "!=", "<=", ">=", "<", ">", "+", "-", "*", "/", "%"]

type Parser { tokens: List<Token>, next: Size = 0 }

pub fn parse(source: Str) -> Program {
  var parser = Parser { tokens: tokens.split(source) }
  var program = Program { globals: [], functions: [], allows: [] }
  while parser.peek().kind != :end {
    parser.declaration(edit program) catch TooDeep(_) {
      fail Mistake { at: parser.peek().at, message: "this is nested over {max_nesting} deep" }
    }
  }

  program
}

fn Parser.peek(self) -> Token { @tokens[@next] }

fn Parser.eat(edit self, text: Str) -> Bool {
  if @peek().text != text { return false }
  @next += 1
  true
}

fn Parser.eat_literal(edit self) -> Bool {
  if @peek().kind is not (:number | :string) { return @eat("true") or @eat("false") }
  @next += 1
  true
}

fn Parser.expected(self, wanted: Str) -> Mistake {
  token = @peek()
  found = match token.kind {
    :end => "the end of the file"
    :string => "a string"
    else => "`{token.text}`"
  }

  Mistake { at: token.at, message: "expected {wanted}, but found {found}" }
}

fn Parser.need(edit self, text: Str) {
  if not @eat(text) { fail @expected("`{text}`") }
}

fn Parser.name(edit self, wanted: Str = "a name") -> Name {
  token = @peek()
  if token.kind != :name { fail @expected(wanted) }
  @next += 1
  Name { text: token.text, at: token.at }
}

fn Parser.names(edit self) -> List<Name> {
  var names: List<Name> = [@name()]
  while @eat(",") { names.push(@name()) }
  names
}

fn Parser.declaration(edit self, edit program: Program) {
  match @peek().text {
    "allow" => program.allows.push(@allow())
    "fn" | "mask" => program.functions.push(@function())
    "private" | "public" => {
      kind = @input_or_output()
      for name in @names() { program.globals.push(Global { name, kind }) }
      @need(";")
    }
    "var" => {
      @need("var")
      name = @name()
      @need("=")
      program.globals.push(Global { name, kind: :variable, is_switch: @peek().text == "false" })
      _ = @eat("-")
      if not @eat_literal() { fail @expected("a constant") }
      @need(";")
    }
    else => fail @expected("`allow`, `private`, `public`, `var`, `mask` or `fn`")
  }
}

// Its words aren't keywords, so only their places tell them from names.
fn Parser.allow(edit self) -> Allow {
  line = @peek().at.line
  @need("allow")
  inputs = @names()
  mask: Name? = if @eat("through") { @name() } else { none }
  outputs = if @eat("to") { @names() } else { List<Name>() }
  if mask is none and outputs.is_empty() {
    fail @expected("`through` or `to` after `{inputs[inputs.size - 1].text}`")
  }

  @need(";")
  Allow { line, inputs, mask, outputs }
}

fn Parser.input_or_output(edit self) -> syntax.Kind {
  visibility: syntax.Visibility = if @eat("public") {
    :public
  } else {
    @need("private")
    :private
  }

  if @eat("input") { return :input(visibility) }
  if @eat("output") { return :output(visibility) }
  fail @expected("`input` or `output`")
}

fn Parser.function(edit self) -> Function {
  is_mask = @eat("mask")
  @need("fn")
  name = @name()
  @need("(")
  parameters = if @peek().text == ")" { List<Name>() } else { @names() }
  @need(")")
  Function { name, is_mask, parameters, body: @block(is_in_loop: false) }
}

fn Parser.block(edit self, is_in_loop: Bool) -> List<Statement> {
  max_depth max_nesting

  @need("\{")
  var statements = List<Statement>()
  while not @eat("}") { statements.push(@statement(is_in_loop)) }
  statements
}

fn Parser.statement(edit self, is_in_loop: Bool) -> Statement {
  line = @peek().at.line
  if @eat("if") { return @choice(line, is_in_loop) }
  if @eat("while") { return @while_loop(line) }
  statement = @simple_statement(is_in_loop)
  @need(";")
  statement
}

// An expression that's one token in any brackets, and the position of the token that follows it.
data Lone { token: Token, end: Size }

// Looks ahead for such an expression, with `closer` just after it. This has no limit on brackets,
// so it's up to the caller whether they count as nesting.
fn Parser.lone_token_before(self, closer: Str) -> Lone? {
  var inner = @next
  while @tokens[inner].text == "(" { inner += 1 }
  end = inner + 1 + (inner - @next)
  if (try @tokens.get(end)).text != closer { return none }
  if not @tokens[inner + 1..end].all(token => token.text == ")") { return none }
  Lone { token: @tokens[inner], end }
}

// Whether it's `true` or a number other than zero.
fn counts_as_true(token: Token) -> Bool {
  token.text == "true" or (token.kind == :number and token.text.bytes.any(c => c != '0'))
}

fn Parser.while_loop(edit self, line: Int) -> Statement {
  // This condition is skipped, and not parsed, so it alone may be in over `max_nesting` brackets.
  if @lone_token_before("\{") is some(lone) and counts_as_true(lone.token) {
    @next = lone.end
    return :repeat_forever(@block(is_in_loop: true))
  }

  :repeat_while(@branch(line, is_in_loop: true))
}

fn Parser.branch(edit self, line: Int, is_in_loop: Bool) -> Branch {
  lone_name: Name? = match @lone_token_before("\{")?.token {
    some(Token { kind: :name, text, at }) => Name { text, at }
    else => none
  }

  condition = @expression()
  Branch { line, condition, lone_name, body: @block(is_in_loop) }
}

fn Parser.choice(edit self, line: Int, is_in_loop: Bool) -> Statement {
  var branches: List<Branch> = [@branch(line, is_in_loop)]
  while @eat("else") {
    next_line = @peek().at.line
    if not @eat("if") { return :choose(branches, @block(is_in_loop)) }
    branches.push(@branch(next_line, is_in_loop))
  }

  :choose(branches, [])
}

fn Parser.simple_statement(edit self, is_in_loop: Bool) -> Statement {
  first = @peek()
  if first.text is "break" | "continue" and not is_in_loop {
    fail Mistake { at: first.at, message: "`{first.text}` isn't inside a loop" }
  }

  if @eat("break") { return :break_loop }
  if @eat("continue") { return :continue_loop }
  if @eat("return") {
    return :return_from(first.at.line, if @peek().text == ";" { none } else { @expression() })
  }

  if @eat("let") {
    name = @name()
    @need("=")
    return :declare(name, @expression())
  }

  name = @name("a statement")
  if @eat("=") {
    is_false = @lone_token_before(";")?.token.text == "false"
    return :assign(name, @expression(), is_false)
  }

  if not @eat("(") { fail @expected("`=` or `(`") }
  :call(Call { callee: name, arguments: @arguments() })
}

// Starts after the opening parenthesis.
fn Parser.arguments(edit self) -> List<Expression> {
  if @eat(")") { return [] }
  var arguments: List<Expression> = [@expression()]
  while @eat(",") { arguments.push(@expression()) }
  @need(")")
  arguments
}

fn Parser.expression(edit self) -> Expression {
  max_depth max_nesting

  var tested = List<Operand>()
  loop {
    value = @conjunction()
    line = @peek().at.line
    if not @eat("or") { return short_circuit(tested, value) }
    tested.push(Operand { value, line })
  }
}

fn Parser.conjunction(edit self) -> Expression {
  var tested = List<Operand>()
  loop {
    value = @arithmetic()
    line = @peek().at.line
    if not @eat("and") { return short_circuit(tested, value) }
    tested.push(Operand { value, line })
  }
}

fn short_circuit(take tested: List<Operand>, take last: Expression) -> Expression {
  if tested.is_empty() { return last }
  Expression { terms: [:short_circuit(tested, last)] }
}

// These operators all evaluate both sides, from left to right, so their precedence doesn't matter.
fn Parser.arithmetic(edit self) -> Expression {
  var terms = List<Term>()
  loop {
    while @eat("not") or @eat("-") {}
    if @eat("(") {
      terms.append(@expression().terms)
      @need(")")
    } else if not @eat_literal() {
      name = @name("a value")
      terms.push(
        if @eat("(") {
          :call(Call { callee: name, arguments: @arguments() })
        } else {
          :variable(name)
        }
      )
    }

    if not operators.any(operator => operator == @peek().text) { return Expression { terms } }
    @next += 1
  }
}
