// A parsed program. The checker never works out a value, so the tree keeps only what can carry a
// dependency, and leaves out constants and arithmetic. It only notes a `false` that a switch needs.
import ./tokens { Position }

pub data Name { text: Text, at: Position }

// The terms are in the order in which they're evaluated. A constant has none.
pub data Expression { terms: List<Term> }

pub type Term =
  | variable(Name)
  | call(Call)
  // `a and b and c`, or the same with `or`
  | short_circuit(tested: List<Operand>, last: Expression)

// What's on the left of an `and` or an `or`, and the line of that keyword.
pub data Operand { value: Expression, line: Int }

// A write to an output is spelled as a call of it.
pub data Call { callee: Name, arguments: List<Expression> }

pub data Branch {
  line: Int,
  condition: Expression,
  lone_name: Name?,  // The whole condition, if it's just a name in any brackets.
  body: List<Statement>,
}

pub type Statement =
  | declare(Name, Expression)
  | assign(Name, Expression, is_false: Bool)
  | call(Call)
  // It has no branches left if they were all switched off.
  | choose(branches: List<Branch>, otherwise: List<Statement>)
  | repeat_while(Branch)
  | repeat_forever(List<Statement>)  // `while true`, or `while 1` and the like
  | break_loop
  | continue_loop
  | return_from(line: Int, value: Expression?)

pub type Visibility = private | public
pub type Kind = input(Visibility) | output(Visibility) | variable

// A name that's declared outside any function, other than a function's own. A switch is a variable
// that's declared as `false`.
pub data Global { name: Name, kind: Kind, is_switch: Bool = false }

pub data Function { name: Name, is_mask: Bool, parameters: List<Name>, body: List<Statement> }

// It has a mask, some outputs or both. The line is that of its keyword.
pub data Allow { line: Int, inputs: List<Name>, mask: Name?, outputs: List<Name> }

pub data Program { globals: List<Global>, functions: List<Function>, allows: List<Allow> }
