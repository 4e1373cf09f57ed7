// Compiles a description in one pass. README.md describes the language.

import scan { Position }
import ./numbers { Dimension, Numbers, Operator, Slot }
import ./problem { Problem }
import ./tokens { Tokens, mistake }

// This keeps the parser's recursion well within the stack of a host's thread.
const max_nesting = 100

type Compiler { tokens: Tokens, numbers: Numbers = Numbers {}, names: Map<Text, Slot> = Map() }

pub fn compile(source: Str) -> Numbers fails Problem {
  var compiler = Compiler { tokens: Tokens(source) }
  while not compiler.tokens.is_at_end() {
    compiler.statement() catch TooDeep(_) {
      fail mistake(compiler.tokens.position(), "this is nested more than {max_nesting} deep")
    }
  }

  compiler.numbers
}

fn Compiler.statement(edit self) {
  name = @new_name()
  if name == "dimension" { return @dimension() }

  @tokens.demand("=")
  value = @sum()
  @names[name] = value
}

fn Compiler.new_name(edit self) -> Text {
  position = @tokens.position()
  name = @tokens.name() else fail mistake(position, "expected a name")
  if @names.has(name) { fail mistake(position, "`{name}` is already defined") }
  name
}

fn Compiler.dimension(edit self) {
  position = @tokens.position()
  name = @new_name()
  @tokens.demand("=")
  initial = @signed_number()
  @tokens.demand_word("from")
  low = @signed_number()
  @tokens.demand_word("to")
  high = @signed_number()
  if not low <= initial <= high { fail mistake(position, "`{name}` starts outside its range") }

  @names[name] = @numbers.add(:dimension(@numbers.dimensions.size))
  @numbers.dimensions.push(Dimension { name, initial, min: low, max: high })
}

fn Compiler.signed_number(edit self) -> F64 {
  is_negative = @tokens.eat("-")
  number = @tokens.number() else fail mistake(@tokens.position(), "expected a number")
  if is_negative { -number } else { number }
}

fn Compiler.sum(edit self) -> Slot {
  var value = @product()
  loop {
    position = @tokens.position()
    operator = @eat_operator([:add, :subtract]) else return value
    other = @product()
    value = @combine(operator, value, other, position)
  }
}

fn Compiler.product(edit self) -> Slot {
  var value = @factor()
  loop {
    position = @tokens.position()
    operator = @eat_operator([:multiply, :divide]) else return value
    other = @factor()
    value = @combine(operator, value, other, position)
  }
}

table symbol(operator: Operator) -> Str {
  :add      => "+"
  :subtract => "-"
  :multiply => "*"
  :divide   => "/"
}

fn Compiler.eat_operator(edit self, choices: [Operator]) -> Operator? {
  for operator in choices {
    if @tokens.eat(symbol(operator)) { return operator }
  }

  none
}

fn Compiler.combine(edit self, operator: Operator, a: Slot, b: Slot, position: Position) -> Slot {
  @numbers.add(:arithmetic(operator, a, b, position))
}

fn Compiler.factor(edit self) -> Slot {
  max_depth max_nesting

  position = @tokens.position()
  if @tokens.eat("-") {
    zero = @numbers.add(:literal(0.0))
    operand = @factor()
    return @combine(:subtract, zero, operand, position)
  }

  @atom()
}

fn Compiler.atom(edit self) -> Slot {
  if @tokens.eat("(") {
    value = @sum()
    @tokens.demand(")")
    return value
  }

  if @tokens.number() is some(number) { return @numbers.add(:literal(number)) }

  position = @tokens.position()
  name = @tokens.name() else fail mistake(position, "expected a number, a name or `(`")
  @names.get(name) else fail mistake(position, "`{name}` isn't defined above")
}
