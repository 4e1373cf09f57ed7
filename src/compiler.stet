// Compiles a description in one pass. README.md describes the language.

import scan { Position }
import ./forms { Form, Label, Motion }
import ./numbers { Dimension, Numbers, Operator, Slot }
import ./problem { Problem }
import ./program { Operand, Part, PartId, Program }
import ./solid { Combination }
import ./tokens { Tokens, mistake }

// These keep the recursion over a formula, and over a solid, within the stack of a host's thread.
const max_nesting = 100
const max_layers = 250

// A named solid is copied wherever it's used, so a few lines could otherwise fill the memory.
const max_parts = 10_000

type Value = number(Slot) | solid(Assembly)

// A part, with the size and the height of its tree once every name in it is expanded.
data Assembly { id: PartId, parts: Size, layers: Size }

table Sign  | symbol: Str | on_numbers: Operator? | on_solids: Combination? {
  plus      | "+"         | :add                  | :union
  minus     | "-"         | :subtract             | :difference
  star      | "*"         | :multiply             | none
  slash     | "/"         | :divide               | none
  ampersand | "&"         | none                  | :intersection
}

type Compiler {
  tokens: Tokens,
  numbers: Numbers = Numbers(),
  parts: List<Part> = [],
  names: Map<Text, Value> = Map(),

  // Where each number was defined by `name = …`, in order, and each name that has been used since.
  defined_numbers: List<(Text, Position)> = [],
  used: Set<Text> = Set(),
}
  claim program.are_complete(@parts, @numbers.formulas.size)
  claim every _, value in @names { @knows(value) }

spec fn Compiler.knows(self, value: Value) -> Bool {
  match value {
    :number(slot) => slot < @numbers.formulas.size
    :solid(assembly) => assembly.id < @parts.size
  }
}

spec fn Compiler.extends(self, earlier: Compiler) -> Bool {
  @tokens.remaining() <= earlier.tokens.remaining()
    and @parts.size >= earlier.parts.size
    and @numbers.formulas.size >= earlier.numbers.formulas.size
}

pub fn compile(source: Str) -> Program fails Problem {
  claim never panics except ["deep recursion"]
  claim terminates

  var compiler = Compiler { tokens: Tokens(source) }
  while not compiler.tokens.is_at_end() {
    decreases compiler.tokens.remaining()

    compiler.statement() catch TooDeep(_) {
      fail mistake(compiler.tokens.position(), "this is nested more than {max_nesting} deep")
    }
  }

  (body, cavity) = (compiler.output("body"), compiler.output("cavity"))
  compiler.demand_numbers_are_used()
  fill_limit = if compiler.names.get("fill_limit") is some(:number(slot)) { slot } else { none }
  Program(compiler.numbers, compiler.parts, body, cavity, fill_limit)
}

fn Compiler.output(self, name: Str) -> PartId {
  if @names.get(name) is some(:solid(assembly)) { return assembly.id }
  fail Problem { kind: :bad_description, message: "there's no solid named `{name}`" }
}

// A number that nothing uses may be a misspelled `fill_limit`.
fn Compiler.demand_numbers_are_used(self) {
  for (name, position) in @defined_numbers {
    if name != "fill_limit" and not @used.has(name) {
      fail mistake(position, "`{name}` is never used")
    }
  }
}

fn Compiler.statement(edit self) {
  claim if succeeds { @tokens.remaining() < (old self).tokens.remaining() }

  position = @tokens.position()
  name = @new_name()
  if name == "dimension" { return @dimension() }

  @tokens.demand("=")
  value = @sum()
  if name == "fill_limit" and value is :solid(_) {
    fail mistake(position, "`fill_limit` must be a number")
  }

  if value is :number(_) { @defined_numbers.push((name, position)) }
  @names[name] = value
}

fn Compiler.new_name(edit self) -> Text {
  position = @tokens.position()
  name = @tokens.name() else fail mistake(position, "expected a name")
  if @names.has(name) { fail mistake(position, "`{name}` is already defined") }
  name
}

fn Compiler.dimension(edit self) {
  position = @tokens.position()
  name = @new_name()
  @tokens.demand("=")
  initial = @signed_number()
  @tokens.demand_word("from")
  low = @signed_number()
  @tokens.demand_word("to")
  high = @signed_number()
  if not low <= initial <= high { fail mistake(position, "`{name}` starts outside its range") }

  slot = @numbers.add_dimension(Dimension { name, initial, min: low, max: high })
  @names[name] = :number(slot)
}

fn Compiler.signed_number(edit self) -> F64 {
  is_negative = @tokens.eat("-")
  number = @tokens.number() else fail mistake(@tokens.position(), "expected a number")
  if is_negative { -number } else { number }
}

fn Compiler.sum(edit self) -> Value {
  claim if succeeds { @extends(old self) and @knows(result) }

  var value = @product()
  loop {
    decreases @tokens.remaining()

    position = @tokens.position()
    sign = @eat_sign([:plus, :minus]) else return value
    other = @product()
    value = @combine(sign, value, other, position)
  }
}

fn Compiler.product(edit self) -> Value {
  claim if succeeds { @extends(old self) and @knows(result) }

  var value = @factor()
  loop {
    decreases @tokens.remaining()

    position = @tokens.position()
    sign = @eat_sign([:star, :slash, :ampersand]) else return value
    other = @factor()
    value = @combine(sign, value, other, position)
  }
}

fn Compiler.eat_sign(edit self, choices: [Sign]) -> Sign? {
  claim @extends(old self)
  claim if result is not none { @tokens.remaining() < (old self).tokens.remaining() }

  for sign in choices {
    if @tokens.eat(sign.symbol) { return sign }
  }

  none
}

fn Compiler.combine(edit self, sign: Sign, left: Value, right: Value, position: Position) -> Value {
  proved require @knows(left), @knows(right)

  claim if succeeds { @extends(old self) and @knows(result) }

  match (left, right) {
    (:number(a), :number(b)) => {
      operator = sign.on_numbers else fail mistake(position, "`{sign.symbol}` is only for solids")
      :number(@numbers.add(:arithmetic(operator, a, b, position)))
    }
    (:solid(a), :solid(b)) => {
      how = sign.on_solids else fail mistake(position, "`{sign.symbol}` is only for numbers")
      @add_part(:combined(how, a.id, b.id), [a, b], position)
    }
    else => fail mistake(position, "`{sign.symbol}` can't mix a number and a solid")
  }
}

fn Compiler.add_part(edit self, take part: Part, inputs: [Assembly], position: Position) -> Value {
  proved require part.is_complete(@parts.size, @numbers.formulas.size), inputs.size <= 2

  claim if succeeds { @extends(old self) and @knows(result) }

  parts = 1 + inputs.sum(input => input.parts)
  layers = 1 + (inputs.map(input => input.layers).max() else 0)
  if parts > max_parts {
    fail mistake(position, "this solid has more than {max_parts} parts")
  }

  if layers > max_layers {
    fail mistake(position, "this chains more than {max_layers} solids, so put some in parentheses")
  }

  @parts.push(part)
  :solid(Assembly { id: @parts.size - 1, parts, layers })
}

fn Compiler.factor(edit self) -> Value {
  max_depth max_nesting

  claim if succeeds { @extends(old self) and @knows(result) }

  position = @tokens.position()
  if @tokens.eat("-") {
    zero = @numbers.add(:literal(0.0))
    operand = @factor()
    return @combine(:minus, :number(zero), operand, position)
  }

  var value = @atom()
  while @tokens.eat(".") {
    decreases @tokens.remaining()

    value = @motion(value)
  }

  value
}

fn Compiler.motion(edit self, value: Value) -> Value {
  proved require @knows(value)

  claim if succeeds { @extends(old self) and @knows(result) }

  position = @tokens.position()
  name = @tokens.name() else fail mistake(position, "expected a name")
  motion = Motion.from_name(name) else fail mistake(position, one_of(Motion.all.map(m => m.name)))
  :solid(inner) = value else fail mistake(position, "`{name}` is only for solids")

  @tokens.demand("(")
  operands = @operands(forms.motion_labels, position)
  @add_part(:placed(inner.id, motion, operands), [inner], position)
}

fn Compiler.atom(edit self) -> Value {
  claim if succeeds { @extends(old self) and @knows(result) }

  if @tokens.eat("(") {
    value = @sum()
    @tokens.demand(")")
    return value
  }

  if @tokens.number() is some(number) { return :number(@numbers.add(:literal(number))) }

  position = @tokens.position()
  name = @tokens.name() else fail mistake(position, "expected a number, a name or `(`")
  if not @tokens.eat("(") {
    @used.add(name)
    return @names.get(name) else fail mistake(position, "`{name}` isn't defined above")
  }

  form = Form.from_name(name) else fail mistake(position, one_of(Form.all.map(f => f.name)))
  operands = @operands(forms.labels_of(form), position)
  @add_part(:form(form, operands), [], position)
}

// Reads labeled arguments, up to the closing parenthesis of the call that starts at `call`.
fn Compiler.operands(edit self, labels: [Label], call: Position) -> List<Operand> {
  claim if succeeds {
    @extends(old self) and program.are_below(result, @numbers.formulas.size)
  }

  claim if succeeds { program.has_each(result, labels) }

  var operands = List<Operand>()
  while not @tokens.eat(")") {
    decreases @tokens.remaining()

    operand = @operand(labels)
    if operands.any(earlier => earlier.label == operand.label) {
      fail mistake(operand.position, "`{operand.label.name}` is given twice")
    }

    operands.push(operand)
    if @tokens.eat(")") { break }
    if not @tokens.eat(",") { fail mistake(@tokens.position(), "expected `,` or `)`") }
  }

  for label in labels {
    if not label.is_optional() and operands.all(operand => operand.label != label) {
      fail mistake(call, "`{label.name}` is missing")
    }
  }

  operands
}

fn Compiler.operand(edit self, labels: [Label]) -> Operand {
  claim if succeeds { @extends(old self) and result.slot < @numbers.formulas.size }

  position = @tokens.position()
  name = @tokens.name()
  label = labels.first_where(choice => name == choice.name)
    else fail mistake(position, one_of(labels.map(choice => choice.name)))

  @tokens.demand(":")
  :number(slot) = @sum() else fail mistake(position, "`{label.name}` must be a number")
  Operand { label, slot, position }
}

fn one_of(names: [Str]) -> Text { "expected one of: {names.join(", ")}" }
