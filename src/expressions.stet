// The arithmetic and the conditions that a layout can state about stored numbers.

// Each of a layout's names stands for a register, which holds an i128 so that sums of u64s fit.
pub type Register = Size

pub const register_bytes = 16

pub table Operator | symbol: Str | binding: Int {
  add              | "+"         | 1
  subtract         | "-"         | 1
  multiply         | "*"         | 2
  divide           | "/"         | 2
  remainder        | "%"         | 2
}

// A divisor is always a positive constant.
pub type Expression = constant(i128) | register(Register) | binary(Expression, Operator, Expression)

// A result doesn't fit in a register.
pub data Overflow {}

// What an expression means, for claims to refer to.
pub spec fn exact_value(expression: Expression, registers: [i128]) -> Int {
  match expression {
    :constant(number) => Int(number)
    :register(register) => if register < registers.size { Int(registers[register]) } else { 0 }
    :binary(left, operator, right) => {
      (a, b) = (exact_value(left, registers), exact_value(right, registers))
      match operator {
        :add => a + b
        :subtract => a - b
        :multiply => a * b
        :divide => if b == 0 { 0 } else { a.floor_div(b) }
        :remainder => if b == 0 { 0 } else { a.floor_mod(b) }
      }
    }
  }
}

pub fn Expression.value(self, registers: [i128]) -> i128 fails Overflow {
  claim if succeeds { result == exact_value(self, registers) }

  match self {
    :constant(number) => number
    :register(register) => registers[register]
    :binary(left, operator, right) => {
      operator.apply(left.value(registers), right.value(registers)) else fail Overflow {}
    }
  }
}

// Counts the operators.
pub fn Expression.size(self) -> Int {
  if self is :binary(left, _, right) { 1 + left.size() + right.size() } else { 0 }
}

fn Operator.apply(self, left: i128, right: i128) -> i128? {
  match self {
    :add => left.checked_add(right)
    :subtract => left.checked_sub(right)
    :multiply => left.checked_mul(right)
    :divide => left.floor_div(right)
    :remainder => left.floor_mod(right)
  }
}

// Adds the registers that the value depends on to `inputs`.
pub fn Expression.add_inputs(self, edit inputs: Set<Register>) {
  match self {
    :constant(_) => {}
    :register(register) => inputs.add(register)
    :binary(left, _, right) => {
      left.add_inputs(edit inputs)
      right.add_inputs(edit inputs)
    }
  }
}

pub fn Expression.reads(self, register: Register) -> Bool {
  match self {
    :constant(_) => false
    :register(input) => input == register
    :binary(left, _, right) => left.reads(register) or right.reads(register)
  }
}

// Returns what this adds to a register. The register has to appear once, as a term of a sum.
pub fn Expression.change_to(self, register: Register) -> Expression? {
  claim if result is some(change) {
    every registers: List<i128> {
      exact_value(self, registers)
        == exact_value(:register(register), registers) + exact_value(change, registers)
    }
  }

  match self {
    :constant(_) => none
    :register(input) => if input == register { :constant(0) } else { none }
    :binary(left, operator, right) => match (
      left.reads(register),
      operator,
      right.reads(register),
    ) {
      (true, :add, false) => sum(try left.change_to(register), right)
      (true, :subtract, false) => difference(try left.change_to(register), right)
      (false, :add, true) => sum(try right.change_to(register), left)
      else => none
    }
  }
}

// Returns what a register has to be for this to equal `total`. The register has to appear once, and
// only in sums and differences.
pub fn Expression.solve_for(take self, register: Register, take total: Expression) -> Expression? {
  match take self {
    :constant(_) => none
    :register(input) => if input == register { total } else { none }
    :binary(left, operator, right) => match (
      left.reads(register),
      operator,
      right.reads(register),
    ) {
      (true, :add, false) => left.solve_for(register, difference(total, right))
      (true, :subtract, false) => left.solve_for(register, sum(total, right))
      (false, :add, true) => right.solve_for(register, difference(total, left))
      (false, :subtract, true) => right.solve_for(register, difference(left, total))
      else => none
    }
  }
}

fn sum(take left: Expression, take right: Expression) -> Expression {
  if left == :constant(0) { right } else { :binary(left, :add, right) }
}

fn difference(take left: Expression, take right: Expression) -> Expression {
  if right == :constant(0) { left } else { :binary(left, :subtract, right) }
}

// A set of allowed values, as inclusive ranges.
pub data Values { ranges: List<(i128, i128)> }

pub fn Values.between(low: i128, high: i128) -> Values { Values { ranges: [(low, high)] } }

pub fn Values.drop_above(edit self, most: i128) {
  @ranges.retain(((low, _)) => low <= most)
  for edit range in @ranges { range.1 = min(range.1, most) }
}

pub spec fn Values.include(self, value: Int) -> Bool {
  any range in @ranges { range.0 <= value <= range.1 }
}

pub fn Values.has(self, value: i128) -> Bool {
  claim result == @include(Int(value))

  @ranges.any(((low, high)) => low <= value <= high)
}

// Every comparison has this form. For example, `a < b` says that a - b is negative.
pub data Condition { subject: Expression, allowed: Values }

pub fn Condition.equal(take left: Expression, take right: Expression) -> Condition {
  Condition { subject: :binary(left, :subtract, right), allowed: Values.between(0, 0) }
}

pub fn Condition.at_least(take left: Expression, take right: Expression) -> Condition {
  Condition {
    subject: :binary(left, :subtract, right),
    allowed: Values.between(0, i128.max_value()),
  }
}

// Returns what a register has to be, if this is an equation that can be solved for it.
pub fn Condition.solve_for(self, register: Register) -> Expression? {
  if @allowed != Values.between(0, 0) { return none }
  @subject.solve_for(register, :constant(0))
}

pub spec fn is_true(condition: Condition, registers: [i128]) -> Bool {
  condition.allowed.include(exact_value(condition.subject, registers))
}

pub fn Condition.holds(self, registers: [i128]) -> Bool {
  claim if succeeds { result == is_true(self, registers) }

  @allowed.has(@subject.value(registers))
}
