// A record layout, in the form of a program that reads a file from its first byte to its last.
// A file fits the layout if the program can reach its own end just as it reaches the file's.
import ./alphabets { Alphabet }
import ./expressions { Condition, Expression, Register, Values }

// Every register starts as 0. The instructions alone say which files fit. The fields after
// `register_count` are the parser's notes on what some of them are for, which shortcuts rely on.
pub data Layout {
  instructions: List<Instruction>,
  register_count: Size,
  stated_size: StatedSize?,
  counters: List<Counter>,
  early_tables: List<EarlyTable>,
  late_tables: List<LateTable>,
}

// The size of the whole original is in this register, once this instruction has run.
pub data StatedSize { register: Register, instruction: Int }

// The register that has a loop's rounds left, and the positions of all that's done to it. It's set
// to `count`, checked not to be negative, and has 1 taken from it as each round begins.
pub data Counter {
  register: Register,
  count: Expression,
  set_at: Int,
  check_at: Int,
  decrement_at: Int,
}

// A table that comes before its records. Once the main stream has skipped it, `end` has the number
// of the node after it, and `size` has its size.
pub data EarlyTable { stream: Stream, end: Register, size: Register }

// A table that comes after its records. The instruction at `added_at` adds its size to the offset.
pub data LateTable { stream: Stream, size: Expression, added_at: Int }

// `line` is the line of the layout's text that an instruction came from, and `field` is the name of
// the field there, if any.
pub data Instruction { operation: Operation, line: Int, field: Text }

pub type Operation =
  | number(NumberField)
  | bytes(BytesField)
  | skip(BytesField)         // This leaves the readings of its spots to another stream.
  | guess(cursor: Register)  // This tries every node from the main stream's onward.
  | check(Condition)
  | set(Register, Expression)
  | jump_unless(Condition, target: Int)
  | jump(target: Int)
  | repeat(Repeat)

// Returns the instructions that can come straight after the one at this position.
pub fn Layout.successors(self, at: Int) -> List<Int> {
  match @instructions[at].operation {
    :number(_) | :bytes(_) | :skip(_) | :guess(_) | :check(_) | :set(_, _) => [at + 1]
    :jump_unless(_, target) => [at + 1, target]
    :jump(target) => [target]
    :repeat(head) => [at + 1, head.exit]
  }
}

// Returns the name that an operation gives a value to.
pub fn Operation.assigned(self) -> Register? {
  match self {
    :number(field) => field.into
    :set(register, _) => register
    :bytes(_) | :skip(_) | :guess(_) | :check(_) | :jump_unless(_, _) | :jump(_) | :repeat(_) =>
      none
  }
}

// Whether an operation looks at a name.
pub fn Operation.reads(self, register: Register) -> Bool {
  match self {
    :bytes(field) | :skip(field) => field.extent is :size(size) and size.reads(register)
    :check(condition) | :jump_unless(condition, _) => condition.subject.reads(register)
    :set(_, value) => value.reads(register)
    :repeat(head) => head.rounds_left == register
    :number(_) | :guess(_) | :jump(_) => false
  }
}

// Says how much arithmetic an operation takes. Eight allowed ranges are as slow as an operator.
pub fn Operation.terms(self) -> Int {
  match self {
    :number(field) => field.allowed.ranges.size / 8
    :bytes(field) | :skip(field) => if field.extent is :size(size) { size.size() } else { 0 }
    :check(condition) | :jump_unless(condition, _) =>
      condition.subject.size() + condition.allowed.ranges.size / 8
    :set(_, value) => value.size()
    :guess(_) | :jump(_) | :repeat(_) => 0
  }
}

// Returns the cursor of the table that an operation reads from, if it does.
pub fn Operation.table_cursor(self) -> Register? {
  stream = match self {
    :number(field) => field.stream
    :bytes(field) => field.stream
    else => main_stream
  }

  if stream == main_stream { none } else { stream.cursor }
}

pub fn Layout.table_cursors(self) -> List<Register> {
  Set.of(@instructions.filter_map(instruction => instruction.operation.table_cursor())).keys()
}

pub fn Layout.counter(self, rounds_left: Register) -> read Counter {
  @counters.first_where(it => it.register == rounds_left) else panic("each count has a counter")
}

// Returns the alphabet of the run that this instruction reads.
pub fn Layout.alphabet(self, at: Int) -> read Alphabet {
  :bytes(field) = @instructions[at].operation else panic("only a run has an alphabet")
  field.alphabet
}

// A place from which fields are read. `cursor` has the number of a node in the lattice.
pub data Stream { cursor: Register, bytes_read: Register }

pub const main_stream = Stream { cursor: 0, bytes_read: 1 }
pub const fixed_registers = 2

pub fn Stream.is_main(self) -> Bool { @cursor == main_stream.cursor }

pub type Width = Int where 1 <= it <= 8

pub data NumberField {
  stream: Stream,
  width: Width,
  is_big_endian: Bool,
  allowed: Values,
  into: Register?,
}

pub data BytesField { stream: Stream, extent: Extent, alphabet: Alphabet }

// A field with no size stops just before its terminator, or at the file's end if it has none.
pub type Extent = size(Expression) | until(terminator: u8?)

// The head of a loop, whose body comes next and reads at least one byte. The body ends with the
// instruction at `last`, and then there's a jump back to the head. With no count, the loop may end
// after any round. `depth` counts the blocks around it, and `stream` is one that every round reads
// from.
pub data Repeat { last: Int, exit: Int, rounds_left: Register?, depth: Int, stream: Stream }
