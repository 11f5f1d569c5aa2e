// Turns a layout's text into its program, a line at a time. README.md describes the language.
//
// The sweep's shortcuts have to know what some instructions are for. So note that in the Layout, as
// is done for counters and tables, and don't have them look at an instruction's neighbors. They do
// rely on the shape of a block, which parser.tests checks:
// - Its instructions lie together, after its head. A loop's end with the only kind of backward
//   jump.
// - Any other `jump` leads to the next instruction. Each `from` block begins with one.
part parser_tables

import scan { Scanner }
import ./alphabets { Alphabet }
import ./expressions { Condition, Expression, Register, Values }
import ./layouts {
  BytesField, Counter, EarlyTable, Extent, Instruction, LateTable, Layout, NumberField, Operation,
  Repeat, StatedSize, Stream, Width, main_stream,
}
import ./syntax { Names }

pub data BadLayout { line: Int, message: Text }

table NumberType | width: Width | is_big_endian: Bool {
  u8             | 1            | false
  u16le          | 2            | false
  u16be          | 2            | true
  u24le          | 3            | false
  u24be          | 3            | true
  u32le          | 4            | false
  u32be          | 4            | true
  u64le          | 8            | false
  u64be          | 8            | true
}

// A block whose closing brace is still to come. `head` is the position of the instruction that can
// jump past it, and `name_count` is how many names were in scope before it. It always takes a byte
// from the stream `reads_from`, if it has one.
data Block { kind: BlockKind, line: Int, head: Int, name_count: Int, reads_from: Stream? = none }

type BlockKind =
  | conditional(Condition)
  | repeat_counted(rounds_left: Register)
  | repeat_until(end: Register)
  | repeat_freely
  | from_table(outer: Stream)

type Parser {
  instructions: List<Instruction> = [],
  register_count: Size = layouts.fixed_registers,
  names: Names,
  stream: Stream = main_stream,
  blocks: List<Block> = [],
  tables: Map<Text, Table> = Map(),
  stated_size: StatedSize? = none,
  counters: List<Counter> = [],
  early_tables: List<EarlyTable> = [],
  late_tables: List<LateTable> = [],
  line: Int = 0,
}

pub fn parse(text: Str) -> Layout fails BadLayout {
  var parser = Parser { names: Map.of_pairs([("here", main_stream.bytes_read)]) }
  with_lfs = text.replace("\r\n", "\n").replace("\r", "\n")
  for line in with_lfs.trim_prefix("\u{feff}").lines() {
    parser.read_line(line) catch e { fail BadLayout { line: parser.line, message: e.message } }
  }

  if parser.blocks.last() is some(block) {
    fail BadLayout { line: block.line, message: "this block is never closed" }
  }

  parser.finish_tables()
  parser.finish_size()
  Layout {
    instructions: parser.instructions,
    register_count: parser.register_count,
    stated_size: parser.stated_size,
    counters: parser.counters,
    early_tables: parser.early_tables,
    late_tables: parser.late_tables,
  }
}

fn Parser.read_line(edit self, line: Str) {
  @line += 1
  var input = syntax.scanner(line)
  if input.skip_to_token() is none { return }

  if input.eat("}") { @close_block(input) } else { @statement(edit input) }
  if input.skip_to_token() is not none { fail input.error("expected the end of the line") }
}

fn Parser.statement(edit self, edit input: Scanner) {
  keyword = syntax.name(edit input)
  if NumberType.from_name(keyword) is some(kind) { return @number_field(edit input, kind) }

  match keyword {
    "magic" => @magic(edit input)
    "bytes" => @bytes_field(edit input)
    "at" => @check_equal(here(), @expression(edit input))
    "size" => @state_size(edit input)
    "check" => @emit(:check(syntax.condition(edit input, @names)))
    "let" => @declaration(edit input)
    "set" => @assignment(edit input)
    "if" => @open_block(edit input, :conditional(syntax.condition(edit input, @names)))
    "repeat" => @open_repeat(edit input)
    "table" => @place_table(edit input)
    "from" => @open_table(edit input)
    else => fail input.error("a line can't begin with {keyword}")
  }
}

fn Parser.number_field(edit self, edit input: Scanner, kind: NumberType) {
  name = syntax.name(edit input)
  into = @define(input, name)
  allowed = allowed_values(edit input, kind.width)
  field = NumberField {
    stream: @stream,
    width: kind.width,
    is_big_endian: kind.is_big_endian,
    allowed,
    into,
  }

  @emit(:number(field), name)
}

fn Parser.magic(edit self, edit input: Scanner) {
  var bytes = List<u8>()
  while input.skip_to_token() is not none or bytes.is_empty() {
    if input.eat("\"") {
      bytes.extend(input.eat_until('"'))
      input.expect_token("\"")
    } else {
      bytes.push(u8(syntax.number_up_to(edit input, 255)))
    }
  }

  @fixed_bytes(bytes, "magic")
}

// Fixed bytes are numbers that have one allowed value.
fn Parser.fixed_bytes(edit self, bytes: [u8], name: Str) {
  for chunk in bytes.chunks(8) {
    var value: i128 = 0
    for byte in chunk { value = value * 256 + byte }
    allowed = Values.between(value, value)
    field = NumberField {
      stream: @stream,
      width: chunk.size,
      is_big_endian: true,
      allowed,
      into: none,
    }

    @emit(:number(field), name)
  }
}

fn Parser.bytes_field(edit self, edit input: Scanner) {
  name = syntax.name(edit input)
  extent = @extent(edit input)
  terminator = if extent is :until(byte) { byte } else { none }
  allowed = allowed_values(edit input, width: 1)
  alphabet = Alphabet.of(byte => allowed.has(byte) and terminator != byte)
  @emit(:bytes(BytesField { stream: @stream, extent, alphabet }), name)
  if terminator is some(byte) { @fixed_bytes([byte], name) }
}

fn Parser.extent(self, edit input: Scanner) -> Extent {
  if not syntax.eat_keyword(edit input, "until") { return :size(@expression(edit input)) }
  if syntax.eat_keyword(edit input, "eof") { return :until(none) }
  :until(u8(syntax.number_up_to(edit input, 255)))
}

// Reads a field's `in` clause. Without one, all that fits in the field is allowed.
fn allowed_values(edit input: Scanner, width: Width) -> Values {
  largest = (i128(1) << (8 * width)) - 1
  if syntax.eat_keyword(edit input, "in") { return syntax.values(edit input, largest) }
  Values.between(0, largest)
}

fn Parser.state_size(edit self, edit input: Scanner) {
  if not @blocks.is_empty() or @stated_size is not none {
    fail input.error("the size can only be stated once, and outside any block")
  }

  register = @new_register()
  @stated_size = StatedSize { register, instruction: @instructions.size }
  @emit(:set(register, @expression(edit input)))
}

fn Parser.finish_size(edit self) {
  stated = @stated_size else return
  @line = @instructions[stated.instruction].line
  @check_equal(here(), :register(stated.register))
}

fn Parser.declaration(edit self, edit input: Scanner) {
  name = syntax.name(edit input)
  input.expect_token("=")
  value = @expression(edit input)
  @emit(:set(@define(input, name), value))
}

fn Parser.assignment(edit self, edit input: Scanner) {
  register = syntax.known_name(edit input, @names)
  if register == main_stream.bytes_read { fail input.error("here can't be set") }
  input.expect_token("=")
  @emit(:set(register, @expression(edit input)))
}

fn Parser.open_block(edit self, edit input: Scanner, take kind: BlockKind) {
  input.expect_token("\{")
  @blocks.push(Block { kind, line: @line, head: @instructions.size, name_count: @names.size })
  @emit(:jump(@instructions.size + 1))  // This holds the head's place until the end is known.
}

fn Parser.open_repeat(edit self, edit input: Scanner) {
  if input.skip_to_token() == '{' { return @open_block(edit input, :repeat_freely) }

  is_until = syntax.eat_keyword(edit input, "until")
  register = @new_register()
  value = @expression(edit input)
  set_at = @emit_noted(:set(register, value))
  if is_until { return @open_block(edit input, :repeat_until(register)) }

  check_at = @emit_noted(:check(Condition.at_least(:register(register), :constant(0))))
  @open_block(edit input, :repeat_counted(register))
  decrement_at = @emit_noted(:set(register, :binary(:register(register), :subtract, :constant(1))))
  @counters.push(Counter { register, count: value, set_at, check_at, decrement_at })
}

fn Parser.close_block(edit self, input: Scanner) {
  block = @blocks.pop() else fail input.error("there's no block to close")
  match block.kind {
    :conditional(condition) =>
      @instructions[block.head].operation = :jump_unless(condition, @instructions.size)
    :repeat_counted(rounds_left) => @close_repeat(input, block, rounds_left)
    :repeat_freely => @close_repeat(input, block, none)
    :repeat_until(end) => {
      @emit(:check(Condition.at_least(:register(end), here())))
      @close_repeat(input, block, none)
      @check_equal(:register(end), here())
    }
    :from_table(outer) => {
      @stream = outer
      if block.reads_from is some(stream) { @note_byte_read(stream) }
      return  // The block always runs once, so its names can stay in scope.
    }
  }

  for name in @names.keys()[block.name_count..] { @names.swap_remove(name) }
}

fn Parser.close_repeat(edit self, input: Scanner, block: Block, rounds_left: Register?) {
  stream = block.reads_from else fail input.error("a repeat needs a field that always takes a byte")

  last = @instructions.size - 1
  @emit(:jump(block.head))
  head = Repeat { last, exit: @instructions.size, rounds_left, depth: @blocks.size, stream }
  @instructions[block.head].operation = :repeat(head)
}

fn always_reads_a_byte(operation: Operation) -> Bool {
  match operation {
    :number(_) => true
    :bytes(field) => field.extent is :size(:constant(size)) and size > 0
    else => false
  }
}

fn here() -> Expression { :register(main_stream.bytes_read) }

fn Parser.expression(self, edit input: Scanner) -> Expression {
  syntax.expression(edit input, @names)
}

fn Parser.define(edit self, input: Scanner, name: Str) -> Register {
  if @names.has(name) { fail input.error("the name {name} is already in use") }
  register = @new_register()
  @names[name] = register
  register
}

fn Parser.new_register(edit self) -> Register {
  @register_count += 1
  @register_count - 1
}

fn Parser.emit(edit self, take operation: Operation, field: Str = "") {
  if always_reads_a_byte(operation) { @note_byte_read(@stream) }
  @instructions.push(Instruction { operation, line: @line, field })
}

// The same, but returns the instruction's position.
fn Parser.emit_noted(edit self, take operation: Operation) -> Int {
  @emit(operation)
  @instructions.size - 1
}

fn Parser.note_byte_read(edit self, stream: Stream) {
  if edit @blocks.last() is some(block) { block.reads_from = stream }
}

fn Parser.check_equal(edit self, take left: Expression, take right: Expression) {
  @emit(:check(Condition.equal(left, right)))
}
