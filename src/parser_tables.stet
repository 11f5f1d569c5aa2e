// Index tables, which describe records that are stored somewhere else in the file.
//
// To remember a whole table would make the number of states exponential. So a table has a stream of
// its own, which is read in step with the records. The end of the table that faces the records is
// guessed, and the guess is checked once both streams have got there.
part of parser

// `seam` has that guess, and `has_seam` says whether it has been made yet.
data Table { stream: Stream, seam: Register, has_seam: Register, line: Int, state: TableState }

// What the lines so far have said about a table.
type TableState = unplaced | placed_first(size: Register, is_read: Bool) | placed_last

fn Parser.table_named(edit self, name: Str) -> Table {
  if not @tables.has(name) {
    stream = Stream { cursor: @new_register(), bytes_read: @new_register() }
    table = Table {
      stream,
      seam: @new_register(),
      has_seam: @new_register(),
      line: @line,
      state: :unplaced,
    }

    @tables[name] = table
  }

  @tables[name]
}

fn Parser.place_table(edit self, edit input: Scanner) {
  if not @blocks.is_empty() { fail input.error("a table can't be inside a block") }
  name = syntax.name(edit input)
  is_read = @tables.has(name)
  table = @table_named(name)
  if table.state is not :unplaced { fail input.error("there's already a table named {name}") }

  (size, stated) = (@new_register(), @expression(edit input))
  @emit(:set(size, stated))
  if is_read { @join_table(table, size, stated) } else { @skip_table(table, size) }
  @tables[name].state = if is_read { :placed_last } else { :placed_first(size, false) }
}

// Passes over a table that will be read later.
fn Parser.skip_table(edit self, table: Table, size: Register) {
  @emit(:set(table.stream.cursor, :register(main_stream.cursor)))
  @emit(:skip(BytesField {
    stream: main_stream,
    extent: :size(:register(size)),
    alphabet: Alphabet.of(_ => true),
  }))

  @emit(:set(table.seam, :register(main_stream.cursor)))
  @early_tables.push(EarlyTable { stream: table.stream, end: table.seam, size })
}

// Passes over a table that has been read, or else is empty.
fn Parser.join_table(edit self, table: Table, size: Register, take stated: Expression) {
  @locate_once(table, :set(table.stream.cursor, :register(main_stream.cursor)))
  @check_equal(:register(table.seam), :register(main_stream.cursor))
  @check_equal(:register(table.stream.bytes_read), :register(size))
  @emit(:set(main_stream.cursor, :register(table.stream.cursor)))
  added_at = @emit_noted(:set(main_stream.bytes_read, :binary(here(), :add, :register(size))))
  @late_tables.push(LateTable { stream: table.stream, size: stated, added_at })
}

// Has `locate` say where the table starts, unless that's already known.
fn Parser.locate_once(edit self, table: Table, take locate: Operation) {
  steps: List<Operation> = [
    locate,
    :set(table.seam, :register(table.stream.cursor)),
    :set(table.has_seam, :constant(1)),
  ]
  is_unknown = Condition.equal(:register(table.has_seam), :constant(0))
  @emit(:jump_unless(is_unknown, @instructions.size + 1 + steps.size))
  for step in take steps { @emit(step) }
}

fn Parser.open_table(edit self, edit input: Scanner) {
  name = syntax.name(edit input)
  table = @table_named(name)
  match table.state {
    :unplaced => @locate_once(table, :guess(table.stream.cursor))
    :placed_first(size, _) => @tables[name].state = :placed_first(size, true)
    :placed_last => fail input.error("a table can't be read both before and after its place")
  }

  @open_block(edit input, :from_table(@stream))
  @stream = table.stream
}

// Checks, at the end of the layout, that each table has been read to its end.
fn Parser.finish_tables(edit self) {
  for name, table in copy @tables {
    @line = table.line
    match table.state {
      :unplaced => fail BadLayout { line: @line, message: "there's no table named {name}" }
      :placed_first(_, false) => fail BadLayout {
        line: @line,
        message: "nothing is read from {name}",
      }
      :placed_first(size, true) => {
        @check_equal(:register(table.stream.cursor), :register(table.seam))
        @check_equal(:register(table.stream.bytes_read), :register(size))
      }
      :placed_last => {}
    }
  }
}
