// Recognizes a loop over ordinary records, so that the sweep can go round it without taking each
// step.
//
// A lap starts at a record's first number. It's a row of numbers, a run, and then the steps that
// lead back to the row. Those may only count the round, pass the loop's head and check an index
// entry.
import ./alphabets { Alphabet }
import ./expressions { Condition, Expression }
import ./graphs { Totals, no_totals }
import ./layouts { Stream, main_stream }
import ./plans { Round, Step }
import ./rows { Row }

pub data Lap {
  row: Row,
  size: Expression,
  alphabet: Alphabet,
  run_instruction: Int,
  round: Round,
  counts: Totals,  // What a lap adds to each count.
  entry: IndexEntry?,
  needs_guess: Condition?,  // While this holds, the index hasn't been found yet.
}

// The fields of a table that say where the next record is.
pub data IndexEntry { stream: Stream, row: Row, offset: Expression }

pub fn Lap.starting_at(steps: [Step], start: Int) -> Lap? {
  :number(first, row, after_row) = steps[start].action else return none
  :run(run) = steps[after_row].action else return none
  :size(size) = run.field.extent else return none
  if first.stream != main_stream or run.field.stream != main_stream or run.is_skipped {
    return none
  }

  var head: Round? = none, counts = copy no_totals, entry: IndexEntry? = none
  var needs_guess: Condition? = none
  var at = steps[after_row].next
  while at != start {
    step = steps[at]
    at = step.next
    match step.action {
      :meet | :pass => {}
      :repeat(round) if head is none => head = copy round
      :count(lane, change) => counts[lane] += change
      :number(field, entry_row, after) if field.stream != main_stream and entry is none => {
        :pin(graphs.offset_lane, offset) = steps[after].action else return none
        entry = IndexEntry { stream: field.stream, row: entry_row, offset }
        at = steps[after].next
      }
      :branch(condition, otherwise)
          if needs_guess is none and steps[at].action is :guess(_, _, _) => {
        needs_guess = copy condition
        at = otherwise
      }
      else => return none
    }
  }

  lap = Lap {
    row,
    size,
    alphabet: run.field.alphabet,
    run_instruction: steps[after_row].instruction,
    round: try head,
    counts,
    entry,
    needs_guess,
  }

  if lap.can_be_hurried() { lap } else { none }
}

// The offset is only brought up to date after the last lap, so a lap can't use it. It also has to
// be clear when the loop can't end.
fn Lap.can_be_hurried(self) -> Bool {
  not @size.reads(main_stream.bytes_read)
    and @round.rounds_left is none
    and (@round.lane is not none or @round.limit is not none or @round.ends_file)
}
