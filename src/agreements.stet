// What it means for a repair to agree with an archivist's decisions, and how they narrow the
// layout and each spot's readings.
import ./alphabets { Alphabet }
import ./decisions { Decision }
import ./endings { Ending, Endings }
import ./layouts { Instruction, Layout }
import ./meanings { Reading, State, can_follow }
import ./repairs { Fit, Repair }

pub spec fn agrees(repair: Repair, layout: Layout, made: [Decision]) -> Bool {
  spots_agree(repair.fit, made) and fields_agree(layout, repair.bytes, made)
}

// Whether each spot that's named has the decided reading picked, and has no other.
pub spec fn spots_agree(fit: Fit, made: [Decision]) -> Bool {
  every decision in made {
    if decision.subject is :spot(offset) {
      spot = spot_number(fit, offset)
      fit.spots.include(offset)
        and fit.findings.picks.get(spot) == decision.ending
        and every other: Ending {
          fit.findings.allows(spot, other) == (other == decision.ending)
        }
    }
  }
}

spec fn spot_number(fit: Fit, offset: Int) -> Int {
  range_list(0, offset).count(earlier => fit.spots.include(earlier))
}

pub fn confirms_spots(fit: Fit, made: [Decision]) -> Bool {
  claim if result { spots_agree(fit, made) }

  made.all(decision => {
    :spot(offset) = decision.subject else return true
    spot = fit.spots.rank(offset)
    readings = fit.findings.possible[spot]
    fit.spots.has(offset)
      and fit.findings.picks[spot] == decision.ending
      and readings.has(decision.ending)
      and not readings.has_several()
  })
}

// Whether each spot is left just those of its readings that no decision on it goes against.
pub spec fn leaves(left: [Endings], fit: Fit, made: [Decision]) -> Bool {
  left.size == fit.findings.possible.size and every spot in 0..left.size {
    every reading: Ending {
      left[spot].has(reading)
        == (fit.findings.allows(spot, reading) and every decision in made {
          if decision.subject is :spot(offset) and spot_number(fit, offset) == spot {
            decision.ending == reading
          }
        })
    }
  }
}

pub fn readings_left(fit: Fit, made: [Decision]) -> List<Endings> {
  claim leaves(result, fit, made)

  var left = copy fit.findings.possible
  for decision in made {
    if decision.subject is :spot(offset) { left[fit.spots.rank(offset)].keep_only(decision.ending) }
  }

  left
}

// Whether the layout can read a file so that each `bytes` field has only the endings that are
// decided for its name.
pub spec fn fields_agree(layout: Layout, file: [u8], made: [Decision]) -> Bool {
  any reading: Reading {
    states = reading.states
    meanings.is_whole(layout, file, states)
      and every i in 1..states.size { step_agrees(layout, file, states[i - 1], states[i], made) }
  }
}

spec fn step_agrees(
  layout: Layout,
  file: [u8],
  before: State,
  after: State,
  made: [Decision],
) -> Bool {
  opaque

  instruction = layout.instructions.get(before.at) else return false
  :bytes(field) = instruction.operation else return true
  bytes = meanings.bytes_passed(field.stream, file, before, after) else return false
  bytes_agree(bytes, instruction.field, made)
}

spec fn bytes_agree(bytes: [u8], name: Str, made: [Decision]) -> Bool {
  every decision in made {
    if decision.subject is :field(named) and named == name {
      endings.has_only(bytes, decision.ending)
    }
  }
}

// Whether a layout is the same as another, but that its `bytes` fields allow just what agrees.
pub spec fn narrows(narrow: Layout, layout: Layout, made: [Decision]) -> Bool {
  narrow.instructions.size == layout.instructions.size and every at in 0..layout.instructions.size {
    narrows_one(narrow.instructions[at], layout.instructions[at], made)
  }
}

spec fn narrows_one(narrow: Instruction, instruction: Instruction, made: [Decision]) -> Bool {
  :bytes(field) = instruction.operation else return narrow.operation == instruction.operation
  :bytes(kept) = narrow.operation else return false
  kept.stream == field.stream and kept.extent == field.extent and every bytes: List<u8> {
    kept.alphabet.spells(bytes)
      == (field.alphabet.spells(bytes) and bytes_agree(bytes, instruction.field, made))
  }
}

pub fn narrowed(layout: Layout, made: [Decision]) -> Layout {
  claim narrows(result, layout, made)

  Layout { ..layout, instructions: layout.instructions.map(it => narrowed_one(it, made)) }
}

fn narrowed_one(instruction: Instruction, made: [Decision]) -> Instruction {
  claim narrows_one(result, instruction, made)

  var narrow = copy instruction
  if edit narrow.operation is :bytes(field) {
    field.alphabet = narrowed_alphabet(field.alphabet, instruction.field, made)
  }

  narrow
}

fn narrowed_alphabet(alphabet: Alphabet, name: Str, made: [Decision]) -> Alphabet {
  claim every bytes: List<u8> {
    result.spells(bytes) == (alphabet.spells(bytes) and bytes_agree(bytes, name, made))
  }

  var kept = copy alphabet
  for decision in made {
    if decision.subject is :field(named) and named == name {
      kept = kept.with_only(decision.ending)
    }
  }

  kept
}

// A file that fits a narrowed layout fits the layout itself, and agrees. So does no other file.
pub proof fn narrowing_agrees(narrow: Layout, layout: Layout, file: List<u8>, made: [Decision]) {
  require narrows(narrow, layout, made)
  claim meanings.fits(narrow, file) == fields_agree(layout, file, made)
  claim if meanings.fits(narrow, file) { meanings.fits(layout, file) }

  prove every before: State {
    every after: State {
      can_follow(narrow, file, before, after)
        == (can_follow(layout, file, before, after)
          and step_agrees(layout, file, before, after, made))
    }
  } by {
    narrows_step(narrow, layout, file, before, after, made)
  }
}

proof fn narrows_step(
  narrow: Layout,
  layout: Layout,
  file: List<u8>,
  before: State,
  after: State,
  made: [Decision],
) {
  require narrows(narrow, layout, made)
  claim can_follow(narrow, file, before, after)
    == (can_follow(layout, file, before, after) and step_agrees(layout, file, before, after, made))
}
