// Shows that a layout's arithmetic always fits in a register. An overflow on any reading stops the
// run, so only then is it safe to skip readings that the plain search would have tried.
import ./expressions { Expression }
import ./layouts { Layout }

// `most` is at least any offset, any node's number, and how often a reading runs one instruction.
pub fn cannot_overflow(layout: Layout, most: i128) -> Bool {
  var bounds = List.filled(layout.register_count, i128(0))
  for _ in 0..=layout.register_count {
    wider = widen(layout, bounds, most) else return false
    if wider == bounds { return true }
    bounds = wider
  }

  false
}

// Bounds the magnitude of each register, given bounds on those that the instructions read.
fn widen(layout: Layout, bounds: [i128], most: i128) -> List<i128>? {
  var assigned = List.filled(bounds.size, most), added = List.filled(bounds.size, i128(0))
  for instruction in layout.instructions {
    match instruction.operation {
      :number(field) => if field.into is some(register) {
        assigned[register] = max(assigned[register], i128(1) << (8 * field.width))
      }
      :bytes(field) | :skip(field) => if field.extent is :size(size) {
        _ = try magnitude(size, bounds)
      }
      :check(condition) | :jump_unless(condition, _) => _ = try magnitude(condition.subject, bounds)
      :set(register, value) => {
        whole = try magnitude(value, bounds)
        if value.change_to(register) is some(change) {
          in_all = try (try magnitude(change, bounds)).checked_mul(most)
          added[register] = try added[register].checked_add(in_all)
        } else {
          assigned[register] = max(assigned[register], whole)
        }
      }
      :guess(_) | :jump(_) | :repeat(_) => {}
    }
  }

  for register, edit bound in assigned { bound = try bound.checked_add(added[register]) }
  assigned
}

fn magnitude(expression: Expression, bounds: [i128]) -> i128? {
  match expression {
    :constant(number) => number.abs()
    :register(register) => bounds[register]
    :binary(left, operator, right) => {
      (a, b) = (try magnitude(left, bounds), try magnitude(right, bounds))
      match operator {
        :add | :subtract => a.checked_add(b)
        :multiply => a.checked_mul(b)
        :divide => a
        :remainder => b
      }
    }
  }
}
