import ./endings { Endings }
import ./helpers { layout_of }

const source = "u32le size; bytes text size"

fn lattice_of(damaged: [u8]) -> Lattice { Lattice(damaged, :lf_to_crlf) }

test "a lost reading, or one too many, is noticed" {
  (layout, lattice) = (layout_of(source), lattice_of("\u{4}\0\0\0\r\na\r\n"))
  var outcome = sweep.sweep(layout, lattice)
  expect allows(outcome, layout, lattice)

  :fits(found) = edit outcome else panic("the file fits")
  found.possible[1] = each(Endings.of([:crlf]), Endings.of([:cr, :crlf, :lf]))
  expect not allows(outcome, layout, lattice)
}

test "a wrong misfit is noticed even in a long file, unless that takes too long" {
  damaged = concat([u32(100_001).le_bytes(), "a".repeat(100_000), "\r\n"])
  (layout, lattice) = (layout_of(source), lattice_of(damaged))
  expect not allows(:misfit, layout, lattice)
  expect allows(:misfit, layout_of("u32le size; bytes text size + 5"), lattice)
  expect allows(:misfit, layout_of(`repeat {; u8 any; }`), lattice, effort: 100)
}

test "a wrong fit is noticed" {
  lattice = lattice_of("\u{1}\0\0\0\r\n")
  outcome = sweep.sweep(layout_of(source), lattice)
  expect not allows(outcome, layout_of("u8 only"), lattice)
}
