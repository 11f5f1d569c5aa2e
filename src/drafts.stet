// A save first writes a draft, which is a hidden file in the same folder. If a file has that name
// and no other save is using it, the library takes it for one that a killed run left, and removes
// it.
//
// The library doesn't say what the name will be, so test/spared_inputs.py compares these names
// with those that a real save uses.
import fnv
import system

const longest_stem = 222

// A save tries these names from number 1 up, for as long as other saves are using them.
pub fn name_of(saved: Str, number: Int) -> Text {
  name = system.raw_name_bytes(saved)
  var end = min(name.size, longest_stem)
  while end > longest_stem - 3 and name.get(end) is some(0x80..=0xbf) { end -= 1 }

  hash = fnv.hash_64(name.lower_ascii())
  suffix: Text = if number == 1 { "" } else { "-{number}" }
  ".{system.decode_file_name(name[..end])}.{hash.hex(16)}{suffix}.saving~"
}

expect name_of("r", 1) == ".r.af63ef4c86020cd5.saving~"
expect name_of("R", 2) == ".R.af63ef4c86020cd5-2.saving~"
