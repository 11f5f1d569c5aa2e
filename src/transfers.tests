fn damage_sample(transfer: Transfer) -> Text { transfer.apply("a\rb\nc\r\nd\n\r").utf8_lossy() }

test damage_sample {
  :lf_to_crlf       => "a\rb\r\nc\r\nd\r\n\r"
  :every_lf_to_crlf => "a\rb\r\nc\r\r\nd\r\n\r"
  :cr_to_crlf       => "a\r\nb\nc\r\nd\n\r\n"
  :every_cr_to_crlf => "a\r\nb\nc\r\n\nd\n\r\n"
  :any_to_crlf      => "a\r\nb\r\nc\r\nd\r\n\r\n"
  :crlf_to_lf       => "a\rb\nc\nd\n\r"
  :cr_to_lf         => "a\nb\nc\n\nd\n\n"
  :any_to_lf        => "a\nb\nc\nd\n\n"
  :crlf_to_cr       => "a\rb\nc\rd\n\r"
  :lf_to_cr         => "a\rb\rc\r\rd\r\r"
  :any_to_cr        => "a\rb\rc\rd\r\r"
}

test "bytes that aren't line endings come through unchanged" (transfer: Transfer, file: List<u8>) {
  expect transfer.apply(file).filter(byte => byte is not '\r' | '\n')
    == file.filter(byte => byte is not '\r' | '\n')
}

test "a long file is compared with its damaged copy exactly" (
  transfer: Transfer,
  lines: List<(u8, Ending)>,
  slip: (u16, u8)?,
) {
  original = lines.map(((size, ending)) => "x".repeat(size) + ending.text).join("")
  var damaged = transfer.apply(original)
  if slip is some((at, byte)) and not damaged.is_empty() { damaged[at % damaged.size] = byte }
  expect transfer.turns(original, damaged) == (transfer.apply(original) == damaged)
}
