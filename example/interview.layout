magic "OHT1"
u32le total
size total
u16le turns
table index 4 * turns
repeat turns {
  from index {
    u32le offset
  }
  at offset
  u32le start_ms
  u8 speaker in 1..2
  u16le length
  bytes text length in 10, 13, 32..126
}
