test "a rate or a scale is kept to a part in a thousand, or refused" (millionths: u32) {
  given = F64(millionths) / 1_000_000.0
  match close_thousandths(given) {
    some(kept) => expect (kept.units * 1000 - Int(millionths)).abs() * 1000 <= Int(millionths)
    none => expect millionths % 1000 != 0 and given < 0.5
  }
}
