import ./helpers { muddled_cross }

test "each dial takes just the range that its refusal gives, and changes nothing else" {
  before = Study(muddled_cross().recording.value)
  for dial in Dial.all {
    for outside in [dial.least - 0.001, dial.most + 0.001] {
      expect dial.set_in(before, to_float(outside)) is none
    }

    for end in [dial.least, dial.most] {
      after = dial.set_in(before, to_float(end)) else panic("it's in range")
      expect Dial.all.map(it => it.value_in(after))
        == Dial.all.map(it => if it == dial { end } else { it.value_in(before) })
      expect dial.set_in(after, to_float(dial.value_in(before))) == before
    }
  }
}
