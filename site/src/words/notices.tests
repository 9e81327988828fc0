import ./alphabet

test "every verdict can be set in type" {
  for word in verdict(each(0..=7)).0.words() { expect alphabet.set(word) is not none }
}
