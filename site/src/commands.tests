fn order(event: KeyEvent) -> Order? {
  var keyboard = shortcuts.Listener()
  order_for(edit keyboard, event)
}

// Every letter of a US keyboard, with every mix of Shift, Ctrl, Alt and ⌘.
fn us_presses() -> List<KeyEvent> {
  var presses = List<KeyEvent>()
  for letter in "abcdefghijklmnopqrstuvwxyz".chars {
    for held in 0..16 {
      (shift, ctrl, alt, meta) = (held % 2 == 1, held / 2 % 2 == 1, held / 4 % 2 == 1, held >= 8)
      key = "{if shift { letter.upper_ascii() } else { letter }}"
      presses.push(KeyEvent { key, code: "Key{letter.upper_ascii()}", shift, ctrl, alt, meta })
    }
  }

  presses
}

test "five presses of a letter give an order" {
  expect us_presses().filter_map(press => order(press))
    == [:bask(:stroll), :bask(:run), :mute, :pause, :tickle]
}

// In B's place, an Arabic keyboard types two letters, and a Thai one a vowel that's written above.
test "a letter of any other alphabet counts as the US letter in its place" {
  key = each("з", "З", "ь", "π", "פ", "ح", "لا", "պ", "პ", "ज", "ย", "\u{e34}", "ㅔ", "せ")
  for press in us_presses() { expect order(KeyEvent { ..press, key }) == order(press) }

  for code in ["BracketLeft", "Digit4", ""] { expect order(KeyEvent { key, code }) is none }
}

test "a Latin letter counts as itself, wherever it is" {
  code = each("KeyB", "KeyM", "KeyP", "KeyR", "Semicolon")
  for press in us_presses() { expect order(KeyEvent { ..press, code }) == order(press) }
}

test "other Latin letters, signs and named keys give no order, wherever they are" {
  key = each("é", "ç", "ı", "ß", "ə", "ạ", "µ", ",", "№", "؛", "٤", "Dead", "")
  for press in us_presses() { expect order(KeyEvent { ..press, key }) is none }
}
