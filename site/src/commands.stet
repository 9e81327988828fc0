// The keyboard's shortcuts. The keys that are held down to steer are in controls.stet.
import unicode
import widgets/shortcuts { Command }
import ./band
import ./game
import ./rules/cat { Pace }
import ./rules/hoops { Hoop }

type Order = bask(Pace) | perform(Hoop) | tickle | pause | mute

const commands = Hoop.all.map(hoop => command_for(hoop)) + other_commands

const other_commands: List<Command<Order>> = [
  Command { id: Order.bask(:stroll), label: "Stroll to the sun", keys: "b" },
  Command { id: Order.bask(:run), label: "Run to the sun", keys: "shift+b" },
  Command { id: Order.tickle, label: "Tickle her", keys: "t" },
  Command { id: Order.pause, label: "Interval", keys: "p" },
  Command { id: Order.mute, label: "Sound", keys: "m" },
]

fn command_for(hoop: Hoop) -> Command<Order> {
  Command { id: Order.perform(hoop), label: hoop.title, keys: "{hoop.number()}" }
}

fn order_for(edit keyboard: shortcuts.Listener, event: KeyEvent) -> Order? {
  keyboard.press(KeyEvent { ..event, key: us_letter(event) else event.key }, commands)
}

// A key that types a letter of another alphabet counts as the letter in its place on a US keyboard.
fn us_letter(event: KeyEvent) -> Text? {
  if not event.key.chars.any(character => is_non_latin_letter(character)) { return none }
  event.code.strip_prefix("Key")?.lower_ascii()
}

// Unicode counts some alphabets' vowels as marks, and a few signs such as µ as common letters.
fn is_non_latin_letter(character: Char) -> Bool {
  is_letter = unicode.is_letter(character) or unicode.mark_category(character) is not none
  is_letter and unicode.script(character) is not (:latin | :common | :inherited)
}

var listener = shortcuts.Listener()

pub fn key_down(event: KeyEvent) {
  if event.repeat { return }
  order = order_for(edit @listener, event) else return
  match order {
    :bask(pace) => game.send_cat_to_sun(pace)
    :mute => band.toggle()
    :pause => if game.phase == :interval { game.resume() } else { game.pause() }
    :perform(hoop) => game.send_cat(hoop.ring_middle(), :stroll)
    :tickle => game.tickle_cat()
  }
}
