// The keyboard's shortcuts. The keys that are held down to steer are in controls.stet.
import widgets/shortcuts { Command }
import ./game
import ./rules/cat { Pace }
import ./rules/hoops { Hoop }

type Order = bask(Pace) | perform(Hoop)

const commands: List<Command<Order>> = [
  Command { id: Order.bask(:stroll), label: "Stroll to the sun", keys: "b" },
  Command { id: Order.bask(:run), label: "Run to the sun", keys: "shift+b" },
]
  + Hoop.all.map(hoop => Command {
    id: Order.perform(hoop),
    label: hoop.title,
    keys: "{hoop.number()}",
  })

var listener = shortcuts.Listener()

pub fn key_down(event: KeyEvent) {
  order = @listener.press(event, commands) else return
  match order {
    :bask(pace) => game.send_cat_to_sun(pace)
    :perform(hoop) => game.send_cat(hoop.mark(), :stroll)
  }
}
