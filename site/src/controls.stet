// Turns the pointer and the held keys into orders for the cat.
import ./game { Phase }
import ./picture/aim
import ./picture/lens { Pixel }
import ./picture/star
import ./rules/cat { Pace }
import ./rules/room { Spot }

// A second press this soon after the first, and this close to it, is a call to run.
const double_press_ms = 350.0
const double_press_pixels = 40.0

// The keys go by their places, so that WASD is the same shape on every keyboard.
table direction_of(code: Str) -> Spot? {
  "ArrowLeft" or "KeyA"  => Spot { x: -1.0, z: 0.0 }
  "ArrowRight" or "KeyD" => Spot { x: 1.0, z: 0.0 }
  "ArrowUp" or "KeyW"    => Spot { x: 0.0, z: -1.0 }
  "ArrowDown" or "KeyS"  => Spot { x: 0.0, z: 1.0 }
  else                   => none
}

// A pointer that has tickled her leads her nowhere until it leaves her.
data Lead { pointer: Int, pace: Pace, is_tickling: Bool = false }

// A run of quick presses belongs to the phase in which it began.
data Press { event: PointerEvent, phase: Phase, is_tickle: Bool }

var lead: Lead? = none
var last_press: Press? = none
var held_keys = Map<Text, Spot>()

pub fn press(event: PointerEvent) {
  if event.button != 0 { return }
  earlier = press_repeated_by(event)

  // The rest of a double click that took down a poster isn't meant for the floor behind it.
  if earlier is some(first) and first.phase != game.phase { return }
  if game.is_cat_ticklish and aim.is_on_cat(pixel_of(event), game.show.cat) {
    @lead = Lead { pointer: event.id, pace: pace_for(event.shift), is_tickling: true }
    return game.tickle_cat()
  }

  is_doubled = earlier is some(first) and not first.is_tickle
  @lead = Lead { pointer: event.id, pace: pace_for(event.shift or is_doubled) }
  drag(event)
}

// This hears a press anywhere on the page, after `press` has heard one on the picture.
pub fn note_press(event: PointerEvent) {
  if event.button != 0 { return }
  phase = press_repeated_by(event)?.phase else game.phase
  @last_press = Press { event, phase, is_tickle: @lead?.is_tickling else false }
}

fn press_repeated_by(event: PointerEvent) -> Press? {
  last = try @last_press
  gap = (event.client_x - last.event.client_x).hypot(event.client_y - last.event.client_y)
  is_quick = event.time_stamp - last.event.time_stamp < double_press_ms
  if is_quick and gap < double_press_pixels { last } else { none }
}

pub fn drag(event: PointerEvent) {
  held = @lead else return
  if held.pointer != event.id { return }
  pixel = pixel_of(event)
  if held.is_tickling and star.covers(game.show.cat, pixel) { return }
  @lead = Lead { ..held, is_tickling: false }
  game.send_cat(aim.spot_for(pixel), held.pace)
}

fn pixel_of(event: PointerEvent) -> Pixel {
  Pixel { x: event.x * lens.width / event.width, y: event.y * lens.height / event.height }
}

pub fn lift(event: PointerEvent) {
  if @lead?.pointer == event.id { @lead = none }
}

pub fn key_down(event: KeyEvent) {
  // The browser keeps its own shortcuts, and a Mac doesn't report a key that's let go under ⌘.
  if event.ctrl or event.alt or event.meta { return let_go() }
  if direction_of(event.code) is some(direction) {
    event.prevent_default()
    @held_keys[event.code] = direction
  }

  steer(event)
}

pub fn key_up(event: KeyEvent) {
  _ = @held_keys.swap_remove(event.code)
  steer(event)
}

fn steer(event: KeyEvent) {
  var way = Spot { x: 0.0, z: 0.0 }
  for _, direction in @held_keys { way = way.plus(direction) }

  if way.length() > 0.0 { game.steer(way, pace_for(event.shift)) } else { game.stop_steering() }
}

pub fn pace_for(is_hurried: Bool) -> Pace {
  if is_hurried { :run } else { :stroll }
}

fn let_go() {
  @lead = none
  @held_keys.clear()
  game.stop_steering()
}

// A key that's let go in another window is never reported. Leaving this one calls an interval.
task let_go_between_phases {
  restart on game.phase

  let_go()
}
