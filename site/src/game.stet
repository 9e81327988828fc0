// The show that's on, and the clock that drives it.
import ./rules/cat { Pace }
import ./rules/room { Spot }
import ./rules/season { Day }
import ./rules/show { Show }
import ./rules/sun
import ./rules/understudy { Understudy }
import ./scrapbook
import ./words/billing { Bill }

const tick_ms = 1000.0 * sun.tick_seconds

// After a longer gap between frames, the day slows down rather than jumping ahead.
const longest_frame_ms = 500.0

// A cat who's being steered is sent this far ahead of herself on every tick.
const steering_lead = 110.0

// The rehearsal starts over before the sun leads the cat behind the playbill.
const rehearsal_ticks = 50 * sun.ticks_per_second

pub type Phase = rehearsal | performance | interval | curtain_call

data Steering { way: Spot, pace: Pace }

pub var phase = Phase.rehearsal
pub var show = Show()
pub var bill: Bill? = none
var stand_in = Understudy.basking
var steering: Steering? = none

live is_over = @show.outcome() is not none
pub live is_cat_ticklish = @phase == :performance and @show.is_cat_ticklish()

pub fn raise_curtain(day: Day) {
  @phase = :performance
  @show = Show(day)
  @bill = none
  @steering = none
}

pub fn return_to_playbill() {
  @phase = :rehearsal
  start_rehearsal()
}

pub fn pause() {
  if @phase == :performance { @phase = :interval }
}

pub fn resume() {
  if @phase == :interval { @phase = :performance }
}

pub fn send_cat(to: Spot, pace: Pace) {
  if @phase != :performance { return }
  @steering = none
  @show.send_cat(to, pace)
}

pub fn send_cat_to_sun(pace: Pace) { send_cat(sun.center(@show.time), pace) }

pub fn tickle_cat() {
  if @is_cat_ticklish { @show.tickle_cat() }
}

pub fn steer(way: Spot, pace: Pace) {
  if @phase != :performance { return }
  @steering = Steering { way: way.with_length(steering_lead), pace }
}

pub fn stop_steering() {
  if @steering.take() is not none { @show.halt_cat() }
}

fn tick() {
  match @phase {
    :rehearsal => rehearse()
    :performance => perform()
    :interval => {}
    :curtain_call => @show.advance()
  }
}

fn start_rehearsal() {
  @show = Show(:opening_day)
  @stand_in = :basking
}

fn rehearse() {
  if @show.ticks == rehearsal_ticks { start_rehearsal() }
  @stand_in.direct(edit @show)
  @show.advance()
}

fn perform() {
  if @steering is some(steering) {
    @show.send_cat(@show.cat.at.plus(steering.way), steering.pace)
  }

  naps = @show.cat.naps
  @show.advance()
  if @show.cat.naps > naps { @bill = billing.for_nap(@show) }
}

// A bill that an interval interrupts is flown in again afterward, for its full time.
task take_down_bill {
  run while @bill is not none and @phase == :performance
  restart on @bill

  await sleep(2800ms)
  @bill = none
}

// The last chandelier gets a moment to open before the notices come in.
task close_the_show {
  run while @is_over and @phase == :performance

  if @show.outcome() == :triumph { scrapbook.note_triumph(@show.day, @show.time) }
  await sleep(3s)
  @phase = :curtain_call
}

task keep_time {
  var last_frame = await Window.next_frame(), owed_ms = 0.0
  loop {
    now = await Window.next_frame()
    owed_ms += min(now - last_frame, longest_frame_ms)
    last_frame = now

    // Rounding to the nearest tick gives a 60 Hz screen one each frame, however its times jitter.
    while owed_ms > tick_ms / 2.0 {
      tick()
      owed_ms -= tick_ms
    }
  }
}
