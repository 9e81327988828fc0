// The thousand motes. Each is either loose in the kitchen or seated in a hoop.
import math { tau }
import random { Rng }
import ./air { Flair }
import ./cat { Cat }
import ./hoops { Hoop }
import ./mice { Stroke }
import ./mote { Mote }
import ./room { Spot }
import ./sun { tick_seconds }

pub const troupe_size = 1000

// Most of the dust starts in drifts, where the broom doesn't go.
const drifts = [
  Spot { x: -530.0, z: 300.0 },
  Spot { x: -370.0, z: 90.0 },
  Spot { x: -170.0, z: 440.0 },
  Spot { x: 120.0, z: 90.0 },
  Spot { x: 190.0, z: 440.0 },
  Spot { x: 530.0, z: 240.0 },
]

// A hoop, and the tick at which each of its performers took their seat.
pub type Act { pub readonly hoop: Hoop, pub readonly arrivals: List<Int> = [] }
  claim @arrivals.size <= @hoop.seats

pub fn Act.seated(self) -> Int { @arrivals.size }

pub fn Act.is_full(self) -> Bool { @seated() == @hoop.seats }

pub type Troupe { pub readonly loose: List<Mote>, pub readonly acts: List<Act> }
  // No mote is ever lost, and none is ever made.
  claim @loose.size + @acts.sum(act => act.seated()) == 1000
  // The hoops never have more seats than there are motes.
  claim @acts.sum(act => act.hoop.seats) <= 1000
  // There's one act for each of the seven hoops, in their order.
  claim @acts.size == 7 and every index in 0..7 { Int(@acts[index].hoop) == index }

pub fn Troupe.new(seed: Int) -> Troupe {
  var rng = random.new(seed), loose = List<Mote>()
  for _ in 0..troupe_size { loose.push(settled_mote(edit rng)) }

  Troupe { loose, acts: Hoop.all.map(hoop => Act { hoop }) }
}

fn settled_mote(edit rng: Rng) -> Mote {
  spot = if rng.chance(0.6) {
    drifts[rng.below(drifts.size)].plus(Spot.at_angle(rng.float() * tau).times(rng.float() * 80.0))
  } else {
    Spot { x: (rng.float() * 2.0 - 1.0) * room.half_width, z: rng.float() * room.depth }
  }

  Mote(spot, Flair { phase: rng.float(), spread: rng.float(), daring: rng.float() })
}

pub fn Troupe.act(self, hoop: Hoop) -> read Act {
  claim result.hoop == hoop

  @acts[Int(hoop)]
}

pub fn Troupe.hoops_filled(self) -> Int { @acts.count(act => act.is_full()) }

pub data Census { fallen: Int, aloft: Int, seated: Int }

pub fn Troupe.census(self) -> Census {
  claim result.fallen + result.aloft + result.seated == 1000
  claim result.fallen == @loose.count(mote => mote.at.y == 0.0)
  claim result.seated == 1000 - @loose.size

  fallen = @loose.count(mote => mote.is_fallen())
  Census { fallen, aloft: @loose.size - fallen, seated: @acts.sum(act => act.seated()) }
}

// A mote as its own flight leaves it after this tick. Only the claims and tests use this.
pub fn drifted(mote: Mote, cat: Cat, tick: Int) -> Mote {
  var next = copy mote
  next.drift(cat, F64(tick) * tick_seconds)
  next
}

// A mote as this tick leaves it, when the mice may be sweeping. Only the claims use this.
pub fn moved(mote: Mote, cat: Cat, tick: Int, stroke: Stroke?) -> Mote {
  var next = copy mote
  next.advance(cat, F64(tick) * tick_seconds, stroke)
  next
}

// All that the mice can ever do to a mote is to slide one that they sweep to the right.
pub proof fn mice_only_slide_fallen_motes(mote: Mote, cat: Cat, tick: Int, stroke: Stroke?) {
  spec next = moved(mote, cat, tick, stroke)
  spec is_slid = mote.at.y == 0.0
    and next.at.y == 0.0
    and next.at.z == mote.at.z
    and next.at.x > mote.at.x
    and identical(next.flair, mote.flair)
  claim identical(next, drifted(mote, cat, tick))
    or (is_slid and stroke is some(strip) and mote.is_swept_by(strip, cat))
}

pub spec fn earns_seat(mote: Mote, hoop: Hoop, cat: Cat, tick: Int) -> Bool {
  hoops.rises_through(hoop, mote.at, drifted(mote, cat, tick).at)
}

pub spec fn is_accounted_for(
  mote: Mote,
  loose: [Mote],
  cat: Cat,
  tick: Int,
  stroke: Stroke?,
) -> Bool {
  (any hoop: Hoop { earns_seat(mote, hoop, cat, tick) })
    or any kept in loose { identical(kept, moved(mote, cat, tick, stroke)) }
}

// How many an act should hold, once it has seated all of these motes that rise through and fit.
pub spec fn seats_due(act: Act, motes: [Mote], cat: Cat, tick: Int) -> Int {
  risen = motes.count(mote => earns_seat(mote, act.hoop, cat, tick))
  min(act.arrivals.size + risen, act.hoop.seats)
}

// Moves every loose mote. While the show is on, one that rises through a hoop takes a seat there.
pub fn Troupe.advance(edit self, cat: Cat, tick: Int, is_show_on: Bool, stroke: Stroke?) {
  claim if not is_show_on { identical(@acts, old @acts) }

  // No hoop ever loses a performer.
  claim @acts.size == old @acts.size
  claim every index in 0..@acts.size { @acts[index].seated() >= (old @acts)[index].seated() }

  // A hoop with room seats every mote that rises through it, whatever the cat is doing.
  claim if is_show_on {
    every place in 0..7 {
      @acts[place].arrivals.size == seats_due((old @acts)[place], old @loose, cat, tick)
    }
  }

  // A hoop is left as it was unless a mote rises through it.
  claim every place in 0..7 {
    identical(@acts[place], (old @acts)[place])
      or any mote in old @loose { earns_seat(mote, @acts[place].hoop, cat, tick) }
  }

  // A mote that rises through no hoop is still loose, just where the air or the brooms took it.
  claim every mote in old @loose { is_accounted_for(mote, @loose, cat, tick, stroke) }

  for index in reverse 0..@loose.size {
    // Going backward, a seated mote's gap is filled by one that has already moved.
    invariant every waiting in 0..index { identical(@loose[waiting], (old @loose)[waiting]) }
    invariant every done in index..(old @loose).size {
      is_accounted_for((old @loose)[done], @loose[index..], cat, tick, stroke)
    }

    invariant if is_show_on {
      every place in 0..7 {
        @acts[place].arrivals.size
          == seats_due((old @acts)[place], (old @loose)[index..], cat, tick)
      }
    }

    from = copy @loose[index].at
    @loose[index].advance(cat, F64(tick) * tick_seconds, stroke)
    prove identical(@loose[index], moved((old @loose)[index], cat, tick, stroke))
    if not is_show_on or @loose[index].is_fallen() { continue }

    to = @loose[index].at
    proof hoops.no_mote_threads_two(from, to)
    caught_by = @acts.find_where(act => act.hoop.is_threaded(from, to) and not act.is_full())
    if caught_by is some(act) {
      @acts[act].arrivals.push(tick)
      _ = @loose.swap_remove(index)
    }
  }
}
