// The seven hoops. Each hangs level above a ring on the floor.
import ./air
import ./cat { Cat, Heat, full_heat }
import ./room { Point, Spot }
import ./season { Day }
import ./sun { Time }

pub table Hoop | title: Str   | x: F64 | z: F64 | height: Int | seats: Int {
  chair        | "Chair-Back" | -490.0 | 470.0  | 230         | 80
  kettle       | "Kettle"     | -430.0 | 70.0   | 370         | 100
  saucepan     | "Saucepan"   | -240.0 | 60.0   | 440         | 130
  colander     | "Colander"   | 0.0    | 70.0   | 485         | 150
  skillet      | "Skillet"    | 240.0  | 60.0   | 420         | 130
  teacup       | "Teacup"     | 430.0  | 70.0   | 380         | 110
  high_chair   | "High Chair" | 490.0  | 470.0  | 270         | 100
}

pub const radius = 44.0
pub const ring_radius = 52.0

// The points of warmth that she can expect to lose while the motes climb.
const cooling_allowance = 15

pub fn Hoop.number(self) -> Int { Int(self) + 1 }

pub fn Hoop.ring_middle(self) -> Spot { Spot { x: @x, z: @z } }

pub fn Hoop.center(self) -> Point { @ring_middle().raised(F64(@height)) }

// The least percentage of the cat's full heat whose column rises past the hoop.
pub fn Hoop.warmth_to_reach(self) -> Int {
  // Each percent of her heat adds 7 to the column.
  claim (result - 1) * 7 <= @height < result * 7

  @height * 100 / air.column_height(full_heat) + 1
}

pub fn Hoop.is_in_reach_of(self, cat: Cat) -> Bool {
  claim if result { air.column_height(cat.heat) > @height }
  claim if cat.heat == full_heat { result }

  cat.warmth_percent() >= @warmth_to_reach()
}

// What the claims mean by a ticket's figure. It's a percentage, and each point is 12 of her heat.
pub spec fn figure(hoop: Hoop) -> Int { [48, 68, 78, 85, 76, 70, 54][Int(hoop)] }

// The figure on the hoop's ticket, which is the warmth to lie down with.
pub fn Hoop.warmth_needed(self) -> Int {
  claim result == figure(self)

  @warmth_to_reach() + cooling_allowance
}

pub fn Hoop.is_warm_enough(self, heat: Heat) -> Bool { heat * 100 / full_heat >= @warmth_needed() }

// What the claims mean by a hoop's ring. A page test looks for its painted edge at this radius.
spec fn is_on_ring(spot: Spot, hoop: Hoop) -> Bool {
  room.is_within(Point { x: hoop.x, z: hoop.z }, 52.0, spot)
}

// The hoop whose ring this place is on, if it's on one.
pub fn above(spot: Spot) -> Hoop? {
  claim if result is some(hoop) { is_on_ring(spot, hoop) }
  claim if result is none {
    every hoop: Hoop { not is_on_ring(spot, hoop) }
  }

  Hoop.all.first_where(hoop => hoop.ring_middle().distance_to(spot) < ring_radius)
}

// What the claims mean by rising through a hoop: from under it to over it, and inside its rim. It
// has figures of its own, and is kept apart from `is_threaded`, so that one slip can't change both.
pub spec fn rises_through(hoop: Hoop, from: Point, to: Point) -> Bool {
  is_inside_rim = room.is_within(to, 44.0, Spot { x: hoop.x, z: hoop.z })
  is_inside_rim and from.y < F64(hoop.height) and to.y >= F64(hoop.height)
}

// Whether a mote that moves between these points in one tick has risen through the hoop.
pub fn Hoop.is_threaded(self, from: Point, to: Point) -> Bool {
  claim result == rises_through(self, from, to)

  from.y < F64(@height) <= to.y and to.below().distance_to(@ring_middle()) < radius
}

// The hoops are too far apart to compete for a mote.
pub proof fn no_mote_threads_two(from: Point, to: Point) {
  require to.is_indoors()
  claim every one: Hoop {
    every other: Hoop {
      if rises_through(one, from, to) and rises_through(other, from, to) { one == other }
    }
  }

  prove every hoop: Hoop {
    if rises_through(hoop, from, to) {
      hoop.x - 50.0 < to.x < hoop.x + 50.0 and hoop.z - 50.0 < to.z < hoop.z + 50.0
    }
  }
}

pub proof fn every_hoop_is_in_the_shade(hoop: Hoop, day: Day, time: Time) {
  claim not sun.shines_on(hoop.ring_middle(), day, time)
}

// A cold cat's paws send no mote above 160.
pub proof fn every_hoop_needs_warmth(hoop: Hoop) { claim hoop.height > 160 }
