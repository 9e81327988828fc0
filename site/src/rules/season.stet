// The season's four days, and the troubles that each one has.

pub table Day     | title: Str        | cloud_minutes: Int | has_mice: Bool {
  opening_day     | "Opening Day"     | 0                  | false
  passing_clouds  | "Passing Clouds"  | 20                 | false
  spring_cleaning | "Spring Cleaning" | 0                  | true
  grand_gala      | "The Grand Gala"  | 25                 | true
}

// The day that winning this one opens.
pub fn Day.next(self) -> Day? { Day.all.get(Int(self) + 1) }

// The day that has to be won to open this one.
pub fn Day.previous(self) -> Day? { Day.all.get(Int(self) - 1) }
