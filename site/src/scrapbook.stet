// The earliest that this browser has seen every hoop filled, on each day.
import storage
import ./rules/records { Records }
import ./rules/season { Day }
import ./rules/sun { Time }

// Stet's own notice of a failed save would cover the curtain call's buttons.
live saved = storage.slot("scrapbook", Records {}, shows_notice: false)
pub live is_unsaved = @saved.has_failed

// These count even if the browser can't save them.
var this_visit = Records {}

pub live records = @saved.value.merged_with(@this_visit)

pub fn note_triumph(day: Day, time: Time) {
  @this_visit.note_triumph(day, time)

  // A win that couldn't be saved earlier gets another try.
  wins = copy @this_visit
  @saved.change(it => it = it.merged_with(wins))
}
