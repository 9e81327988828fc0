// The earliest that this browser has seen every hoop filled.
import json { Json }
import storage
import ./rules/sun { Time }

data Clippings { earliest_triumph: Time? = none }
Clippings is Json

live clippings = storage.slot("scrapbook", Clippings {})

pub live earliest_triumph = @clippings.value.earliest_triumph

pub fn note_triumph(time: Time) {
  @clippings.change(it => it.earliest_triumph = min(time, it.earliest_triumph else time))
}
