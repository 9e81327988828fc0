// The playbill's list of days, from which one is chosen.
import icons { Icon }
import widgets/list_keys
import ../rules/season { Day }
import ../rules/sun
import ../scrapbook
import ../words/days

pub view DayList(chosen: Day, on.choose: Day) {
  <div class="days" role="radiogroup" aria-label="The day to play">
    for day in Day.all {
      is_open = scrapbook.records.is_open(day)
      <label class="day" class.chosen={day == chosen} class.closed={not is_open}>
        <input
          type="radio"
          name="day"
          id="day-{day.name}"
          checked={day == chosen}
          disabled={not is_open}
          on.change={on.choose(day)}
        />
        <b>{day.title}</b>
        <i>{days.whats_in_store(day)}</i>
        if scrapbook.records.of(day) is some(time) {
          <small>"★ House record: {sun.clock_text(time)}"</small>
        }
        if not is_open and day.previous() is some(previous) {
          <small><Icon name={icons.lock}/>"Win {previous.title} to open"</small>
        }
      </label>
    }
  </div>
}

// The open day that an arrow key moves to. The arrows work wherever in the playbill the focus is.
pub fn day_for(event: KeyEvent, chosen: Day) -> Day? {
  if event.ctrl or event.alt or event.meta { return none }
  move = list_keys.move_for(event.key, :column) else try list_keys.move_for(event.key, :row)
  place = try list_keys.item_after(move, Int(chosen), Day.all.size, :wrap, index => {
    scrapbook.records.is_open(Day.all[index])
  })

  Day.all[place]
}
