// The posters that go up around the show.
import widgets/dialog
import ./commands
import ./controls
import ./day_list { DayList }
import ./game
import ./lettering { Lettering }
import ./rules/season { Day }
import ./rules/sun
import ./scrapbook
import ./words/days
import ./words/notices

// A press on anything but a control takes the focus to whatever is behind, where a poster can't
// hear its keys. So this hands it on to the poster's main button, if a poster is up.
pub fn take_focus() { Window.focus_match(".poster .primary", 0) }

pub view Playbill() {
  var picked: Day? = none

  // Another tab can change the records, so a day that was picked may since have closed.
  live chosen = if @picked is some(day) and scrapbook.records.is_open(day) {
    day
  } else {
    scrapbook.records.day_to_play()
  }

  fn key_down(event: KeyEvent) {
    day = day_list.day_for(event, @chosen) else return
    event.prevent_default()
    @picked = day
    Window.focus("day-{day.name}")
  }

  <form
    class="poster playbill"
    tabindex="-1"
    on.focus={take_focus()}
    on.keydown={key_down(event)}
    on.submit={game.raise_curtain(@chosen)}
  >
    <p class="ribbon">"★ Four days only ★"</p>
    <h1>
      <span class="lead-in"><Lettering text="The Great"/></span>" "
      <Lettering text="Dust Circus"/>
    </h1>
    <p class="starring">"A thousand acrobats, conducted lying down by"</p>
    <p class="name">"Madame Marmalade"</p>
    <p class="starring titles">"Empress of the Updraft · Duchess of the Warm Tile"</p>
    <ol>
      <li><b>"Bask"</b>" in the sun to warm your fur and raise the dust."</li>
      <li><b>"Stroll"</b>" and the troupe follows. Run, and it scatters."</li>
      <li><b>"Nap"</b>" under a hoop, still warm. Fill all seven by sunset."</li>
    </ol>
    <DayList chosen={@chosen} on.choose={@picked = value}/>
    <button class="primary" autofocus>"Raise the curtain"</button>
    <p class="small-print">
      "Once the curtain is up, click or tap where the cat should lie, or use the arrow keys."
    </p>
  </form>
}

const directions = [
  ("Stroll", "Click, tap or drag on the floor. Or hold the arrow keys or WASD."),
  ("Run", "Double-click or double-tap. Or hold Shift as you click or steer."),
  ("Nap", "Just stop. She needs no encouragement."),
  ("Tickle", "Tap her or press T as she naps in the sun. A purr is 15 points, once in 10 minutes."),
  ("To a hoop", "Pick its ring or its ticket, or press 1 to 7."),
  ("To the sun", "Pick the Bask ticket, or press B. Shift and B runs there."),
  ("Warmth", "A ticket's figure is the warmth to lie down with. Shade costs five points a second."),
  ("Interval", "Press P. M silences the band."),
]

// A key or a press in a dialog never reaches the page's own handlers.
pub view Interval() {
  <dialog.Dialog
    class="poster interval"
    aria-label="Interval"
    on.close={game.resume()}
    on.keydown={commands.key_down(event)}
    on.pointerdown={controls.note_press(event)}
  >
    <h2><Lettering text="Interval"/></h2>
    <p class="ribbon">{game.show.day.title}</p>
    <p class="starring">"The sun has agreed to wait."</p>
    <dl>
      for (trouble, how) in days.troubles(game.show.day) key trouble {
        <dt>{trouble}</dt>
        <dd class="trouble">{how}</dd>
      }
      for (move, how) in directions key move {
        <dt>{move}</dt>
        <dd>{how}</dd>
      }
    </dl>
    <div class="choices">
      <button class="primary" autofocus on.click={game.resume()}>"On with the show"</button>
      <button on.click={game.raise_curtain(game.show.day)}>"Start the day again"</button>
      <button on.click={game.return_to_playbill()}>"Back to the playbill"</button>
    </div>
  </dialog.Dialog>
}

// This takes the programme's place, so that it hides none of the chandeliers.
pub view CurtainCall() {
  live notice = notices.for_show(game.show)
  live onward = if game.show.outcome() == :triumph { game.show.day.next() } else { none }

  <section class="poster curtain-call">
    <h2><Lettering text={@notice.headline}/></h2>
    <div role="status">
      <p class="ribbon">{game.show.day.title}</p>
      <p class="summary">{@notice.summary}</p>
      <p class="starring">{@notice.review}</p>
      if scrapbook.records.of(game.show.day) is some(time) {
        <p>"House record: {sun.clock_text(time)}"</p>
      }
      if scrapbook.is_unsaved {
        <p>"This browser can't save, so wins last for this visit."</p>
      }
    </div>
    <div class="choices">
      if @onward is some(day) {
        <button class="primary" autofocus on.click={game.raise_curtain(day)}>
          "On to {day.title}"
        </button>
      }
      <button
        class.primary={@onward is none}
        autofocus={@onward is none}
        on.click={game.raise_curtain(game.show.day)}
      >
        "Play this day again"
      </button>
      <button on.click={game.return_to_playbill()}>"Back to the playbill"</button>
    </div>
  </section>
}
