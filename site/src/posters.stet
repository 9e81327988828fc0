// The posters that go up around the show.
import ./day_list { DayList }
import ./game
import ./lettering { Lettering }
import ./rules/season { Day }
import ./rules/sun
import ./scrapbook
import ./words/notices

// A press on anything but a control takes the focus to whatever is behind, where a poster can't
// hear its keys. So this hands it on to the poster's main button, if a poster is up.
pub fn take_focus() { Window.focus_match(".poster .primary", 0) }

pub view Playbill() {
  var picked: Day? = none

  // Another tab can change the records, so a day that was picked may since have closed.
  live chosen = if @picked is some(day) and scrapbook.records.is_open(day) {
    day
  } else {
    scrapbook.records.day_to_play()
  }

  fn key_down(event: KeyEvent) {
    day = day_list.day_for(event, @chosen) else return
    event.prevent_default()
    @picked = day
    Window.focus("day-{day.name}")
  }

  <form
    class="poster playbill"
    tabindex="-1"
    on.focus={take_focus()}
    on.keydown={key_down(event)}
    on.submit={game.raise_curtain(@chosen)}
  >
    <p class="ribbon">"★ Four days only ★"</p>
    <h1>
      <span class="lead-in"><Lettering text="The Great"/></span>" "
      <Lettering text="Dust Circus"/>
    </h1>
    <p class="starring">"A thousand acrobats, conducted lying down by"</p>
    <p class="name">"Madame Marmalade"</p>
    <p class="starring titles">"Empress of the Updraft · Duchess of the Warm Tile"</p>
    <ol>
      <li><b class="catchword">"Bask"</b>" in the sun to warm your fur and raise the dust."</li>
      <li><b class="catchword">"Stroll"</b>" and the troupe follows. Run, and it scatters."</li>
      <li><b class="catchword">"Nap"</b>" under a hoop, still warm. Fill all seven by sunset."</li>
    </ol>
    <DayList chosen={@chosen} on.choose={@picked = value}/>
    <button class="primary" autofocus>"Raise the curtain"</button>
    <p class="small-print">
      "Once the curtain is up, click or tap where the cat should lie, or use the arrow keys."
    </p>
  </form>
}

// This takes the programme's place, so that it hides none of the chandeliers.
pub view CurtainCall() {
  live notice = notices.for_show(game.show)
  live onward = if game.show.outcome() == :triumph { game.show.day.next() } else { none }

  <section class="poster curtain-call">
    <h2><Lettering text={@notice.headline}/></h2>
    <div role="status">
      <p class="ribbon">{game.show.day.title}</p>
      <p class="summary">{@notice.summary}</p>
      <p class="starring">{@notice.review}</p>
      if scrapbook.records.of(game.show.day) is some(time) {
        <p>"House record: {sun.clock_text(time)}"</p>
      }
      if scrapbook.is_unsaved {
        <p>"This browser can't save, so wins last for this visit."</p>
      }
    </div>
    <div class="choices">
      if @onward is some(day) {
        <button class="primary" autofocus on.click={game.raise_curtain(day)}>
          "On to {day.title}"
        </button>
      }
      <button
        class.primary={@onward is none}
        autofocus={@onward is none}
        on.click={game.raise_curtain(game.show.day)}
      >
        "Play this day again"
      </button>
      <button on.click={game.return_to_playbill()}>"Back to the playbill"</button>
    </div>
  </section>
}
