// The opening poster, on which a day is chosen.
import ../game
import ../lettering { Lettering }
import ../rules/season { Day }
import ../scrapbook
import ./day_list { DayList }
import ./focus

pub view Playbill() {
  var picked: Day? = none

  // Another tab can change the records, so a day that was picked may since have closed.
  live chosen = if @picked is some(day) and scrapbook.records.is_open(day) {
    day
  } else {
    scrapbook.records.day_to_play()
  }

  fn key_down(event: KeyEvent) {
    day = day_list.day_for(event, @chosen) else return
    event.prevent_default()
    @picked = day
    Window.focus("day-{day.name}")
  }

  <form
    class="poster playbill"
    tabindex="-1"
    on.focus={focus.hand_to_poster()}
    on.keydown={key_down(event)}
    on.submit={game.raise_curtain(@chosen)}
  >
    <p class="ribbon">"★ Four days only ★"</p>
    <h1>
      <span class="lead-in"><Lettering text="The Great"/></span>" "
      <Lettering text="Dust Circus"/>
    </h1>
    <p class="starring">"A thousand acrobats, conducted lying down by"</p>
    <p class="name">"Madame Marmalade"</p>
    <p class="starring titles">"Empress of the Updraft · Duchess of the Warm Tile"</p>
    <ol>
      <li><b class="catchword">"Bask"</b>" in the sun to warm your fur and raise the dust."</li>
      <li><b class="catchword">"Stroll"</b>" and the troupe follows. Run, and it scatters."</li>
      <li><b class="catchword">"Nap"</b>" under a hoop, still warm. Fill all seven by sunset."</li>
    </ol>
    <DayList chosen={@chosen} on.choose={@picked = value}/>
    <button class="primary" autofocus>"Raise the curtain"</button>
    <p class="small-print">
      "Once the curtain is up, click or tap where the cat should lie, or use the arrow keys."
    </p>
  </form>
}
