// The poster that ends a day, with its review and the ways to go on.
import ../game
import ../lettering { Lettering }
import ../rules/sun
import ../scrapbook
import ../words/notices

// This takes the programme's place, so that it hides none of the chandeliers.
pub view CurtainCall() {
  live notice = notices.for_show(game.show)
  live onward = if game.show.outcome() == :triumph { game.show.day.next() } else { none }

  <section class="poster curtain-call">
    <h2><Lettering text={@notice.headline}/></h2>
    <div role="status">
      <p class="ribbon">{game.show.day.title}</p>
      <p class="summary">{@notice.summary}</p>
      <p class="starring">{@notice.review}</p>
      if scrapbook.records.of(game.show.day) is some(time) {
        <p>"House record: {sun.clock_text(time)}"</p>
      }
      if scrapbook.is_unsaved {
        <p>"This browser can't save, so wins last for this visit."</p>
      }
    </div>
    <div class="choices">
      if @onward is some(day) {
        <button class="primary" autofocus on.click={game.raise_curtain(day)}>
          "On to {day.title}"
        </button>
      }
      <button
        class.primary={@onward is none}
        autofocus={@onward is none}
        on.click={game.raise_curtain(game.show.day)}
      >
        "Play this day again"
      </button>
      <button on.click={game.return_to_playbill()}>"Back to the playbill"</button>
    </div>
  </section>
}
