// The poster that goes up while the show is paused, with the help on it.
import widgets/dialog
import ../commands
import ../controls
import ../game
import ../lettering { Lettering }
import ../words/help

// A key or a press in a dialog never reaches the page's own handlers.
pub view Interval() {
  <dialog.Dialog
    class="poster interval"
    aria-label="Interval"
    on.close={game.resume()}
    on.keydown={commands.key_down(event)}
    on.pointerdown={controls.note_press(event)}
  >
    <h2><Lettering text="Interval"/></h2>
    <p class="ribbon">{game.show.day.title}</p>
    <p class="starring">"The sun has agreed to wait."</p>
    <dl>
      for (trouble, how) in help.troubles(game.show.day) key trouble {
        <dt class="catchword">{trouble}</dt>
        <dd class="trouble">{how}</dd>
      }
      for (move, how) in help.directions key move {
        <dt class="catchword">{move}</dt>
        <dd>{how}</dd>
      }
    </dl>
    <div class="choices">
      <button class="primary" autofocus on.click={game.resume()}>"On with the show"</button>
      <button on.click={game.raise_curtain(game.show.day)}>"Start the day again"</button>
      <button on.click={game.return_to_playbill()}>"Back to the playbill"</button>
    </div>
  </dialog.Dialog>
}
