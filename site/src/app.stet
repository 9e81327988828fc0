// The Great Dust Circus.
import widgets/tooltips
import ./announcement { Announcement }
import ./commands
import ./controls
import ./game
import ./posters
import ./posters/interval { Interval }
import ./programme { Programme }
import ./stage { Stage }

fn key_down(event: KeyEvent) {
  controls.key_down(event)
  commands.key_down(event)
}

// The sun shouldn't set while someone is away in another window.
task pause_on_leaving {
  loop {
    await Window.wait_for(["blur"])
    game.pause()
  }
}

view Page() {
  <main
    class="circus dark"
    tabindex="-1"
    on.focus={posters.take_focus()}
    on.keydown={key_down(event)}
    on.keyup={controls.key_up(event)}
    on.pointerdown={controls.note_press(event)}
  >
    <div class="proscenium">
      <Stage/>
      if game.phase == :rehearsal { <posters.Playbill/> }
      if game.phase == :performance { <Announcement/> }
    </div>
    if game.phase is :performance | :interval { <Programme/> }
    if game.phase == :interval { <Interval/> }
    if game.phase == :curtain_call { <posters.CurtainCall/> }
    <tooltips.Tooltips/>
  </main>
}
