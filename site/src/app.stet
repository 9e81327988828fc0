// The Great Dust Circus.
import widgets/tooltips
import ./announcement { Announcement }
import ./commands
import ./controls
import ./game
import ./posters/curtain_call { CurtainCall }
import ./posters/focus
import ./posters/interval { Interval }
import ./posters/playbill { Playbill }
import ./programme { Programme }
import ./stage { Stage }

fn key_down(event: KeyEvent) {
  controls.key_down(event)
  commands.key_down(event)
}

// The sun shouldn't set while someone is away in another window.
task pause_on_leaving {
  loop {
    await Window.wait_for(["blur"])
    game.pause()
  }
}

view Page() {
  <main
    class="circus dark"
    tabindex="-1"
    on.focus={focus.hand_to_poster()}
    on.keydown={key_down(event)}
    on.keyup={controls.key_up(event)}
    on.pointerdown={controls.note_press(event)}
  >
    <div class="proscenium">
      <Stage/>
      if game.phase == :rehearsal { <Playbill/> }
      if game.phase == :performance { <Announcement/> }
    </div>
    if game.phase is :performance | :interval { <Programme/> }
    if game.phase == :interval { <Interval/> }
    if game.phase == :curtain_call { <CurtainCall/> }
    <tooltips.Tooltips/>
  </main>
}
