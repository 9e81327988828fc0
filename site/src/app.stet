import ./announcement { Announcement }
import ./commands
import ./controls
import ./programme { Programme }
import ./stage { Stage }

fn key_down(event: KeyEvent) {
  controls.key_down(event)
  commands.key_down(event)
}

view Page() {
  <main class="circus dark" on.keydown={key_down(event)} on.keyup={controls.key_up(event)}>
    <div class="proscenium"><Stage/><Announcement/></div>
    <Programme/>
  </main>
}
