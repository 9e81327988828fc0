import ./controls
import ./stage { Stage }

view Page() {
  <main class="circus dark" on.keydown={controls.key_down(event)} on.keyup={controls.key_up(event)}>
    <div class="proscenium"><Stage/></div>
  </main>
}
