// The canvas, the loop that paints it, and the lettering of a purr.
import browser
import ./controls
import ./game
import ./lettering { Lettering }
import ./picture/lens
import ./picture/scene { Scene }
import ./picture/star
import ./rules/hoops
import ./rules/show { Show }

// More rows than this cost frames and add little.
const most_rows = 1260

pub view Stage() {
  live paws = lens.on_floor(game.show.cat.at)
  live cat_across = @paws.x / lens.width

  <canvas
    role="img"
    aria-label={describe(game.show)}
    class.finale={game.phase == :curtain_call}
    style.--cat-across={@cat_across.round_to(4)}
    on.mount={await paint_frames(element)}
    on.pointerdown={controls.press(event)}
    on.pointermove={controls.drag(event)}
    on.pointerup={controls.lift(event)}
    on.pointercancel={controls.lift(event)}
  ></canvas>
  if game.phase == :performance and star.is_purring(game.show.cat, game.show.seconds()) {
    <p
      class="purr"
      style.--cat-across={@cat_across.round_to(4)}
      style.--cat-down={(@paws.y / lens.height).round_to(4)}
    >
      <Lettering text="Prrr!"/>
    </p>
  }
}

fn describe(show: Show) -> Text {
  place = if hoops.above(show.cat.at) is some(hoop) {
    "under the {hoop.title} hoop"
  } else if show.is_cat_in_sun() {
    "in the sun"
  } else {
    "in the shade"
  }

  "The cat is {show.cat.posture().name} {place}."
}

fn paint_frames(canvas: HTMLCanvasElement) {
  loop {
    rows = rows_wanted(canvas)
    scene = Scene.on(canvas, rows) else return
    loop {
      scene.draw(game.show)
      _ = await Window.next_frame()
      if rows != rows_wanted(canvas) or scene.is_wiped() { break }
    }
  }
}

fn rows_wanted(canvas: HTMLCanvasElement) -> Int {
  (F64(canvas.client_height) * window.device_pixel_ratio).to_int_clamped(90, most_rows)
}
