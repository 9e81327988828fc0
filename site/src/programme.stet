// The strip below the stage: the commentary, the tallies, and a ticket for the sun and each hoop.
import icons { Icon }
import ./band
import ./controls
import ./game
import ./rules/cat { Pace }
import ./rules/forecast
import ./rules/hoops { Hoop }
import ./rules/sun
import ./words/ringmaster
import ./words/tickets

pub view Programme() {
  live census = game.show.troupe.census()

  <footer>
    <div class="ringside">
      <p class="remark" role="status">{ringmaster.remark(game.show)}</p>
      <p class="census">
        <b>"{@census.fallen}"</b>" on the floor · "<b>"{@census.aloft}"</b>" aloft · "
        <b>"{@census.seated}"</b>" in hoops"
      </p>
      <Almanac/>
      <div class="switches">
        <Switch
          label={if band.is_muted { "Strike up the band" } else { "Silence the band" }}
          shortcut="M"
          on.press={band.toggle()}
        >
          <Icon name={if band.is_muted { icons.volume_x } else { icons.volume_2 }}/>
        </Switch>
        <Switch label="Interval and help" shortcut="P" on.press={game.pause()}>
          <Icon name={icons.pause}/>
        </Switch>
      </div>
    </div>
    <div class="tickets" role="group" aria-label="Send the cat">
      <SunTicket/>
      for hoop in Hoop.all { <HoopTicket hoop={hoop}/> }
    </div>
  </footer>
}

view Almanac() {
  live next = forecast.for_show(game.show)

  <div class="almanac" class.crowded={@next is not none}>
    <p class="clock">
      <b role="timer">{sun.clock_text(game.show.time)}</b>
      <span>" · "</span>
      "sunset {sun.clock_text(sun.sunset)}"
    </p>
    if @next is some(next) {
      <p class="forecast">
        <Icon
          name={match next.change {
            :cloud => icons.cloud
            :sun => icons.sun
            :mice => icons.rat
          }}
        />
        {next.text()}
      </p>
    }
  </div>
}

view Switch(label: Str, shortcut: Str, children: view(), on.press) {
  <button
    class="icon ghost"
    aria-label={label}
    data-tip={label}
    data-tip-keys={shortcut}
    data-tip-side="top"
    on.click={on.press()}
  >
    children()
  </button>
}

fn pace_of(click: PointerEvent) -> Pace { controls.pace_for(click.shift or click.click_count > 1) }

view SunTicket() {
  live percent = game.show.cat.warmth_percent()

  <button
    class="plain ticket sun"
    style.--filled="{@percent}%"
    on.click={game.send_cat_to_sun(pace_of(event))}
  >
    <span class="stub"><Icon name={icons.sun}/></span>
    <b>"Bask"</b>
    <small>"Warmth {@percent}%"</small>
  </button>
}

view HoopTicket(hoop: Hoop) {
  live seated = game.show.troupe.act(hoop).seated()
  live is_full = @seated == hoop.seats

  <button
    id="ticket-{hoop.number()}"
    class="plain ticket"
    class.full={@is_full}
    class.lit={tickets.is_lit(hoop, game.show)}
    style.--filled="{@seated * 100 / hoop.seats}%"
    on.click={game.send_cat(hoop.ring_middle(), pace_of(event))}
  >
    <span class="stub">"{hoop.number()}"</span>
    <b>{hoop.title}</b>
    <small>
      "{@seated}/{hoop.seats} "
      <span>
        if @is_full { "★ full" } else { "needs {hoop.warmth_needed()}%" }
      </span>
    </small>
  </button>
}
