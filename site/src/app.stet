import ./state/player
import ./views/chart { Chart }
import ./views/readout { Readout }

fn press_key(event: KeyEvent) {
  if event.key != " " { return }
  event.prevent_default()
  player.start_breath(:key)
}

view Page() {
  <main on.keydown={press_key(event)} on.keyup={if event.key == " " { player.end_breath(:key) }}>
    <section class="stage" aria-label="The trombone">
      <header>
        <h1>"Lips " <i>"and"</i> " Slide"</h1>
        <p>"Hold " <kbd>"Space"</kbd> " or press the chart to blow, then move."</p>
      </header>
      <div class="board">
        <p class="axis lips">"← looser" <b>"Lips"</b> "tighter →"</p>
        <div class="surface">
          <Chart/>
          <Readout trombone={player.trombone}/>
        </div>
        <p class="axis slide">"← in" <b>"Slide position"</b> "out →"</p>
      </div>
    </section>
  </main>
}
