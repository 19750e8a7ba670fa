import site
import widgets/tooltips
import ./sound/speaker { BrowserSpeaker, Speaker }
import ./state/player
import ./views/chart { Chart }
import ./views/coach { Coach }
import ./views/following
import ./views/instrument { Instrument }
import ./views/keys
import ./views/notices { ChartNotice }
import ./views/phrase_panel { PhrasePanel }
import ./views/readout { Readout }

const config = site.Config { base: "./" }

with Speaker = BrowserSpeaker {}

// Nothing goes around the horn to make a sound of its own.
claim never uses Speaker.play except [player.sound_the_horn]

// A field or a button keeps its own keys while it has the focus.
view Page() {
  <main on.keydown={if event.target_is_self { keys.play(event) }} on.keyup={keys.release(event)}>
    <section class="stage" aria-label="The trombone" on.keydown={keys.breathe(event)}>
      <header>
        <h1>"Lips " <i>"and"</i> " Slide"</h1>
        <KeysHint/>
        <p class="with-touch">"Touch the chart to blow, then slide your finger."</p>
        <label class="force">
          "Breath"
          <input
            type="range"
            min="15"
            max="100"
            value={player.force}
            on.input={player.set_force(value)}
          />
        </label>
      </header>
      <Instrument trombone={player.trombone}/>
      <div class="board">
        <p class="axis lips">"← looser" <b>"Lips and harmonic"</b> "tighter →"</p>
        <div class="surface">
          <Chart/>
          <ChartNotice/>
          <Readout trombone={player.trombone}/>
        </div>
        <p class="axis slide">"← in" <b>"Slide position"</b> "out →"</p>
      </div>
      <Coach progress={player.progress}/>
    </section>
    <PhrasePanel/>
    <tooltips.Tooltips/>
  </main>
}

// Both hints always take their room, so that a change between them can't move the chart.
view KeysHint() {
  <p class="with-keys">
    <span class.unsaid={keys.is_typing}>
      "Hold " <kbd>"Space"</kbd> " or press the chart to blow, then move."
      <small>"The arrow keys step from note to note, or nudge with Shift."</small>
    </span>
    <span class.unsaid={not keys.is_typing}>
      "Press " <kbd>"Escape"</kbd> " or the chart to get back to playing."
      <small>"Until then, the keys type in the phrase."</small>
    </span>
  </p>
}
