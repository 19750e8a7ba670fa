// The field for a phrase, and what the page makes of it.
import icons { Icon }
import ../rules/performance
import ../rules/phrase { Mistake }
import ../rules/refusals
import ../rules/route { Course }
import ../rules/score { Score }
import ../state/player
import ../state/sheet { Example }
import ./keys
import ./notices { WaitingNotice }
import ./score_list { ScoreList }

const most_mistakes_shown = 3
const most_refusals_shown = 6

pub view PhrasePanel() {
  <section class="panel" aria-labelledby="phrase-title">
    <h2 id="phrase-title">"Plan a phrase"</h2>
    <div class="examples" role="group" aria-label="Examples">
      for example in Example.all {
        <button
          class="small"
          aria-pressed={sheet.text == example.text}
          on.click={sheet.choose(example)}
        >
          {example.title}
        </button>
      }
    </div>
    <PhraseField/>
    <Mistakes mistakes={sheet.typed.mistakes} is_cut_short={sheet.typed.is_cut_short}/>
    <Refusals reasons={refusals.all(sheet.planned.entries, sheet.typed.opens_with_smear)}/>
    <Transport/>
    if sheet.planned.entries.is_empty() {
      <p class="invitation">"Type a few notes to see where the slide should go."</p>
    } else {
      <Summary planned={sheet.planned}/>
      <ScoreList entries={sheet.planned.entries} opens_with_smear={sheet.typed.opens_with_smear}/>
    }
  </section>
}

view PhraseField() {
  <div>
    <textarea
      id="phrase"
      aria-label="Phrase"
      aria-describedby="phrase-hint"
      spellcheck="false"
      autocapitalize="off"
      autocomplete="off"
      value={sheet.text}
      on.input={sheet.write(value)}
      on.focus={keys.notice_focus()}
      on.blur={keys.notice_focus()}
    ></textarea>
    <small id="phrase-hint">
      "Write notes like Bb2 or F#3. A dash holds and a dot rests. F3~Bb3 asks for a smear, and F4@1 pins a note to position 1."
    </small>
  </div>
}

fn play_or_stop() {
  if player.is_performing {
    player.stop_performing()
  } else {
    player.perform(performance.of_score(sheet.planned))
  }
}

view Transport() {
  <div class="transport">
    <button class="primary" disabled={sheet.planned.entries.is_empty()} on.click={play_or_stop()}>
      if player.is_performing {
        <Icon name={icons.square}/>"Stop"
      } else {
        <Icon name={icons.play}/>"Play"
      }
    </button>
    <label>
      <input
        type="checkbox"
        role="switch"
        autocomplete="off"
        checked={sheet.is_looped}
        on.change={sheet.set_looped(checked)}
      />
      "Loop"
    </label>
    <label class="speed">
      "Speed"
      <input
        type="range"
        min="25"
        max="175"
        step="5"
        value={player.speed}
        on.input={player.set_speed(value)}
      />
    </label>
    <WaitingNotice/>
  </div>
}

view Mistakes(mistakes: [Mistake], is_cut_short: Bool) {
  shown = min(mistakes.size, most_mistakes_shown)

  <div class="mistakes" role="status">
    for i, mistake in mistakes[..shown] key i {
      <p><b>{mistake.word}</b>" {mistake.fault.explanation}"</p>
    }
    if mistakes.size > shown {
      <p>
        "The score also leaves out {(mistakes.size - shown).with_noun("other word", "other words")}."
      </p>
    }
    if is_cut_short {
      most = phrase.most_notes.with_commas()
      <p>"Only the first {most} notes are read, so the score leaves out the rest."</p>
    }
  </div>
}

view Refusals(reasons: [Text]) {
  shown = min(reasons.size, most_refusals_shown)

  <div class="refusals" role="status">
    for i, reason in reasons[..shown] key i { <p>{reason}</p> }
    if reasons.size > shown {
      others = (reasons.size - shown).with_noun("other request is", "other requests are")
      <p>"{others} refused too."</p>
    }
  </div>
}

fn centimeters(millimeters: Int) -> Text { "{((millimeters + 5) / 10).with_commas()} cm" }

view Summary(planned: Score) {
  <dl class="summary">
    <div>
      <DistanceName name="least arm travel" course={planned.course}/>
      <dd class="best">{centimeters(planned.travel)}</dd>
    </div>
    <div
      tabindex="0"
      data-tip="The travel if every note is played as near to first position as it can be"
    >
      <DistanceName name="beginner's way" course={planned.course}/>
      <dd>{centimeters(planned.travel_by_habit)}</dd>
    </div>
    <div><dt>"true smears"</dt><dd>"{planned.smear_count()}"</dd></div>
    if planned.cost is some(cost) {
      <div
        tabindex="0"
        data-tip="The travel beyond the least that the phrase takes with no requests"
      >
        <DistanceName name="requests cost" course={planned.course}/>
        <dd>{centimeters(cost)}</dd>
      </div>
    }
  </dl>
}

view DistanceName(name: Str, course: Course) {
  <dt>
    {name}
    if course == :lap { <span class="per-lap">" per lap"</span> }
  </dt>
}
