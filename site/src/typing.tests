// The phrase field, the other controls and the chart all share the one keyboard.
import random
import test_tabs { BrowserTab, css, open_tab, wait }
import ./helpers { QuietSpeaker, is_blowing, point_at_dot }
import ./sound/speaker { Speaker }

with test_tabs, Speaker = QuietSpeaker {}

type Holder = field | control | chart
type Step = go_to_field | use_button | use_slider | press_chart | escape | wander

// Passes over each part of the page, for long enough to open its tooltip, and ends on the chart.
fn wander(tab: BrowserTab) {
  for part in [".examples", ".summary [data-tip]", ".score li:first-child .note", ".force"] {
    tab.hover(css(part))
    wait(400ms)
  }

  point_at_dot(tab, 3, 1)
}

// Takes the step, and says who should have the keys after it.
fn act(tab: BrowserTab, step: Step, holder: Holder) -> Holder {
  match step {
    :go_to_field => {
      tab.press_in("Phrase", "end")
      :field
    }
    :use_button => {
      tab.click("Sad trombone")
      :control
    }
    :use_slider => {
      tab.click("Speed")
      :control
    }
    :press_chart => {
      point_at_dot(tab, 5, 2)
      tab.pointer_down()
      tab.pointer_up()
      :chart
    }
    :escape => {
      tab.press("escape")
      if holder == :field { :chart } else { holder }
    }
    :wander => {
      wander(tab)
      if holder == :field { :field } else { :chart }
    }
  }
}

test "wherever the mouse hovers, the field keeps the keys until they're given away" {
  set_time_limit(120s)
  var rng = random.new(each(1, 2)), holder = Holder.chart
  tab = open_tab("/?phrase=F3")
  tab.set_frame_rate(10)
  for _ in 0..30 {
    // Half of the steps start from the field, since that's where typing can be lost.
    if rng.below(2) == 0 { holder = act(tab, :go_to_field, holder) }
    holder = act(tab, Step.all[rng.below(Step.all.size)], holder)
    if holder == :control { continue }

    before = tab.value("Phrase")
    tab.key_down("space")
    expect is_blowing(tab) == (holder == :chart)
    tab.key_up("space")
    expect tab.value("Phrase") == if holder == :field { "{before} " } else { before }
  }
}
