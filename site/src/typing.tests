// The phrase field, the other controls and the chart all share the one keyboard.
import random
import test_tabs { BoundingBox, BrowserTab, css, open_tab, wait }
import ./helpers { QuietSpeaker, is_blowing, open_page, point_at_dot, text }
import ./sound/speaker { Speaker }
import ./state/sheet { Example }

with test_tabs, Speaker = QuietSpeaker {}

test "Space types in the field and presses a button, until the chart is pressed" {
  tab = open_tab("/")
  tab.press_in("Taps", "space")
  expect tab.value("Phrase") == Example.taps.text

  tab.type("Phrase", "F3")
  tab.key_down("space")
  expect not is_blowing(tab)
  tab.key_up("space")

  point_at_dot(tab, 3, 1)
  tab.pointer_down()
  tab.pointer_up()
  tab.key_down("space")
  expect is_blowing(tab) and tab.value("Phrase") == "F3 "
}

test "after a button, hovering over the chart is enough for Space to blow" {
  tab = open_tab("/")
  tab.click("Taps")
  point_at_dot(tab, 3, 1)
  tab.key_down("space")
  expect is_blowing(tab)
}

test "typing goes on when the mouse drifts onto the chart, until Escape is pressed" {
  tab = open_page("F3 G3")
  point_at_dot(tab, 3, 1)
  for key in ["space", "A", "3"] {
    tab.key_down(key)
    expect not is_blowing(tab)
    tab.key_up(key)
  }

  expect tab.value("Phrase") == "F3 G3 A3"
  tab.press("escape")
  tab.key_down("space")
  expect is_blowing(tab) and tab.value("Phrase") == "F3 G3 A3"
}

test "a selection that's dragged too far, onto the chart, can still be typed over" {
  tab = open_tab("/?phrase=F3")
  tab.point_at("Phrase", 4.0, 20.0)
  tab.pointer_down()
  point_at_dot(tab, 10, 7)
  tab.pointer_up()
  tab.press("g")
  expect tab.value("Phrase") == "g"
}

test "a control keeps the keys during its drag, and the field does until the chart is pressed" {
  control = each("Phrase", "Speed", "Breath")
  tab = open_tab("/?phrase=F3")
  tab.hover(control)
  tab.pointer_down()
  point_at_dot(tab, 10, 7)
  expect tab.is_focused(control)
  tab.pointer_up()
  expect tab.is_focused(if control == "Phrase" { "Phrase" } else { css("#chart") })

  tab.finger_down(css("#chart"), 100.0, 100.0)
  expect tab.is_focused(css("#chart"))
}

type Holder = field | control | chart
type Step = go_to_field | use_button | use_slider | press_chart | escape | wander

// Passes over each part of the page, for long enough to open its tooltip, and ends on the chart.
fn wander(tab: BrowserTab) {
  for part in [".examples", ".summary div:nth-child(2)", "#entry-0 .note", ".force"] {
    tab.hover(css(part))
    wait(400ms)
  }

  point_at_dot(tab, 3, 1)
}

// Takes the step, and says who should have the keys after it.
fn act(tab: BrowserTab, step: Step, holder: Holder) -> Holder {
  match step {
    :go_to_field => {
      tab.press_in("Phrase", "end")
      :field
    }
    :use_button => {
      tab.click("Sad trombone")
      :control
    }
    :use_slider => {
      tab.click("Speed")
      :control
    }
    :press_chart => {
      point_at_dot(tab, 5, 2)
      tab.pointer_down()
      tab.pointer_up()
      :chart
    }
    :escape => {
      tab.press("escape")
      if holder == :field { :chart } else { holder }
    }
    :wander => {
      wander(tab)
      if holder == :field { :field } else { :chart }
    }
  }
}

test "wherever the mouse hovers, the field keeps the keys until they're given away" {
  set_time_limit(120s)
  var rng = random.new(each(1, 2)), holder = Holder.chart
  tab = open_tab("/?phrase=F3")
  tab.set_frame_rate(10)
  for _ in 0..30 {
    // Half of the steps start from the field, since that's where typing can be lost.
    if rng.below(2) == 0 { holder = act(tab, :go_to_field, holder) }
    holder = act(tab, Step.all[rng.below(Step.all.size)], holder)
    expect text(tab, ".with-keys kbd") == if holder == :field { "Escape" } else { "Space" }
    if holder == :control { continue }

    before = tab.value("Phrase")
    tab.key_down("space")
    expect is_blowing(tab) == (holder == :chart)
    tab.key_up("space")
    expect tab.value("Phrase") == if holder == :field { "{before} " } else { before }
  }
}

// It's measured from the stage, since going to the field can scroll the page.
fn place_of_chart(tab: BrowserTab) -> BoundingBox {
  box = tab.bounding_box(css("#chart"))
  BoundingBox { ..box, y: box.y - tab.bounding_box(css(".stage")).y }
}

test "while the field has the keys, the hint says how to get back, and the chart stays put" {
  tab = open_tab("/")
  for (width, height) in [
    (320, 800), (390, 800), (640, 800), (844, 390), (1060, 800), (1280, 800),
  ] {
    tab.resize(width, height)
    tab.press_in("Phrase", "escape")
    playing = place_of_chart(tab)
    expect text(tab, ".with-keys").starts_with("Hold Space")

    tab.focus("Phrase")
    expect text(tab, ".with-keys").starts_with("Press Escape or the chart to get back to playing.")
    expect place_of_chart(tab) == playing
  }
}

test "the field keeps the keys while another window is in front" {
  tab = open_tab("/")
  tab.type("Phrase", "F3")
  tab.fire_event("Phrase", "blur")
  point_at_dot(tab, 3, 1)
  expect tab.is_focused("Phrase")
}

test "Escape leaves the field even while a tooltip is open" {
  tab = open_tab("/")
  tab.focus("Phrase")
  tab.hover(css(".summary div:nth-child(2)"))
  wait(400ms)
  expect tab.is_visible(css("[role=tooltip]"))
  tab.press("escape")
  expect tab.is_focused(css("#chart"))
}

test "the keyboard can find out what the beginner's way is" {
  tab = open_tab("/")
  tab.press_in("Speed", "tab")
  wait(400ms)
  expect text(tab, "[role=tooltip]").starts_with("The travel if every note")
}
