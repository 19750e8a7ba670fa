import test_tabs { css, open_tab, wait }
import ./helpers { QuietSpeaker, note, point_at_dot }
import ./sound/speaker { Speaker }
import ./sound/synth { Tone }
import ./state/sheet { Example }

fn sounding() -> Tone? { Speaker.play.calls.last()?.args.tone }

test "the speaker gets the note that's blown, as hard as the slider says"
    with test_tabs, Speaker = QuietSpeaker {} {
  tab = open_tab("/")
  tab.type("Breath", "40")
  tab.point_at(css("#chart"), 5.0, helpers.dot(tab, 3, 1).1 + 10.0)
  expect sounding() == Tone {}
  tab.pointer_down()
  wait(500ms)
  expect sounding() == Tone { pitch: 3 * 58_273, harmonic: 3, breath: 40 }
  tab.pointer_up()
  expect sounding() == Tone {}
}

test "the speaker gets a bend while it lasts" with test_tabs, Speaker = QuietSpeaker {} {
  tab = open_tab("/")
  tab.key_down("space")
  tab.point_at(css("#chart"), 5.0, (helpers.dot(tab, 4, 1).1 + helpers.dot(tab, 5, 1).1) / 2.0)

  // The lips are half a rung sharp, and the note follows by a quarter of that.
  expect ((sounding()?.pitch else 0) - 58_273 * 4125 / 1000).abs() < 500
  wait(450ms)
  expect sounding() == Tone { pitch: 4 * 58_273, harmonic: 4, breath: 70 }
}

test "letting go of a key that a performance took over from doesn't break its note"
    with test_tabs, Speaker = QuietSpeaker {} {
  tab = open_tab("/?phrase=F3---")
  tab.key_down("space")
  tab.click("Play")
  wait(250ms)
  tab.focus(css("#chart"))
  sent = Speaker.play.calls.size
  tab.key_up("space")
  wait(100ms)
  expect Speaker.play.calls.size == sent and sounding()?.harmonic == 3
}

test "a new phrase leaves the player's own breath alone" with test_tabs, Speaker = QuietSpeaker {} {
  tab = open_tab("/#phrase=F3")
  tab.key_down("space")
  tab.click("Taps")
  wait(1s)
  expect tab.value("Phrase") == Example.taps.text and note(tab) == "B♭3"
  expect sounding() == Tone { pitch: 4 * 58_273, harmonic: 4, breath: 70 }
  tab.key_up("space")
  expect sounding() == Tone {}
}

test "a hidden tab falls silent" with test_tabs, Speaker = QuietSpeaker {} {
  tab = open_tab("/")
  tab.key_down("space")
  expect sounding()?.breath == 70
  tab.hide()
  expect sounding() == Tone {}
}

test "the browser's audio starts with the first note" with test_tabs {
  tab = open_tab("/")
  point_at_dot(tab, 3, 1)
  tab.pointer_down()
  wait(1s)
  expect tab.texts(css(".notice")) == []
}
