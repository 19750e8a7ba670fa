// The phrase is kept in the address, for a reload, a link and Back.
import random
import test_tabs { open_tab, wait }
import ./helpers { QuietSpeaker, open_page, text }
import ./sound/speaker { Speaker }
import ./state/sheet { Example }

with test_tabs, Speaker = QuietSpeaker {}

test "the address keeps the phrase, for a reload or for a friend" {
  tab = open_page("F#3 - B♭3 & .")
  wait(1s)
  friend = open_tab(tab.address(), browser: "friend")
  expect friend.value("Phrase") == "F#3 - B♭3 & ."
  tab.reload()
  expect text(tab, ".score .note small") == "F♯3 | B♭3"
}

test "a phrase that was cleared is still empty after a reload" {
  tab = open_tab("/?phrase=F3")
  tab.type("Phrase", "")
  wait(1s)
  tab.reload()
  expect tab.value("Phrase") == ""
}

test "a phrase that has only just been typed survives a reload" {
  tab = open_page("F3 G3 A3")
  tab.reload()
  expect tab.value("Phrase") == "F3 G3 A3"
}

test "Back returns to a phrase that an example replaced" {
  tab = open_page("F3 G3 A3")
  wait(1s)
  tab.click("Taps")
  wait(1s)
  tab.back()
  expect tab.value("Phrase") == "F3 G3 A3" and text(tab, ".score .note small") == "F3 | G3 | A3"
}

// Hosts refuse a request of over 8 or 16 KB, and then a reload shows an error for the page.
test "a long phrase doesn't lengthen what a reload asks of the host" {
  tab = open_tab("/?phrase=F3")
  tab.paste("Phrase", "—".repeat(1998))
  wait(1s)
  expect tab.address().cut('#').0.size <= "/?".size
}

test "an older link opens with Loop off, and no phrase is taken for the switch" {
  for (link, phrase) in [
    ("/#phrase=Bb2,C3,D3", "Bb2,C3,D3"),
    ("/?phrase=F3", "F3"),
    ("/#phrase=F3&loop", "F3&loop"),
    ("/#phrase=loop&phrase=F3", "loop&phrase=F3"),
  ] {
    tab = open_tab(link)
    expect tab.value("Phrase") == phrase and not tab.is_checked("Loop")
    tab.click("Loop")
    expect tab.value("Phrase") == phrase and tab.is_checked("Loop")
  }
}

test "a phrase in the fragment wins over one in the query, and only it can be looped" {
  for (link, phrase, is_looped) in [
    ("/?phrase=F3#phrase=G3", "G3", false),
    ("/?phrase=F3#loop&phrase=G3", "G3", true),
    ("/?phrase=F3#loop", "F3", false),
    ("/#loop", Example.blues.text, false),
  ] {
    tab = open_tab(link)
    expect tab.value("Phrase") == phrase and tab.is_checked("Loop") == is_looped
  }
}

type Edit = write(Text) | press(Example) | press_by_key(Example) | pause | reload

fn any_edit(edit rng: random.Rng) -> Edit {
  awkward: List<Text> = ["#3 ", "♭\n", "+", " %41", "&phrase=", "?😀"]
  match rng.below(7) {
    0..=2 => :write(awkward[rng.below(awkward.size)])
    3 => :press(Example.all[rng.below(Example.all.size)])
    4 => :press_by_key(Example.all[rng.below(Example.all.size)])
    5 => :pause
    else => :reload
  }
}

test "whatever is done to it, the phrase survives a reload, and Back undoes an example" {
  set_time_limit(120s)
  var rng = random.new(each(1, 2))
  tab = open_tab("/?phrase=F3")
  for _ in 0..40 {
    step = any_edit(edit rng)
    before = tab.value("Phrase")
    match step {
      :write(more) => tab.paste("Phrase", "G{more}")
      :press(example) => tab.click(example.title)
      :press_by_key(example) => tab.press_in(example.title, "enter")
      :pause => wait(1s)
      :reload => tab.reload()
    }

    if step is :pause | :reload { expect tab.value("Phrase") == before }
    if step is :press(example) | :press_by_key(example) and example.text != before {
      tab.back()
      expect tab.value("Phrase") == before
      tab.forward()
      expect tab.value("Phrase") == example.text
    }
  }
}
