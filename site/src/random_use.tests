// These keep the real speaker. A reload silences a sounding note, and Chromium can't call a test's
// fake as the page unloads.
import test_tabs { open_tab, wait }
import ./helpers { is_blowing }

with test_tabs

test "random use doesn't break the page" {
  set_time_limit(120s)
  tab = open_tab("/")
  tab.set_frame_rate(10)
  tab.run_random_steps(40)
}

test "the page can be reloaded while a note sounds" {
  tab = open_tab("/#phrase=C3---")
  tab.click("Play")
  wait(250ms)
  expect is_blowing(tab)
  tab.reload()
  expect not is_blowing(tab) and tab.value("Phrase") == "C3---"
}
