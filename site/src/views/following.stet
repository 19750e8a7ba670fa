// Scrolls the page to the sounding note while a phrase plays, until the player scrolls by hand.
import browser
import ../state/player

// Where this file last left the page, or none once the player has moved it.
var left_at: F64? = none

task follow_the_phrase {
  run while player.is_playing_phrase

  @left_at = window.scroll_y
  window.on_scroll(_ => notice_scrolling())

  // A phone that's turned lays the page out again, which can scroll it too.
  window.on_resize(_ => show_sounding_note())
  loop {
    shown = player.current_entry
    notice_scrolling()
    show_sounding_note()
    await until player.current_entry != shown
  }
}

// A wheel, a finger, a key and the scroll bar have only this in common, that the page has moved.
fn notice_scrolling() {
  if @left_at is some(top) and (window.scroll_y - top).abs() >= 1.0 { @left_at = none }
}

// The next note is brought in too if there's room, since a smear reaches it before its beat.
fn show_sounding_note() {
  if @left_at is none { return }
  if player.current_entry is some(entry) {
    for i in [entry + 1, entry] {
      cell = document.get_element_by_id("entry-{i}") else continue
      cell.scroll_into_view(block: :nearest, behavior: :instant)
    }
  }

  @left_at = window.scroll_y
}
