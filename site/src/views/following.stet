// Scrolls the page to the sounding note while a phrase plays, until the player scrolls or zooms.
import browser
import ../state/player

// Where this file last left the page, or none once the player has moved it.
var left_at: F64? = none

task follow_the_phrase {
  run while player.is_playing_phrase

  @left_at = window.scroll_y
  window.on_scroll(_ => notice_scrolling())
  if window.visual_viewport is some(screen) { screen.on_resize(_ => notice_zoom()) }

  // A phone that's turned lays the page out again, which can scroll it too.
  window.on_resize(_ => show_sounding_note())
  loop {
    shown = player.current_entry
    notice_scrolling()
    show_sounding_note()
    await until player.current_entry != shown
  }
}

// A wheel, a finger, a key and the scroll bar have only this in common, that the page has moved.
fn notice_scrolling() {
  if @left_at is some(top) and (window.scroll_y - top).abs() >= 1.0 { @left_at = none }
}

// Stop sticks to the top of the window, but a zoomed screen shows only a part of the window, so it
// couldn't follow the notes without losing Stop. Only such a screen can be dragged sideways.
fn notice_zoom() {
  screen = window.visual_viewport else return
  if screen.width + 1.0 < F64(document.element("main").scroll_width) { @left_at = none }
}

// The next note is brought in too if there's room, since a smear reaches it before its beat.
fn show_sounding_note() {
  notice_zoom()
  if @left_at is none { return }
  if player.current_entry is some(entry) {
    for i in [entry + 1, entry] {
      cell = document.get_element_by_id("entry-{i}") else continue
      cell.scroll_into_view(block: :nearest, behavior: :instant)
    }
  }

  @left_at = window.scroll_y
}
