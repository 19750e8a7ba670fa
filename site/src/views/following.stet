// Scrolls the page to the sounding note while a phrase plays, until the player scrolls or zooms.
import browser
import ../state/player

// This is on from each press of Play, until the player moves the page or it's too wide to follow.
var is_following = false

// How far down this file last left the page, so that any other scroll must be the player's.
var left_at = 0.0

task follow_the_phrase {
  run while player.is_playing_phrase

  @is_following = true
  @left_at = window.scroll_y
  window.on_scroll(_ => give_up_if_scrolled())
  if window.visual_viewport is some(screen) { screen.on_resize(_ => give_up_if_too_wide()) }

  // A phone that's turned lays the page out again, which can scroll it too.
  window.on_resize(_ => show_sounding_note())
  loop {
    shown = player.current_entry
    give_up_if_scrolled()
    show_sounding_note()
    await until player.current_entry != shown
  }
}

// A wheel, a finger, a key and the scroll bar have only this in common, that the page has moved.
fn give_up_if_scrolled() {
  if @is_following and (window.scroll_y - @left_at).abs() >= 1.0 { @is_following = false }
}

// The page is wider than the screen after a pinch, and also in a window that's too narrow for it,
// as a phone's own page zoom makes. Stop sticks to the top of the window, but such a screen shows
// only a part of the window, so it couldn't follow the notes without losing Stop. It's also the
// only kind that can be dragged sideways.
fn give_up_if_too_wide() {
  screen = window.visual_viewport else return
  if screen.width + 1.0 < F64(document.element("main").scroll_width) { @is_following = false }
}

// The next note is brought in too if there's room, since a smear reaches it before its beat.
fn show_sounding_note() {
  give_up_if_too_wide()
  if not @is_following { return }
  if player.current_entry is some(entry) {
    for i in [entry + 1, entry] {
      cell = document.get_element_by_id("entry-{i}") else continue
      cell.scroll_into_view(block: :nearest, behavior: :instant)
    }
  }

  @left_at = window.scroll_y
}
