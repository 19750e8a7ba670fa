// Playing the horn from the keyboard, which it shares with the phrase field.
import browser
import ../state/player

// Whether the phrase field has the keys.
pub var is_typing = false

// Going to another window blurs the field too, but it keeps the keys for the return.
pub fn notice_focus() { @is_typing = document.active_element?.id == "phrase" }

pub fn give_to_chart() { document.element("div#chart").focus(prevent_scroll: true) }

fn leave_field_at_escape(event: KeyboardEvent) {
  if @is_typing and event.key == "Escape" and not event.is_composing { give_to_chart() }
}

// This listens ahead of the tooltips, since one that's open keeps Escape from the field.
task hear_escape {
  window.on_keydown(event => leave_field_at_escape(event), capture: true)
}

pub fn play(event: KeyEvent) {
  breathe(event)
  steer(event)
}

pub fn breathe(event: KeyEvent) {
  if event.key != " " or is_shortcut(event) { return }
  event.prevent_default()
  if not event.repeat { player.start_breath(:key) }
}

// A Mac doesn't report a key that's let go while Command is down.
pub fn release(event: KeyEvent) {
  if event.key is " " | "Meta" { player.end_breath(:key) }
}

pub fn steer(event: KeyEvent) {
  if is_shortcut(event) { return }
  match event.key {
    "ArrowLeft" if event.shift => player.nudge(outward: -1)
    "ArrowRight" if event.shift => player.nudge(outward: 1)
    "ArrowUp" if event.shift => player.nudge(tighter: 1)
    "ArrowDown" if event.shift => player.nudge(tighter: -1)
    "ArrowLeft" => player.step_slide(:inward)
    "ArrowRight" => player.step_slide(:outward)
    "ArrowUp" => player.step_lips(1)
    "ArrowDown" => player.step_lips(-1)
    else => return
  }

  event.prevent_default()
}

fn is_shortcut(event: KeyEvent) -> Bool { event.ctrl or event.alt or event.meta }
