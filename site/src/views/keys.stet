// Playing the horn from the keyboard.
import ../state/player

pub fn play(event: KeyEvent) {
  breathe(event)
  steer(event)
}

pub fn breathe(event: KeyEvent) {
  if event.key != " " or is_shortcut(event) { return }
  event.prevent_default()
  if not event.repeat { player.start_breath(:key) }
}

// A Mac doesn't report a key that's let go while Command is down.
pub fn release(event: KeyEvent) {
  if event.key is " " | "Meta" { player.end_breath(:key) }
}

pub fn steer(event: KeyEvent) {
  if is_shortcut(event) { return }
  match event.key {
    "ArrowLeft" if event.shift => player.nudge(outward: -1)
    "ArrowRight" if event.shift => player.nudge(outward: 1)
    "ArrowUp" if event.shift => player.nudge(tighter: 1)
    "ArrowDown" if event.shift => player.nudge(tighter: -1)
    "ArrowLeft" => player.step_slide(:inward)
    "ArrowRight" => player.step_slide(:outward)
    "ArrowUp" => player.step_lips(1)
    "ArrowDown" => player.step_lips(-1)
    else => return
  }

  event.prevent_default()
}

fn is_shortcut(event: KeyEvent) -> Bool { event.ctrl or event.alt or event.meta }
