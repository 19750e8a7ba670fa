// The one horn on the page, and whoever is playing it.
import ../rules/horn { Hand, Horn }
import ../sound/speaker { Speaker }
import ../sound/synth { Tone }

// A hidden tab gets no frames, so the gap between two can be far longer than this.
const longest_frame = 100

// Several things can supply breath at once, and it lasts until all of them have let go.
pub type Breath = key | pointer(Int)

pub var trombone = Horn(Hand.on(4, 0))
var breaths: List<Breath> = []

// How hard the breath is, in percent.
pub var force = 70

live tone = if @trombone.is_blowing {
  Tone { pitch: @trombone.pitch(), harmonic: @trombone.harmonic, breath: @force }
} else {
  Tone {}
}

task sound_the_horn {
  restart on @tone

  Speaker.play(@tone)
}

pub fn set_force(percent: Int) { @force = percent }

pub fn move_to(hand: Hand) { _ = @trombone.move_to(hand) }

pub fn start_breath(breath: Breath) {
  if not @breaths.has(breath) { @breaths.push(breath) }
  @trombone.blow()
}

pub fn end_breath(breath: Breath) {
  if not @breaths.has(breath) { return }
  @breaths.retain(other => other != breath)
  if @breaths.is_empty() { @trombone.rest() }
}

pub fn fall_silent() {
  @breaths.clear()
  @trombone.rest()
}

task keep_time {
  run while @trombone.is_blowing

  var before = await frame_time()
  loop {
    now = await frame_time()
    @trombone.wait((now - before).clamp(0, longest_frame))
    before = now
  }
}

fn frame_time() -> Int { (await Window.next_frame()).round().to_int_clamped() }

// A key that's let go in another window is never reported.
task stop_when_left {
  loop {
    await Window.wait_for(["blur", "visibilitychange"])
    fall_silent()
  }
}
