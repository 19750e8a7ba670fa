// The one horn on the page, and whoever is playing it.
import ../rules/discoveries { Progress }
import ../rules/horn { Hand, Horn }
import ../rules/performance { Performance }
import ../rules/spots
import ../rules/trail { Trail }
import ../rules/tube { Slide }
import ../sound/speaker { Speaker }
import ../sound/synth

// A hidden tab gets no frames, so the gap between two can be far longer than this.
const longest_frame = 100

// How fast an arrow key moves the slide, in millimeters a millisecond.
const arm_speed = 1

// A nudge moves the slide this many millimeters, or the lips by this fraction of a rung.
const slide_nudge = 20
const nudges_per_rung = 4

// Several things can supply breath at once, and it lasts until all of them have let go.
pub type Breath = key | pointer(Int)

pub var trombone = Horn(Hand.on(4, 0))
pub var recent = Trail()
pub var progress = Progress()
var breaths: List<Breath> = []

// Where an arrow key has sent the slide, until it gets there.
var heading: Slide? = none

// The page has the horn for as long as there's a performance.
var show: Performance? = none
pub live is_performing = @show is not none
pub live is_playing_phrase = @show?.is_whole_phrase else false

// A performance doesn't begin until it can be heard, or it's known that it can't.
pub live is_waiting = delay_performance.running

// The note of the score that the performance has reached.
pub var current_entry: Int? = none

// How fast a performance goes, in percent.
pub var speed = 100

// How hard the breath is, in percent.
pub var force = 70

live tone = synth.tone_of(@trombone, @force)

task sound_the_horn {
  restart on @tone

  Speaker.play(@tone)
}

pub fn set_force(percent: Int) { @force = percent }

pub fn set_speed(percent: Int) { @speed = percent }

// A pointer that's only passing over the chart doesn't disturb a performance. Of several fingers,
// only the latest is followed, or the note would flutter between them.
pub fn point_at(hand: Hand, pointer: Int) {
  leader = @breaths.last_where(breath => breath is :pointer(_)) else Breath.pointer(pointer)
  if @is_performing or leader != :pointer(pointer) { return }
  @heading = none
  move_to(hand)
}

pub fn press_at(hand: Hand, pointer: Int) {
  stop_performing()
  @heading = none
  move_to(hand)
  start_breath(:pointer(pointer))
}

pub fn step_lips(rungs: Int) {
  stop_performing()
  move_to(Hand.on((@trombone.harmonic + rungs).clamp(1, tube.top_harmonic), @trombone.hand.slide))
}

pub fn step_slide(way: spots.Way) {
  stop_performing()
  @heading = spots.next_stop(@trombone.harmonic, @heading else @trombone.hand.slide, way)
}

// Moves the slide or the lips without the other, as a pointer can, so the note bends and cracks.
pub fn nudge(outward: Int = 0, tighter: Int = 0) {
  stop_performing()
  @heading = none
  from = @trombone.hand
  slide = from.slide + outward * slide_nudge
  lips = from.lips + tighter * tube.fundamental(from.slide) / nudges_per_rung
  move_to(Hand { slide: slide.clamp(0, tube.reach), lips: lips.clamp(horn.loosest, horn.tightest) })
}

// The lips follow the rung, so a step of the slide always makes a clean smear.
fn continue_glide(milliseconds: Size) {
  goal = @heading else return
  most = milliseconds * arm_speed
  slide = goal.clamp(@trombone.hand.slide - most, @trombone.hand.slide + most)
  move_to(Hand.on(@trombone.harmonic, slide))
  if slide == goal { @heading = none }
}

fn move_to(hand: Hand) {
  is_crack = @trombone.move_to(hand)
  @recent.follow(@trombone, is_crack: is_crack)
}

fn set_blowing(is_blowing: Bool) {
  if is_blowing { @trombone.blow() } else { @trombone.rest() }
  observe(0)
}

pub fn start_breath(breath: Breath) {
  stop_performing()
  if not @breaths.has(breath) { @breaths.push(breath) }
  Speaker.prepare()
  set_blowing(true)
}

pub fn end_breath(breath: Breath) {
  if not @breaths.has(breath) { return }
  @breaths.retain(other => other != breath)
  if @breaths.is_empty() { set_blowing(false) }
}

pub fn fall_silent() {
  @heading = none
  @show = none
  delay_performance.stop()
  @current_entry = none
  @breaths.clear()
  set_blowing(false)
}

pub fn perform(take wanted: Performance) {
  fall_silent()
  @show = wanted
  Speaker.prepare()
  delay_performance()
}

// It does nothing but last, since the performance stands still for as long as this is running.
action delay_performance() {
  restart if running

  _ = await Speaker.wait_for_sound()
}

pub fn stop_performing() {
  if @is_performing { fall_silent() }
}

fn continue_performance(milliseconds: Size) {
  if @is_waiting { return }
  edit playing = @show else return
  pose = playing.advance(milliseconds, speed: @speed) else return fall_silent()
  @current_entry = pose.entry

  // The breath stops before the hand moves and starts after it, so that neither cracks.
  if not pose.is_blowing { set_blowing(false) }
  move_to(pose.hand)
  set_blowing(pose.is_blowing)
}

// A loop gets all of a long frame, or its beat would slip for good.
fn pass(frame: Size) {
  milliseconds = min(frame, longest_frame)
  continue_performance(if @show?.has_beat_to_keep() == true { frame } else { milliseconds })
  continue_glide(milliseconds)
  @trombone.wait(milliseconds)
  @recent.wait(milliseconds)
  observe(milliseconds)
}

// What the page plays leaves a trail too, but it isn't the person's discovery.
fn observe(milliseconds: Size) {
  @recent.follow(@trombone)
  if not @is_performing { @progress.watch(@trombone, milliseconds) }
}

live is_moving =
  (@is_performing and not @is_waiting) or @trombone.is_blowing or @heading is not none

task keep_time {
  run while @is_moving or not @recent.strokes.is_empty()

  var before = await frame_time()
  loop {
    now = await frame_time()
    pass(max(now - before, 0))
    before = now
  }
}

fn frame_time() -> Int { (await Window.next_frame()).round().to_int_clamped() }

// A key that's let go in another window is never reported.
task stop_when_left {
  loop {
    await Window.wait_for(["blur", "visibilitychange"])
    fall_silent()
  }
}
