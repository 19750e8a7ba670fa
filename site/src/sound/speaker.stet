// Runs the synthesizer on the browser's audio thread.
import browser
import sound
import ./synth { Synth, Tone }

// A browser that has no sound card may never answer a request to wake.
const longest_waking = 3s

// How long a load can take before a second press starts it afresh.
const first_patience = 4s

// This is a port so that a page test can hear what's played.
pub port Speaker {
  // Starts the sound, or tries again. Call it at a press, since a browser only allows it there.
  prepare()

  // Returns once a tone would be heard at once, or else when it's known that none will be.
  wait_for_sound() within forever
  play(tone: Tone)
}

pub data BrowserSpeaker {}

pub BrowserSpeaker is Speaker {
  fn prepare(self) { handle_press() }

  fn wait_for_sound(self) -> Speaker.wait_for_sound {
    await until_awake_or_failed()
    :ok
  }

  fn play(self, tone: Tone) { request(tone) }
}

pub table Trouble | explanation: Str {
  unsupported     | "It needs Web Audio, and an https or localhost address."
  unreachable     | "It couldn't be fetched. Check your connection, and play again."
  refused         | "The browser wouldn't start it. Play again to retry."
}

// How far the sound has got, and where it can go from there.
pub type Status =
  // Nothing has been pressed yet. A press leads to `loading`, or to `failed` with no Web Audio.
  | off
  // The synthesizer is being fetched. Once it answers, this is `asleep` or `awake`. If the fetch
  // fails, or the browser refuses to resume, it's `failed`.
  | loading
  // The synthesizer is ready, but the browser hasn't started its sound, as on a phone until the end
  // of the first touch. It's `awake` once it has, or `failed` if it refuses or keeps a phrase
  // waiting for `longest_waking`.
  | asleep
  // A tone is heard at once. The browser can put it back to `asleep`.
  | awake
  // The next press starts again, as from `off`.
  | failed(Trouble)

pub var status = Status.off

// The present try at getting sound. There's one just while `status` is loading, asleep or awake.
var audio: AudioContext? = none

// There's been another press since `audio` was made, so the connection may have come back. A load
// that then fails or is overdue starts afresh, and `status` stays at loading.
var is_pressed_again = false

var wanted = Tone {}

fn handle_press() {
  if @audio is none { return load_afresh() }
  @is_pressed_again = true
  ask_to_resume()
}

fn request(tone: Tone) {
  if tone.breath != @wanted.breath { ask_to_resume() }
  @wanted = tone
}

fn until_awake_or_failed() {
  await until @status != :loading
  if @status != :asleep { return }
  await race(() => await until @status != :asleep, () => await sleep(longest_waking))
  if @status == :asleep { give_up(:refused) }
}

// Each try needs a context of its own, since one remembers that its script failed to load. A new
// context restarts `load_and_feed_synth`, which does the fetching.
fn load_afresh() {
  has_web_audio = window.supports("AudioContext") and window.supports("AudioWorkletNode")
  if not has_web_audio or not window.is_secure_context { return give_up(:unsupported) }

  drop_audio()
  @audio = AudioContext()
  @status = :loading
  @is_pressed_again = false
  ask_to_resume()
}

// A request that's lost may never fail. The patience doubles, so that one that's only slow gets
// through however often the player presses.
task reload_if_overdue {
  run while @status == :loading

  var patience = first_patience
  loop {
    await sleep(patience)
    await until @is_pressed_again
    load_afresh()
    patience *= 2
  }
}

task load_and_feed_synth {
  restart on @audio

  context = @audio else return
  rate = F64(context.sample_rate)
  var (node, kept) = await sound.keep(context, () => Synth(rate), Synth.fill) else {
    return if @is_pressed_again { load_afresh() } else { give_up(:unreachable) }
  }

  // It isn't ready until the audio thread has answered.
  node.connect(context.destination)
  await kept.run((edit it) => it.play(Tone {}))
  context.on_statechange(_ => read_status(context))
  read_status(context)
  loop {
    tone = @wanted
    await kept.run((edit it) => it.play(tone))
    await until @wanted != tone
  }
}

fn read_status(context: AudioContext) {
  @status = if context.state == :running { :awake } else { :asleep }
}

// If the browser agrees, that's heard of through `read_status`.
action ask_to_resume() {
  restart if running

  if @audio is some(context) and @status != :awake {
    await context.resume() catch _ { give_up(:refused) }
  }
}

// The context goes too, since sound that came before the next press would join a phrase in the
// middle.
fn give_up(trouble: Trouble) {
  drop_audio()
  @status = :failed(trouble)
}

fn drop_audio() {
  ask_to_resume.stop()
  if @audio.take() is some(context) { close(context) }
}

action close(context: AudioContext) {
  overlap if running

  await context.close() catch _ {}
}
