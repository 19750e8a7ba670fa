// Runs the synthesizer on the browser's audio thread.
import browser
import sound
import ./synth { Synth, Tone }

// A browser that has no sound card may never answer a request to wake.
const longest_waking = 3s

// How long a load can take before a second press starts it afresh.
const first_patience = 4s

// This is a port so that a page test can hear what's played.
pub port Speaker {
  // Starts the sound, or tries again. Call it at a press, since a browser only allows it there.
  prepare()

  // Returns once a tone would be heard at once, or else when it's known that none will be.
  wait_for_sound() within forever
  play(tone: Tone)
}

pub data BrowserSpeaker {}

pub BrowserSpeaker is Speaker {
  fn prepare(self) { start_audio() }

  fn wait_for_sound(self) -> Speaker.wait_for_sound {
    await settle()
    :ok
  }

  fn play(self, tone: Tone) { request(tone) }
}

pub table Trouble | explanation: Str {
  unsupported     | "It needs Web Audio, and an https or localhost address."
  unreachable     | "It couldn't be fetched. Check your connection, and play again."
  refused         | "The browser wouldn't start it. Play again to retry."
}

// A phone keeps sound asleep until the end of the first touch.
pub type Status = off | loading | asleep | awake | failed(Trouble)

pub var status = Status.off
var audio: AudioContext? = none
var wanted = Tone {}

// There's been a press since the present load began, so the connection may have come back since.
var is_asked_again = false

fn request(tone: Tone) {
  if tone.breath != @wanted.breath { wake() }
  @wanted = tone
}

fn start_audio() {
  if @audio is none { return open_audio() }
  @is_asked_again = true
  wake()
}

// Each try needs a context of its own, since one remembers that its script failed to load.
fn open_audio() {
  has_web_audio = window.supports("AudioContext") and window.supports("AudioWorkletNode")
  if not has_web_audio or not window.is_secure_context { return give_up(:unsupported) }

  close_audio()
  @audio = AudioContext()
  @status = :loading
  @is_asked_again = false
  wake()
}

// Sound that came before the next press would join a phrase in the middle.
fn give_up(trouble: Trouble) {
  close_audio()
  @status = :failed(trouble)
}

fn close_audio() {
  wake.stop()
  if @audio.take() is some(context) { close(context) }
}

action close(context: AudioContext) {
  overlap if running

  await context.close() catch _ {}
}

fn settle() {
  await until @status != :loading
  if @status != :asleep { return }
  await race(() => await until @status != :asleep, () => await sleep(longest_waking))
  if @status == :asleep { give_up(:refused) }
}

action wake() {
  restart if running

  if @audio is some(context) and @status != :awake {
    await context.resume() catch _ { give_up(:refused) }
  }
}

// A request that's lost may never fail. The patience doubles, so that one that's only slow gets
// through however often the player presses.
task reload_if_overdue {
  run while @status == :loading

  var patience = first_patience
  loop {
    await sleep(patience)
    await until @is_asked_again
    open_audio()
    patience *= 2
  }
}

task feed_synth {
  restart on @audio

  context = @audio else return
  rate = F64(context.sample_rate)
  var (node, kept) = await sound.keep(context, () => Synth(rate), Synth.fill) else {
    return if @is_asked_again { open_audio() } else { give_up(:unreachable) }
  }

  // It isn't ready until the audio thread has answered.
  node.connect(context.destination)
  await kept.run((edit it) => it.play(Tone {}))
  context.on_statechange(_ => read_status(context))
  read_status(context)
  loop {
    tone = @wanted
    await kept.run((edit it) => it.play(tone))
    await until @wanted != tone
  }
}

fn read_status(context: AudioContext) {
  @status = if context.state == :running { :awake } else { :asleep }
}
