// Runs the synthesizer on the browser's audio thread.
import browser
import sound
import ./synth { Synth, Tone }

// A browser that has no sound card may never answer a request to wake.
const longest_waking = 3s

// This is a port so that a page test can hear what's played.
pub port Speaker {
  // A browser only lets sound start at a press, so call this there if the first note comes later.
  prepare()
  // Returns once a tone would be heard at once, or else when it's known that none will be.
  wait_for_sound() within forever
  play(tone: Tone)
}

pub data BrowserSpeaker {}

pub BrowserSpeaker is Speaker {
  fn prepare(self) { start_audio() }

  fn wait_for_sound(self) -> Speaker.wait_for_sound {
    await settle()
    :ok
  }

  fn play(self, tone: Tone) { request(tone) }
}

// A phone keeps sound asleep until the end of the first touch.
pub type Status = off | loading | asleep | awake | unavailable

pub var status = Status.off
var audio: AudioContext? = none
var wanted = Tone {}

fn request(tone: Tone) {
  if tone.breath != @wanted.breath { start_audio() }
  @wanted = tone
}

fn start_audio() {
  if @status == :off {
    if not window.supports("AudioContext") { return give_up() }
    @audio = AudioContext()
    @status = :loading
  }

  if @audio is some(context) and @status != :awake { wake(context) }
}

// Sound that came after this would join a phrase in the middle.
fn give_up() {
  wake.stop()
  if @audio.take() is some(context) { close(context) }
  @status = :unavailable
}

action close(context: AudioContext) {
  overlap if running

  await context.close() catch _ {}
}

fn settle() {
  await until @status != :loading
  if @status != :asleep { return }
  await race(() => await until @status != :asleep, () => await sleep(longest_waking))
  if @status == :asleep { give_up() }
}

action wake(context: AudioContext) {
  restart if running

  await context.resume() catch _ { give_up() }
}

task feed_synth {
  run while @audio is not none

  context = @audio else return
  rate = F64(context.sample_rate)
  var (node, kept) = await sound.keep(context, () => Synth(rate), Synth.fill) else {
    return give_up()
  }

  // It isn't ready until the audio thread has answered.
  node.connect(context.destination)
  await kept.run((edit it) => it.play(Tone {}))
  context.on_statechange(_ => read_status(context))
  read_status(context)
  loop {
    tone = @wanted
    await kept.run((edit it) => it.play(tone))
    await until @wanted != tone
  }
}

fn read_status(context: AudioContext) {
  @status = if context.state == :running { :awake } else { :asleep }
}
