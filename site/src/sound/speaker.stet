// Runs the synthesizer on the browser's audio thread.
import browser
import sound
import ./synth { Synth, Tone }

// This is a port so that a page test can hear what's played.
pub port Speaker {
  // A browser only lets sound start at a press, so call this there if the first note comes later.
  prepare()
  play(tone: Tone)
}

pub data BrowserSpeaker {}

pub BrowserSpeaker is Speaker {
  fn prepare(self) { start_audio() }
  fn play(self, tone: Tone) { request(tone) }
}

// A phone keeps sound asleep until the end of the first touch.
pub type Status = asleep | awake | unavailable

pub var status = Status.asleep
var audio: AudioContext? = none
var wanted = Tone {}

fn request(tone: Tone) {
  if tone.breath != @wanted.breath { start_audio() }
  @wanted = tone
}

fn start_audio() {
  if @audio is none {
    if window.supports("AudioContext") { @audio = AudioContext() } else { @status = :unavailable }
  }

  if @audio is some(context) and @status == :asleep { wake(context) }
}

action wake(context: AudioContext) {
  restart if running

  await context.resume() catch _ { @status = :unavailable }
}

task feed_synth {
  run while @audio is not none

  context = @audio else return
  rate = F64(context.sample_rate)
  var (node, kept) = await sound.keep(context, () => Synth(rate), Synth.fill) else {
    @status = :unavailable
    return
  }

  node.connect(context.destination)
  context.on_statechange(_ => read_status(context))
  read_status(context)
  loop {
    tone = @wanted
    await kept.run((edit it) => it.play(tone))
    await until @wanted != tone
  }
}

fn read_status(context: AudioContext) {
  @status = if context.state == :running { :awake } else { :asleep }
}
