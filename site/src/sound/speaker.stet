// Runs the synthesizer on the browser's audio thread.
import browser
import sound
import ./synth { Synth, Tone }

// This is a port so that a page test can hear what's played.
pub port Speaker {
  play(tone: Tone)
}

pub data BrowserSpeaker {}

pub BrowserSpeaker is Speaker {
  fn play(self, tone: Tone) { request(tone) }
}

// A phone keeps sound asleep until the end of the first touch.
pub type Status = asleep | awake | unavailable

pub var status = Status.asleep
var audio: AudioContext? = none
var wanted = Tone {}

// A browser allows sound only after a press, so the audio starts with the first note.
fn request(tone: Tone) {
  @wanted = tone
  if @audio is none and tone.breath > 0 {
    if window.supports("AudioContext") { @audio = AudioContext() } else { @status = :unavailable }
  }

  if @audio is some(context) and @status == :asleep { wake(context) }
}

action wake(context: AudioContext) {
  restart if running

  await context.resume() catch _ { @status = :unavailable }
}

task feed_synth {
  run while @audio is not none

  context = @audio else return
  rate = F64(context.sample_rate)
  var (node, kept) = await sound.keep(context, () => Synth(rate), Synth.fill) else {
    @status = :unavailable
    return
  }

  node.connect(context.destination)
  context.on_statechange(_ => read_status(context))
  read_status(context)
  loop {
    tone = @wanted
    await kept.run((edit it) => it.play(tone))
    await until @wanted != tone
  }
}

fn read_status(context: AudioContext) {
  @status = if context.state == :running { :awake } else { :asleep }
}
