// What the page says when its sound is late or missing.
import ../sound/speaker
import ../state/player

const loading = "The sound is loading…"

// This goes over the chart, for a sound that has failed or a breath that can't be heard yet.
pub view ChartNotice() {
  if speaker.status is :failed(trouble) {
    <p class="notice" role="alert">"There's no sound. {trouble.explanation}"</p>
  } else if speaker.status == :loading and player.trombone.is_blowing {
    <p class="notice late">{loading}</p>
  } else if speaker.status == :asleep and player.trombone.is_blowing {
    <p class="notice late">"Let go and press again to turn on the sound."</p>
  }
}

// This goes by Stop while a performance waits, since on a phone the chart may have scrolled away.
pub view WaitingNotice() {
  <div class="waiting" role="status">
    if player.is_waiting { <p>{loading}</p> }
  </div>
}
