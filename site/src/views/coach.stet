// Suggests the next thing to try, and says what the last one showed.
import ../rules/discoveries { Discovery, Progress }

pub view Coach(progress: Progress) {
  <div class="coach">
    <div role="status">
      if progress.found.last() is some(latest) {
        <p class="lesson"><b>"✓ {latest.title}."</b>" {latest.lesson}"</p>
      } else {
        <p class="lesson">"The slide sets a ladder of notes, and your lips choose a rung."</p>
      }
      if progress.next() is some(next) {
        <p class="task"><b>"Try this."</b>" {next.task}"</p>
      } else {
        <p class="task"><b>"You've found them all."</b>" Now play the lit notes of a phrase."</p>
      }
    </div>
    <div class="tally">
      <div>
        for discovery in Discovery.all {
          is_found = progress.found.has(discovery)
          <i
            role="img"
            tabindex="0"
            aria-label="{discovery.title}, {if is_found { "discovered" } else { "to discover" }}"
            class.found={is_found}
            data-tip="{discovery.title}. {if is_found { discovery.lesson } else { discovery.task }}"
          ></i>
        }
      </div>
      "{progress.found.size} of {Discovery.all.size} discovered"
    </div>
  </div>
}
