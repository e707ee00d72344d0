// Says how the plan went, why each delivery was missed, and what would help.
import ../rules/tune { beat_name }
import ../state/playback
import ../state/workshop
import ./curtain_call { CurtainCall }
import ./remedies { Remedies }

live notes = workshop.design.tune.note_count()
live clunks = workshop.plan.show.clunk_count()

pub view Report() {
  <div class="verdict" class.has-clunks={@clunks > 0}>
    <h2 aria-live="polite">{verdict()}</h2>
    if @notes > 0 {
      <span class="muted">"{@notes - @clunks} of {@notes} delivered"</span>
    }
  </div>
  if @notes == 0 {
    <p class="muted">
      "Click in the score to write a tune, and the robots will work out the rest."
    </p>
  } else if @clunks == 0 {
    <p class="muted">
      "The whole show takes {workshop.plan.show.tiles_driven().with_noun("tile", "tiles")} of driving."
    </p>
    <CurtainCall/>
  } else {
    <Misses/>
    <Remedies/>
  }
}

fn verdict() -> Text {
  if @notes == 0 { return "Nothing to deliver" }
  if @clunks == 0 { "Every note rings" } else { @clunks.with_noun("clunk", "clunks") }
}

view Misses() {
  <ul class="misses" aria-label="Missed deliveries">
    for note, reason in workshop.plan.misses key note {
      <li>
        <button class="plain" on.click={playback.go_to(note.beat)}>
          <b style.color={note.pitch.color}>{note.pitch.label}</b> " "
          <span>{beat_name(note.beat)}</span> " "
          <span class="muted">{reason.excuse}</span>
        </button>
      </li>
    }
  </ul>
}
