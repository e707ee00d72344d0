// What the adviser suggests.
import icons { Icon }
import ../planning/advice { Advice, Remedy }
import ../rules/tune { beats_per_minute }
import ../state/adviser
import ../state/playback
import ../state/workshop
import ./geometry { center_of }

pub view Remedies() {
  <div class="hint">
    match adviser.hint {
      :unasked => <button on.click={adviser.ask_for_hint()}>
        <Icon name={icons.lightbulb}/>"Suggest a move"
      </button>
      :looking if playback.is_playing => <button disabled>"Waiting for the show to stop…"</button>
      :looking => <button disabled aria-busy="true">"Trying other floor plans…"</button>
      :found(offer) => <Offer offer={offer}/>
      :stumped => <button disabled>"Found no single move that helps"</button>
    }
  </div>
  <div class="remedies" role="group" aria-label="What else would help">
    for i, offer in adviser.offers key i { <Offer offer={offer}/> }
  </div>
}

view Offer(offer: Advice) {
  <button on.click={workshop.change(design => offer.remedy.apply(edit design))}>
    "{label_of(offer.remedy)} "
    <small>
      if offer.clunks_left == 0 {
        "no clunks left"
      } else {
        "{offer.clunks_left.with_noun("clunk", "clunks")} left"
      }
    </small>
  </button>
}

fn label_of(remedy: Remedy) -> Text {
  match remedy {
    :slow_down(pace) => "Slow to {beats_per_minute(pace)}"
    :add(equipment) => "+1 {equipment.name}"
    :move(_, _) => "Make the marked move"
  }
}

// This goes in the picture of the warehouse.
pub view HintArrow() {
  if adviser.hint is :found(offer) and offer.remedy is :move(from, to) {
    (start, end) = (center_of(from), center_of(to))
    <g class="hint-arrow">
      <marker
        id="arrowhead"
        viewBox="0 0 4 4"
        refX="2"
        refY="2"
        markerWidth="4"
        markerHeight="4"
        orient="auto"
      >
        <path d="M 0 0 L 4 2 L 0 4 Z"/>
      </marker>
      <line x1={start.x} y1={start.y} x2={end.x} y2={end.y} marker-end="url(#arrowhead)"/>
      <rect x="-26" y="-26" width="52" height="52" rx="8" transform={end.transform()}/>
    </g>
  }
}
