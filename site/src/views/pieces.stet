// The songbook's tabs, and the challenge for the piece that's open.
import icons { Icon }
import widgets/tabs
import ../rules/songbook { Piece }
import ../rules/tune { beats_per_minute }
import ../state/workshop

pub view PieceTabs() {
  <tabs.Tabs
    id="pieces"
    aria-label="Pieces"
    items={Piece.all}
    selected={workshop.piece}
    on.select={workshop.open(value)}
  >
    view label(piece) {
      {piece.title}
      if workshop.mastered.has(piece) {
        <span class="star" role="img" aria-label="mastered">" ★"</span>
      }
    }
  </tabs.Tabs>
}

pub view Challenge() {
  live is_met = workshop.piece.is_mastered_by(workshop.plan.show)

  <p class="challenge" class.met={@is_met}>
    <Icon name={icons.star}/>
    <span>
      if @is_met {
        <b>"Challenge met! "</b> "This floor rings the song {terms_of(workshop.piece)}."
      } else {
        <b>"Challenge: "</b> "find a floor plan that rings the song {terms_of(workshop.piece)}."
      }
    </span>
  </p>
}

fn terms_of(piece: Piece) -> Text {
  floor = piece.original().floor
  robots = floor.count(:dock).with_noun("robot", "robots")
  hammers = floor.count(:hammer).with_noun("hammer", "hammers")
  "at tempo {beats_per_minute(piece.pace)} with {robots} and {hammers}"
}
