// The songbook's tabs, and the challenge for the piece that's open.
import icons { Icon }
import router
import widgets/tabs
import ../rules/design { Design }
import ../rules/songbook { Piece }
import ../rules/tune { beats_per_minute }
import ../state/workshop
import ./scrolling { reveal_sideways }

// On a phone the tabs scroll sideways, and a turn of the phone can hide the open one. If it was
// swiped away, it's brought back to show a new star, or when a link opens it again.
task keep_open_tab_in_view {
  restart on workshop.piece, workshop.mastered, router.fragment()

  loop {
    await next_draw()
    reveal_sideways("nav [role=tablist]", "[aria-selected=true]")
    await Window.wait_for(["resize"])
  }
}

pub view PieceTabs() {
  <tabs.Tabs
    id="pieces"
    aria-label="Pieces"
    items={Piece.all}
    selected={workshop.piece}
    on.select={workshop.open(value)}
  >
    view label(piece) {
      <span class="title">
        {piece.title}
        if workshop.mastered.has(piece) {
          <span class="star" role="img" aria-label="mastered">" ★"</span>
        }
      </span>
    }
  </tabs.Tabs>
}

pub view Challenge() {
  live is_met = workshop.piece.is_mastered_by(workshop.plan.show)

  <p class="challenge" class.met={@is_met}>
    <Icon name={icons.star}/>
    <span>
      if @is_met {
        <b>"Challenge met! "</b> "This floor rings the song {terms_of(workshop.design)}."
      } else {
        terms = terms_of(workshop.piece.original())
        <b>"Challenge: "</b> "find a floor plan that rings the song {terms}."
        if workshop.design.tune.is_swung { " Swing has to be off." }
      }
    </span>
  </p>
}

fn terms_of(design: Design) -> Text {
  robots = design.floor.count(:dock).with_noun("robot", "robots")
  hammers = design.floor.count(:hammer).with_noun("hammer", "hammers")
  "at tempo {beats_per_minute(design.tune.pace)} with {robots} and {hammers}"
}
