// The buttons that act on the whole piece.
import icons { Icon }
import widgets/menus
import ../state/discarding
import ../state/sharing
import ../state/workshop
import ./help

pub view Toolbar() {
  <button
    class="ghost icon"
    aria-label="Undo"
    data-tip="Undo"
    disabled={not workshop.can_undo}
    on.click={workshop.undo()}
  >
    <Icon name={icons.undo_2}/>
  </button>
  <button
    class="ghost icon"
    aria-label="Redo"
    data-tip="Redo"
    disabled={not workshop.can_redo}
    on.click={workshop.redo()}
  >
    <Icon name={icons.redo_2}/>
  </button>
  <button
    class="ghost icon"
    aria-label="Copy a link"
    data-tip="Copy a link"
    on.click={sharing.copy_link()}
  >
    <Icon name={icons.link}/>
  </button>
  <button class="ghost icon" aria-label="Help" data-tip="How it works" on.click={help.open()}>
    <Icon name={icons.info}/>
  </button>
  <menus.Menu class="ghost icon" aria-label="More">
    view label() { <Icon name={icons.ellipsis}/> }
    <menus.MenuItem on.click={discarding.clear_notes()}>"Clear the notes"</menus.MenuItem>
    <menus.MenuItem on.click={discarding.start_over()}>"Start this piece over"</menus.MenuItem>
  </menus.Menu>
}
