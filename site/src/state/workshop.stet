// The design that's being worked on, the plan that follows from it, and how far that has played.
import json { Json }
import storage
import extra/undo as versions
import ../planning/planner
import ../rules/design { Design }
import ../rules/session { Session }
import ../rules/songbook { Piece }
import ../rules/stays { stays_in }
import ../rules/tile { Tile }

// Each piece keeps its own draft, as a design's code.
data Saved {
  last_opened: Piece = :ode,
  drafts: Map<Piece, Text> = Map(),
  mastered: List<Piece> = [],
}

Saved is Json

live saved = storage.slot("workshop", Saved {}, on.outside_change: catch_up())
pub live mastered = @saved.value.mastered

pub var piece = @saved.value.last_opened
pub var session = Session(draft_of(@piece))

// This goes up whenever a design is opened or changed, even if the change leaves it as it was.
pub var revision = 0

// A piece's steps are good only for the draft that this tab left it at.
type Past { left_at: Design, steps: versions.History<Design> = versions.History<Design>.new() }

var pasts = Map<Piece, Past>()
pub live can_undo = @pasts.get(@piece) is some(past) and past.steps.can_undo()
pub live can_redo = @pasts.get(@piece) is some(past) and past.steps.can_redo()

live settled = @session.settled
pub live pending = @session.pending
pub live design = @session.design()

// The plan is derived, so it can never be older than the design.
pub live plan = planner.plan(@design.floor, @design.tune)
pub live stays = stays_in(@plan.show)

tested claim @plan.show.floor == @design.floor and @plan.show.tune == @design.tune

pub fn draft_of(wanted: Piece) -> Design {
  Design.from_code(@saved.value.drafts.get(wanted) else "") else wanted.original()
}

pub fn open(wanted: Piece) {
  if wanted == @piece { return }
  finish_gesture()
  @piece = wanted
  @saved.change(it => it.last_opened = wanted)
  adopt(draft_of(wanted))
}

// Another tab may have saved any of the pieces.
fn catch_up() {
  for other in Piece.all {
    if @pasts.get(other) is some(past) and past.left_at != draft_of(other) {
      _ = @pasts.swap_remove(other)
    }
  }

  if draft_of(@piece) != @settled { adopt(draft_of(@piece)) }
}

// Makes a change, as one step that can be undone.
pub fn change(make_change: fn(edit Design)) {
  var next = @design
  make_change(edit next)
  if next != @settled {
    @pasts.get_or_insert(@piece, Past { left_at: @settled }).steps.record(@settled)
  }

  keep(next)
}

// Its key can be pressed during a gesture, which is then a step of its own.
pub fn toggle_swing() {
  finish_gesture()
  change(design => design.tune.is_swung = not design.tune.is_swung)
}

// During a gesture, that's the thing to undo.
pub fn undo() {
  if @pending is not none { return abandon_gesture() }
  retrace((edit steps, edit design) => steps.undo(edit design))
}

pub fn redo() {
  retrace((edit steps, edit design) => steps.redo(edit design))
}

fn retrace(take_step: fn(edit versions.History<Design>, edit Design) -> Bool) {
  // Word of another tab's save can be late, or lost.
  @saved.read_again()
  catch_up()

  var next = @settled
  if edit @pasts.get(@piece) is some(past) and take_step(edit past.steps, edit next) { keep(next) }
}

// If something is already held, as when the keys picked it up, this takes it to the tile.
pub fn begin_gesture(tile: Tile) {
  if @session.pending is none { @session.begin_gesture(tile) } else { continue_gesture(tile) }
}

pub fn continue_gesture(tile: Tile) { @session.continue_gesture(tile) }

pub fn finish_gesture() {
  if @pending is not none {
    change(_ => {})
  }
}

pub fn abandon_gesture() { @session.abandon_gesture() }

// A gesture that went on would change the plan under the robots, so these two finish it.
pub fn set_playing(is_playing: Bool) {
  finish_gesture()
  @session.set_playing(is_playing)
}

pub fn seek(tick: Int) {
  finish_gesture()
  @session.seek(tick)
}

pub fn rewind() { @session.rewind() }

pub fn advance(ticks: F64) -> Int? { @session.advance(ticks) }

fn adopt(take next: Design) {
  @session.adopt(next)
  @revision += 1
}

fn keep(take next: Design) {
  adopt(next)
  if edit @pasts.get(@piece) is some(past) { past.left_at = @settled }
  (current, code) = (@piece, @settled.code())
  is_mastered = current.is_mastered_by(@plan.show)
  @saved.change(it => {
    it.drafts[current] = copy code
    if is_mastered and not it.mastered.has(current) { it.mastered.push(current) }
  })
}
