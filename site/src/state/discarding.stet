// The two ways to throw work away. Each asks first, if any of it is the player's own.
import widgets/dialog
import ../rules/chord { rest }
import ../rules/design { Design }
import ./workshop

pub action clear_notes() {
  skip if running

  (piece, tune) = (workshop.piece, workshop.design.tune)
  if tune.note_count() > 0 and tune.notes != piece.original().tune.notes {
    is_agreed = await dialog.confirm(
      "Clear the notes of “{piece.title}”?",
      detail: "This will erase its {tune.note_count().with_noun("note", "notes")}.",
      accept: "Clear",
      decline: "Keep the notes",
      is_destructive: true,
    )
    if not is_agreed { return }
  }

  workshop.change(design => design.tune.notes.fill(rest))
}

pub action start_over() {
  skip if running

  piece = workshop.piece
  if workshop.design != piece.original() {
    is_agreed = await dialog.confirm(
      "Start “{piece.title}” over?",
      detail: "You'll lose your changes to its {differences(workshop.design, piece.original())}.",
      accept: "Start over",
      decline: "Keep my changes",
      is_destructive: true,
    )
    if not is_agreed { return }
  }

  workshop.change(design => design = piece.original())
}

// Such as "notes, floor and tempo".
fn differences(design: Design, original: Design) -> Text {
  var parts = List<Text>()
  if design.tune.notes != original.tune.notes { parts.push("notes") }
  if design.floor != original.floor { parts.push("floor") }
  if design.tune.pace != original.tune.pace { parts.push("tempo") }
  if design.tune.is_swung != original.tune.is_swung { parts.push("swing") }
  last = parts.pop() else panic("the designs differ")
  if parts.is_empty() { last } else { "{parts.join(", ")} and {last}" }
}
