// Decides why each clunk is a clunk. The rest of the planner only records what stopped it.
import ../rules/floor { Floor }
import ../rules/pitch { Pitch }
import ../rules/show { Show }
import ../rules/tune { Note }
import ./distances { Distances }

// What stopped the planner from booking a note, given the deliveries that it had booked by then.
pub type Miss =
  // It was harmony that had been booked, and that lost a melody note.
  | taken_back
  // No robot could clear a hammer for it, and the melody was on one that its chime could go to.
  | melody_on_hammer
  // No robot could clear a hammer for it, and the melody was on none of those.
  | no_hammer
  // No robot could have made the trip in time, even alone.
  | no_time
  // One could have, but not around the others.
  | traffic
  // Its search was cut short or never begun, so any of the above might be true, or none.
  | out_of_steps

// What the player is told.
pub table Reason | excuse: Str {
  halted         | "Halted for safety"
  walled_off     | "No aisle leads there"
  taken          | "Every hammer is taken"
  gave_way       | "Gave way to the melody"
  occupied       | "No way to clear a hammer"
  too_late       | "Would arrive too late"
  jammed         | "Robots are in the way"
  crowded        | "Too crowded to work out"
}

// The first row that fits is the reason. README.md gives the player the same table.
//
// A clunk with no miss is a note that the planner promised. That takes a bug in the planner, such
// as an unsafe order, at which the show halts every robot.
pub table reason_for(miss: Miss?, is_walled_off: Bool, are_hammers_taken: Bool) -> Reason {
  none                    | _    | _    => :halted
  _                       | true | _    => :walled_off
  _                       | _    | true => :taken
  some(:taken_back)       | _    | _    => :gave_way
  some(:melody_on_hammer) | _    | _    => :gave_way
  some(:no_hammer)        | _    | _    => :occupied
  some(:no_time)          | _    | _    => :too_late
  some(:traffic)          | _    | _    => :jammed
  some(:out_of_steps)     | _    | _    => :crowded
}

// A reason for each of the show's clunks, in order. Harmony that was missed rings anyway if its
// chime happens to be up, so only the show can tell which notes need one.
pub fn explain(show: Show, distances: Distances, misses: Map<Note, Miss>) -> Map<Note, Reason> {
  walled_off = Pitch.all.filter(pitch => is_walled_off(show.floor, distances, pitch))
  Map.of(show.clunks(), note => {
    (note, reason_for(misses.get(note), walled_off.has(note.pitch), are_hammers_taken(show, note)))
  })
}

// Whether no robot can reach both the chime's shelf and a hammer.
pub fn is_walled_off(floor: Floor, distances: Distances, pitch: Pitch) -> Bool {
  (shelf, hammers) = (floor.shelf_of(pitch), floor.tiles_with(:hammer))
  not floor.tiles_with(:dock)
    .any(dock => hammers.any(hammer => distances.can_reach(dock, [shelf, hammer])))
}

// Whether each hammer rings a higher note of this note's chord.
fn are_hammers_taken(show: Show, note: Note) -> Bool {
  higher =
    show.cues[note.beat].count(cue => cue is :ring(pitch, _) and Int(pitch) > Int(note.pitch))
  higher == show.floor.count(:hammer)
}
