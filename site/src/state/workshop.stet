// The design that's being worked on, and the plan that follows from it.
import ../planning/planner
import ../rules/songbook { Piece }

pub var design = Piece.ode.original()
pub live plan = planner.plan(@design.floor, @design.tune)
