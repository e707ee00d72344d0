// Where the performance has got to.
import ../rules/tune { lead_in, ticks_per_second }
import ./workshop

// The last chime is given this many ticks to die away.
const afterglow = 12

// In ticks, from the start of the lead-in.
pub var time = 0.0
pub var is_playing = false

pub live tick = @time.floor().to_int() else 0

// This is negative during the lead-in.
pub live beat = (@tick - lead_in).floor_div(workshop.design.tune.pace)

live end = F64(workshop.plan.show.last_tick() + afterglow)
pub live is_over = @time >= @end

pub fn toggle() {
  if @is_over { rewind() }
  @is_playing = not @is_playing
}

pub fn rewind() {
  @is_playing = false
  @time = 0.0
}

task perform {
  run while @is_playing

  var last_frame = await Window.next_frame()
  while not @is_over {
    now = await Window.next_frame()

    // A hidden tab gets no frames. No frame goes further than a tick, so no note is passed over.
    ticks = min((now - last_frame) / 1000.0 * F64(ticks_per_second), 1.0)
    last_frame = now
    @time += ticks
  }

  @is_playing = false
}
