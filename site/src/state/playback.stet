// Where the performance has got to.
import ../rules/tune { lead_in, ticks_per_second }
import ../sound/sounds { Sound, has_latch_at, note_at }
import ../sound/speaker { Speaker }
import ./workshop

// The last chime is given this many ticks to die away.
const afterglow = 12

// Frames come a little after each tick. A sound is delayed by the rest of this many seconds, so
// that the rhythm stays even.
const latency = 0.035

// In ticks, from the start of the lead-in.
pub var time = 0.0
pub var is_playing = false
pub var is_muted = false

pub live tick = @time.floor().to_int() else 0

// This is negative during the lead-in.
pub live beat = (@tick - lead_in).floor_div(workshop.design.tune.pace)

live end = F64(workshop.plan.show.last_tick() + afterglow)
pub live is_over = @time >= @end

pub fn toggle() {
  // A gesture that went on would change the plan while it was being played.
  workshop.finish_gesture()
  Speaker.wake()
  if @is_over { rewind() }
  @is_playing = not @is_playing
}

pub fn rewind() {
  @is_playing = false
  @time = 0.0
}

// Jumps to the moment at which a beat is struck.
pub fn go_to(beat: Int) {
  workshop.finish_gesture()
  @time = F64(workshop.design.tune.tick_of(beat))
  audition(beat)
}

// Sounds one beat as it will be in the show, so a note that can't be delivered is a clunk here too.
pub fn audition(beat: Int) {
  sound = note_at(workshop.plan.show, workshop.design.tune.tick_of(beat)) else return
  Speaker.wake()
  play(sound, 0.0)
}

pub fn toggle_mute() { @is_muted = not @is_muted }

task perform {
  run while @is_playing

  var last_frame = await Window.next_frame()
  while not @is_over {
    now = await Window.next_frame()

    // A hidden tab gets no frames. No frame goes further than a tick, so no note is passed over.
    ticks = min((now - last_frame) / 1000.0 * F64(ticks_per_second), 1.0)
    last_frame = now
    advance(ticks)
  }

  @is_playing = false
}

fn advance(ticks: F64) {
  previous = @tick
  @time += ticks
  if @tick == previous { return }

  delay = max(0.0, latency - (@time - F64(@tick)) / F64(ticks_per_second))
  if note_at(workshop.plan.show, @tick) is some(sound) { play(sound, delay) }
  if has_latch_at(workshop.plan.show, @tick) { play(:latch, delay) }
}

fn play(sound: Sound, delay_seconds: F64) {
  if not @is_muted { Speaker.play(sound, delay_seconds) }
}
