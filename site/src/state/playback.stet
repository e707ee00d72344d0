// Where the performance has got to.
import ../rules/tune { lead_in, ticks_per_second }
import ../sound/sounds { Sound, has_latch_at, note_at }
import ../sound/speaker { Speaker }
import ./workshop

// The last chime is given this many ticks to die away.
const afterglow = 12

// Frames come a little after each tick. A sound is delayed by the rest of this many seconds, so
// that the rhythm stays even.
const latency = 0.035

pub var is_muted = false

pub live is_playing = workshop.session.is_playing
pub live tick = workshop.session.tick

// In ticks, from the start of the lead-in.
pub live time = F64(@tick) + workshop.session.share

// This is negative during the lead-in.
pub live beat = (@tick - lead_in).floor_div(workshop.design.tune.pace)

live end = F64(workshop.plan.show.last_tick() + afterglow)
pub live is_over = @time >= @end

pub fn toggle() {
  Speaker.wake()
  if @is_over { workshop.rewind() }
  workshop.set_playing(not @is_playing)
}

// Jumps to the moment at which a beat is struck.
pub fn go_to(beat: Int) {
  workshop.seek(workshop.design.tune.tick_of(beat))
  audition(beat)
}

// Sounds one beat as it will be in the show, so a note that can't be delivered is a clunk here too.
pub fn audition(beat: Int) {
  sound = note_at(workshop.plan.show, workshop.design.tune.tick_of(beat)) else return
  Speaker.wake()
  play(sound, 0.0)
}

pub fn toggle_mute() { @is_muted = not @is_muted }

task perform {
  run while @is_playing

  var last_frame = await Window.next_frame()
  while not @is_over {
    now = await Window.next_frame()
    advance((now - last_frame) / 1000.0 * F64(ticks_per_second))
    last_frame = now
  }

  workshop.set_playing(false)
}

fn advance(ticks: F64) {
  if not workshop.advance(ticks) { return }

  delay = max(0.0, latency - workshop.session.share / F64(ticks_per_second))
  if note_at(workshop.plan.show, @tick) is some(sound) { play(sound, delay) }
  if has_latch_at(workshop.plan.show, @tick) { play(:latch, delay) }
}

fn play(sound: Sound, delay_seconds: F64) {
  if not @is_muted { Speaker.play(sound, delay_seconds) }
}
