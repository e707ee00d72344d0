// Where the performance has got to.
import ../rules/session { Session }
import ../rules/tune { beat_tick, ticks_per_second }
import ../sound/sounds { Sound, has_latch_at, notes_at }
import ../sound/speaker { Speaker }
import ./workshop

// The last chime is given this many ticks to die away.
const afterglow = 12

// Frames come a little after each tick. A sound is delayed by the rest of this many seconds, so
// that the rhythm stays even.
const latency = 0.035

pub var is_muted = false

pub live is_playing = workshop.session.is_playing
pub live tick = workshop.session.tick

// In ticks, from the start of the lead-in.
pub live time = F64(@tick) + workshop.session.share

// This is negative during the lead-in.
pub live beat = workshop.design.tune.beat_at(@tick)

live end = F64(workshop.plan.show.last_tick() + afterglow)
pub live is_over = @time >= @end

pub fn toggle() {
  Speaker.wake()
  if @is_over { workshop.rewind() }
  workshop.set_playing(not @is_playing)
}

// Jumps to the moment at which a beat is struck.
pub fn go_to(beat: Int) {
  workshop.seek(workshop.design.tune.tick_of(beat))
  audition(beat)
}

// Sounds one beat as it will be in the show, so a note that can't be delivered is a clunk here too.
pub fn audition(beat: Int) {
  claim before sound_note(tick, _) { tick == beat_tick((old workshop.design).tune, beat) }
  claim sound_note.calls.size == 1

  struck_at = workshop.design.tune.tick_of(beat)
  Speaker.wake()
  sound_note(struck_at, 0.0)
}

pub fn toggle_mute() { @is_muted = not @is_muted }

task perform {
  run while @is_playing

  var last_frame = await Window.next_frame()
  while not @is_over {
    now = await Window.next_frame()
    advance((now - last_frame) / 1000.0 * F64(ticks_per_second))
    last_frame = now
  }

  workshop.set_playing(false)
}

fn advance(ticks: F64) {
  // Each tick's note is sounded once, as that tick begins.
  claim before sound_note(tick, _) { last Session.advance returned begun and begun == tick }
  claim sound_note.calls.size == if Session.advance returned some(_) { 1 } else { 0 }

  reached = workshop.advance(ticks) else return
  delay = max(0.0, latency - workshop.session.share / F64(ticks_per_second))
  sound_note(reached, delay)
  sound_latch(reached, delay)
}

fn sound_note(tick: Int, delay_seconds: F64) {
  // The speaker gets just what the show has for this tick, unless the page is muted.
  spec due = notes_at((old workshop.plan).show, tick)
  claim before Speaker.play(sounds, _) { due == sounds }
  claim Speaker.play.calls.size == if due.is_empty() or old @is_muted { 0 } else { 1 }

  sounds = notes_at(workshop.plan.show, tick)
  if not sounds.is_empty() and not @is_muted { Speaker.play(sounds, delay_seconds) }
}

fn sound_latch(tick: Int, delay_seconds: F64) {
  claim before Speaker.play(sounds, _) { sounds == [Sound.latch] and not old @is_muted }

  if has_latch_at(workshop.plan.show, tick) and not @is_muted {
    Speaker.play([:latch], delay_seconds)
  }
}
