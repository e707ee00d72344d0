// Everything in the warehouse that moves during a show.
import ../rules/pitch { Pitch }
import ../state/playback
import ../state/workshop
import ./geometry { Point, center_of }
import ./motion
import ./sprites

pub view Performers() {
  live show = workshop.plan.show
  live strikes = motion.strikes_near(@show, playback.time)
  live heard = @strikes.filter(strike => strike.age >= 0.0)

  for strike in @heard key (strike.beat, strike.cue.pitch()) {
    if strike.cue is :ring(pitch, hammer) {
      <Ripple pitch={pitch} at={center_of(hammer)} share={strike.age / motion.fade}/>
    }
  }
  for robot in 0..@show.floor.count(:dock) {
    <sprites.Robot
      at={motion.robot_at(@show, robot, playback.time)}
      gaze={motion.gaze_of(@show, robot, playback.time)}
    />
  }
  for pitch in Pitch.all {
    <sprites.Chime
      pitch={pitch}
      at={motion.chime_at(@show, pitch, playback.time)}
      sway={motion.sway_of(@strikes, pitch)}
    />
  }
  for tile in @show.floor.tiles_with(:hammer) {
    <sprites.Mallet at={center_of(tile)} angle={motion.mallet_angle(@strikes, tile)}/>
  }
  for strike in @heard key (strike.beat, strike.cue.pitch()) {
    if strike.cue is :clunk(pitch) {
      <Thud
        at={motion.chime_at(@show, pitch, playback.time - strike.age)}
        share={strike.age / motion.fade}
      />
    }
  }
}

// `share` runs from 0 to 1 as an effect fades.
view Ripple(pitch: Pitch, at: Point, share: F64) {
  live spread = 1.0 - (1.0 - share).pow(3.0)

  <g
    class="ripple"
    transform={at.transform()}
    stroke={pitch.color}
    fill={pitch.color}
    opacity={(1.0 - share).pow(2.5)}
  >
    for reach in [60, 140, 240] { <circle r={28.0 + F64(reach) * @spread}/> }
  </g>
}

view Thud(at: Point, share: F64) {
  <g class="thud" transform={at.transform()} opacity={min(1.0, 2.0 * (1.0 - share).pow(2.0))}>
    <rect x="-31" y="18" width="62" height="23" rx="6"/>
    <text y="35">"clunk"</text>
  </g>
}
