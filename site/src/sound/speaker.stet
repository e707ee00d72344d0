// Plays sounds through Web Audio. It's behind a port so that tests can hear what the page plays.
import browser
import ./sounds { Sound }
import ./synthesis

pub port Speaker {
  // A browser allows sound only once this has been called from a click or a key press.
  wake()

  // The sounds all start at the same instant.
  play(sounds: [Sound], delay_seconds: F64)
}

pub data WebAudio {}

type Room { context: AudioContext, input: GainNode }

var room: Room? = none
var buffers = Map<Sound, AudioBuffer>()

pub WebAudio is Speaker {
  fn wake(self) { open_room() }
  fn play(self, sounds: [Sound], delay_seconds: F64) { start(sounds, delay_seconds) }
}

action open_room() {
  overlap if running

  if @room is none and window.supports("AudioContext") { @room = build_room() }
  opened = @room else return

  // If the browser refuses, the show goes on in silence, and the next press asks again.
  await opened.context.resume() catch _ { return }
}

fn build_room() -> Room {
  context = AudioContext()
  rate = context.sample_rate.to_int() else synthesis.sample_rate
  echoes = [synthesis.room_echo(rate, 1), synthesis.room_echo(rate, 2)]
  impulse = AudioBuffer(length: echoes[0].size, number_of_channels: 2, sample_rate: rate)
  for channel, echo in echoes { impulse.copy_to_channel(echo, channel) }

  input = GainNode(context, gain: 0.8)
  send = GainNode(context, gain: 0.6)
  reverb = ConvolverNode(context, buffer: impulse)
  limiter = DynamicsCompressorNode(context, threshold: -6, knee: 6, ratio: 12)
  input.connect(limiter)
  input.connect(send)
  send.connect(reverb)
  reverb.connect(limiter)
  limiter.connect(context.destination)
  Room { context, input }
}

fn start(sounds: [Sound], delay_seconds: F64) {
  opened = @room else return
  when = opened.context.current_time + delay_seconds

  // Sounds that start together share the loudness of one, so that a chord doesn't distort.
  volume = GainNode(opened.context, gain: 1.0 / F64(sounds.size).sqrt())
  volume.connect(opened.input)

  // Working out a sound's samples takes time, so none starts until they're all ready.
  var sources = List<AudioBufferSourceNode>()
  for sound in sounds {
    source = AudioBufferSourceNode(opened.context, buffer: buffer_for(sound))
    source.connect(volume)
    sources.push(source)
  }

  for source in sources { source.start(when) }
}

fn buffer_for(sound: Sound) -> AudioBuffer {
  if @buffers.get(sound) is some(buffer) { return buffer }
  samples = synthesis.samples_of(sound)
  buffer = AudioBuffer(length: samples.size, sample_rate: synthesis.sample_rate)
  buffer.copy_to_channel(samples, 0)
  @buffers[sound] = buffer
  buffer
}
