// Where the sound comes out. It's a port, so that a test can listen in.
import browser
import ./drummer { Drummer }
import ./geometry
import ./voices

// Times are in seconds, by the speaker's own clock.
pub port Speaker {
  // A browser allows this only after a click or a key press. It's false if there can be no sound.
  switch_on() -> Bool
  now() -> F64

  // How long a sound takes to reach the ear, which is noticeable with wireless headphones.
  latency() -> F64
  book(drummer: Drummer, time: F64)
  cancel_from(time: F64)
}

pub data WebAudio {}

data Instrument { stroke: AudioBuffer, output: AudioNode }
data Rig { context: AudioContext, instruments: List<Instrument> }
data Booking { time: F64, source: AudioBufferSourceNode }

var rig: Rig? = none
var bookings: List<Booking> = []

pub WebAudio is Speaker {
  fn switch_on(self) -> Bool { start_rig() }
  fn now(self) -> F64 { context()?.current_time else 0.0 }
  fn latency(self) -> F64 { output_latency() }
  fn book(self, drummer: Drummer, time: F64) { book_stroke(drummer, time) }
  fn cancel_from(self, time: F64) { cancel_strokes(time) }
}

fn context() -> AudioContext? { @rig?.context }

// Older versions of Safari don't report this.
fn output_latency() -> F64 {
  audio = context() else return 0.0
  if audio.supports("outputLatency") { audio.output_latency } else { 0.0 }
}

fn start_rig() -> Bool {
  if @rig is none and window.supports("AudioContext") { @rig = build_rig() }
  resume()
  @rig is not none
}

// A phone suspends the sound for a call, and doesn't always bring it back.
action resume() {
  overlap if running

  if context() is some(audio) { await audio.resume() }
}

fn book_stroke(drummer: Drummer, time: F64) {
  ready = @rig else return
  instrument = ready.instruments[drummer.seat()]
  source = AudioBufferSourceNode(ready.context, buffer: instrument.stroke)
  source.connect(instrument.output)
  source.start(time)

  now = ready.context.current_time
  @bookings.retain(booking => booking.time >= now)
  @bookings.push(Booking { time, source })
}

fn cancel_strokes(time: F64) {
  for booking in @bookings {
    if booking.time >= time { booking.source.disconnect() }
  }

  @bookings.retain(booking => booking.time < time)
}

fn build_rig() -> Rig {
  audio = AudioContext()
  mix = build_mix(audio)
  var instruments = List<Instrument>()
  for drummer in Drummer.all {
    // Each is heard from the side that they sit on.
    output = StereoPannerNode(audio, pan: geometry.polar(0.5, geometry.seat_angle(drummer)).x)
    output.connect(mix)
    instruments.push(Instrument {
      stroke: buffer_of([voices.stroke(drummer)], F64(voices.sample_rate)),
      output,
    })
  }

  Rig { context: audio, instruments }
}

// Adds a little echo, and keeps six hits at once from clipping.
fn build_mix(audio: AudioContext) -> AudioNode {
  mix = GainNode(audio, gain: 0.6)

  // A convolver insists on the device's own rate. Its echo is noise, which sounds alike at any.
  room =
    ConvolverNode(audio, buffer: buffer_of([voices.echo(0), voices.echo(1)], audio.sample_rate))
  echo = GainNode(audio, gain: 0.25)
  limiter =
    DynamicsCompressorNode(audio, threshold: -6, knee: 3, ratio: 20, attack: 0.001, release: 0.08)
  mix.connect(limiter)
  mix.connect(room)
  room.connect(echo)
  echo.connect(limiter)
  limiter.connect(audio.destination)
  mix
}

fn buffer_of(channels: [List<F32>], sample_rate: F64) -> AudioBuffer {
  buffer = AudioBuffer(
    length: channels[0].size,
    number_of_channels: channels.size,
    sample_rate: sample_rate,
  )
  for channel, samples in channels { buffer.copy_to_channel(samples, channel) }
  buffer
}
