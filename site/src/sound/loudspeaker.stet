// Plays clips through the browser's Web Audio, and reads lines through its speech synthesis.
import browser
import ../cast { Role }
import ./voices
import ./clips { Clip }
import ./tape { Noise, sample_rate }

pub port Loudspeaker {
  // A browser only allows sound to start in answer to a click or a key.
  wake()
  play(clip: Clip)

  read_aloud(role: Role, words: Str)

  // A line that's waiting for its voice to start counts too.
  is_reading() -> Bool

  // Cuts off the actor or the organ, and leaves the crowd to finish.
  hush()
  hush_crowd()
  set_muted(is_muted: Bool)
}

// A clip goes into `input`, and reaches `volume` both directly and by way of the room's echo.
data Wiring { context: AudioContext, input: GainNode, volume: GainNode }

var wired: Wiring? = none
var soloist: AudioBufferSourceNode? = none

// Reactions can overlap, so they all go through this, until it's faded out and replaced.
var crowd_fader: GainNode? = none

pub data WebAudio {}

pub WebAudio is Loudspeaker {
  fn wake(self) {
    if loudspeaker.wired is none and window.supports("AudioContext") {
      loudspeaker.wired = wire_up()
    }
  }

  fn play(self, clip: Clip) {
    wiring = loudspeaker.wired else return
    if wiring.context.state != :running { resume(wiring.context) }
    recorded = clips.render(clip)
    source = AudioBufferSourceNode(wiring.context, buffer: buffer_of(recorded.left, recorded.right))
    if clip is :reaction(..) {
      source.connect(fader_for_crowd(wiring))
    } else {
      source.connect(wiring.input)
      loudspeaker.soloist = source
    }

    source.start()
  }

  fn read_aloud(self, role: Role, words: Str) {
    if not window.supports("speechSynthesis") { return }
    utterance = SpeechSynthesisUtterance(words)
    utterance.lang = "en-GB"
    utterance.pitch = voices.speaking_pitch(role) / 160.0
    window.speech_synthesis.speak(utterance)
  }

  fn is_reading(self) -> Bool {
    window.supports("speechSynthesis")
      and (window.speech_synthesis.speaking or window.speech_synthesis.pending)
  }

  fn hush(self) {
    if window.supports("speechSynthesis") { window.speech_synthesis.cancel() }
    if loudspeaker.soloist.take() is some(source) { source.stop() }
  }

  fn hush_crowd(self) {
    wiring = loudspeaker.wired else return
    fader = loudspeaker.crowd_fader.take() else return
    fader.gain.set_target_at_time(0.0, wiring.context.current_time, 0.01)
  }

  fn set_muted(self, is_muted: Bool) {
    wiring = loudspeaker.wired else return
    wiring.volume.gain.set_target_at_time(
      if is_muted { 0.0 } else { 0.8 },
      wiring.context.current_time,
      0.02,
    )
  }
}

// A phone suspends a page's sound for a call, or when it's locked.
action resume(context: AudioContext) {
  overlap if running

  await context.resume() catch _ { return }
}

fn wire_up() -> Wiring {
  context = AudioContext()
  (input, volume) = (GainNode(context), GainNode(context, gain: 0.8))
  (room, echo) = (
    ConvolverNode(context, buffer: room_response(context.sample_rate)),
    GainNode(context, gain: 0.3),
  )
  limiter = DynamicsCompressorNode(context, threshold: -6, knee: 6, ratio: 12)
  input.connect(limiter)
  input.connect(room)
  room.connect(echo)
  echo.connect(limiter)
  limiter.connect(volume)
  volume.connect(context.destination)
  Wiring { context, input, volume }
}

fn fader_for_crowd(wiring: Wiring) -> GainNode {
  if @crowd_fader is some(fader) { return fader }
  fader = GainNode(wiring.context)
  fader.connect(wiring.input)
  @crowd_fader = fader
  fader
}

fn buffer_of(left: [F64], right: [F64], rate: F64 = sample_rate) -> AudioBuffer {
  buffer = AudioBuffer(length: left.size, number_of_channels: 2, sample_rate: rate)
  buffer.copy_to_channel(left.map(sample => F32(sample)), 0)
  buffer.copy_to_channel(right.map(sample => F32(sample)), 1)
  buffer
}

// A studio's echo is close to noise that dies away in under a second. A convolver needs it at the
// context's own rate.
fn room_response(rate: F64) -> AudioBuffer {
  count = (rate * 0.8).to_int_clamped(1, 200_000)
  var noise = Noise(1957), left = List<F64>(), right = List<F64>()
  for i in 0..count {
    level = (-7.0 * F64(i) / F64(count)).exp()
    left.push(noise.between(-level, level))
    right.push(noise.between(-level, level))
  }

  buffer_of(left, right, rate: rate)
}
