// The court's trumpeter.
import browser
import storage

pub type Tune = coronation | opening | triumph | dirge

const beat_seconds = 0.11

// A browser allows sound only after a click or a key press, so `warm_up` makes this then.
var audio: AudioContext? = none

live muting = storage.slot("muted", false)
pub live is_muted = @muting.value

pub fn toggle() {
  @muting.set(not @is_muted)
  warm_up()
}

pub fn warm_up() {
  if @is_muted { return }
  if @audio is none and window.supports("AudioContext") { @audio = AudioContext() }
}

// Each note is a pitch in hertz and a length in beats.
table notes(tune: Tune) -> List<(F64, F64)> {
  :coronation => [(392.0, 1.0), (523.3, 3.0)]
  :opening    => [(1046.5, 1.0), (1318.5, 1.0), (1568.0, 4.0)]
  :triumph    => [(392.0, 1.0), (523.3, 1.0), (659.3, 1.0), (784.0, 3.0), (659.3, 1.0), (784.0, 7.0)]
  :dirge      => [(261.6, 3.0), (246.9, 3.0), (233.1, 3.0), (220.0, 8.0)]
}

pub fn play(tune: Tune) {
  if @is_muted { return }
  context = @audio else return
  var start = context.current_time
  for (pitch, beats) in notes(tune) {
    end = start + beats * beat_seconds
    tone = OscillatorNode(context, frequency: pitch, type: :triangle)
    volume = GainNode(context)
    volume.gain.set_value_at_time(0.16, start)
    volume.gain.exponential_ramp_to_value_at_time(0.005, end)
    tone.connect(volume)
    volume.connect(context.destination)
    tone.start(start)
    tone.stop(end)
    start = end
  }
}
