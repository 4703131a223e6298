// Every sound is a few sliding tones.
import browser
import ./rules/cues { Cue }
import ./saved

var audio: AudioContext? = none

// A browser allows sound only after a click or a key press, so this is called as a day starts.
pub fn wake() {
  if @audio is none and window.supports("AudioContext") { @audio = AudioContext() }
}

// `slowness` stretches and lowers the sounds, for the replay.
pub fn play(cues: [Cue], slowness: F64 = 1.0) {
  context = @audio else return
  if saved.is_muted { return }
  for cue in cues {
    for tone in tones_of(cue) { sound(context, tone, slowness) }
  }
}

// It slides between two pitches, in hertz. Its times are in seconds.
data Tone { from: F64, to: F64, length: F64, delay: F64 = 0.0 }

fn tones_of(cue: Cue) -> List<Tone> {
  match cue {
    :bark(radius) => {
      pitch = 900.0 - F64(radius) * 16.0
      List.filled_by(2, n => Tone {
        from: pitch,
        to: pitch / 2.0,
        length: 0.13,
        delay: F64(n) * 0.15,
      })
    }
    :wind_up => [Tone { from: 240.0, to: 900.0, length: 0.9 }]
    :shake(link) => {
      pitch = 220.0 * 1.12.powi(min(link, 12))
      List.filled_by(7, n => Tone {
        from: pitch * F64(2 + n % 2),
        to: pitch / 2.0,
        length: 0.07,
        delay: F64(n) * 0.055,
      })
    }
    :stain => [Tone { from: 170.0, to: 60.0, length: 0.08 }]
    :payment => [
      Tone { from: 988.0, to: 988.0, length: 0.15 },
      Tone { from: 1319.0, to: 1319.0, length: 0.5, delay: 0.09 },
    ]
  }
}

fn sound(context: AudioContext, tone: Tone, slowness: F64) {
  start = context.current_time + tone.delay * slowness
  end = start + tone.length * slowness
  wave = OscillatorNode(context, type: :triangle)
  wave.frequency.set_value_at_time(tone.from / slowness.sqrt(), start)
  wave.frequency.exponential_ramp_to_value_at_time(tone.to / slowness.sqrt(), end)
  volume = GainNode(context)
  volume.gain.set_value_at_time(0.12, start)
  volume.gain.exponential_ramp_to_value_at_time(0.004, end)
  wave.connect(volume)
  volume.connect(context.destination)
  wave.start(start)
  wave.stop(end)
}
