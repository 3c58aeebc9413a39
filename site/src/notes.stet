// What each happening sounds like. The notes are all from one five-note scale, so that any shower
// of them is in tune.
import ./rules/night { Happening }
import ./rules/tree { ground_level }
import ./rules/vector { Vector }

// `pitch` is in hertz, and slides to `end_pitch`. `delay` and `length` are in seconds.
pub data Note {
  pitch: F64,
  end_pitch: F64,
  volume: F64,
  length: F64,
  delay: F64,
  is_harsh: Bool = false,
}

const middle_c = 261.63
const semitones = [0, 2, 4, 7, 9]

fn bell(step: Int, volume: F64, length: F64, delay: F64 = 0.0) -> Note {
  pitch = middle_c * (F64(step / 5 * 12 + semitones[step % 5]) / 12.0).exp2()
  Note { pitch, end_pitch: pitch, volume, length, delay }
}

// Higher in the tree is higher in the scale.
fn step_at(at: Vector) -> Int { ((ground_level - at.y) / 55.0).to_int_clamped(0, 10) }

fn crack(pitch: F64, length: F64, delay: F64) -> Note {
  Note { pitch, end_pitch: pitch / 6.0, volume: 0.14, length, delay, is_harsh: true }
}

pub fn of(happening: Happening) -> List<Note> {
  match happening {
    :bounced(at) => [bell(step_at(at) + 2, 0.05, 0.3)]
    :froze(at) => [bell(step_at(at) + 8, 0.025, 0.6)]
    :landed(_) => [bell(0, 0.03, 0.1)]
    :sealed(_) => List.filled_by(4, i => bell([5, 7, 8, 10][i], 0.1, 1.3, delay: F64(i) * 0.08))
    :snapped(_) => [crack(1400.0, 0.05, 0.0), crack(900.0, 0.07, 0.04), crack(260.0, 0.4, 0.09)]
  }
}

pub fn sunrise() -> List<Note> {
  steps = [0, 3, 5, 7, 8, 11, 12, 15]
  List.filled_by(steps.size, i => bell(steps[i], 0.07, 3.5, delay: 0.5 + F64(i) * 0.45))
}

test "a bounce rings higher the higher it is, and stays in tune far outside the tree" {
  pitches = [9000.0, 400.0, -9000.0].map(y => of(:bounced(vector.xy(0.0, y)))[0].pitch.round())
  expect pitches == [330.0, 659.0, 1319.0]
}
