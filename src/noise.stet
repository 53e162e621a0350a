// The noise in daily positions: white noise, flicker noise that wanders over weeks and years, and a
// random walk that never comes back. A fit that ignored the wandering would take it for real terms,
// and be far too sure of its speeds.
//
// The wandering is modeled as a sum of Gauss-Markov processes. A Kalman filter turns such a series
// into independent values, and steps over gaps without filling them in.

// Both are variances, as multiples of the white noise's: `flicker` of each of its four processes,
// and `walk` of one day's step.
pub data Noise { flicker: F64, walk: F64 }

// This is about what real stations show.
pub const typical_noise = Noise { flicker: 0.25, walk: 0 }

// How many days each process remembers. The first four are spaced evenly in logarithm, which gives
// flicker's 1/f spectrum. The last outlasts any record, which makes it a random walk.
const memories: PerProcess = [2, 16, 128, 1024, walk_memory]
const walk_memory = 100_000.0
const process_count = 5

fn Noise.variances(self) -> PerProcess {
  [@flicker, @flicker, @flicker, @flicker, @walk * walk_memory / 2]
}

type PerProcess = [F64; process_count]

// What the filter does on one observed day.
type Step { decay: PerProcess, gain: PerProcess, deviation: F64 }

pub type Filter { steps: List<Step> }

// `days` are in order.
pub fn Filter.new(days: [F64], noise: Noise) -> Filter {
  variances = noise.variances()
  var steps = List<Step>()
  var covariance = [[0.0; process_count]; process_count]
  var previous_day = -F64.infinity()
  for day in days {
    var decay = [0.0; process_count], gain = [0.0; process_count]
    for i, memory in memories { decay[i] = ((previous_day - day) / memory).exp() }
    for i in 0..process_count {
      for j in 0..process_count { covariance[i][j] *= decay[i] * decay[j] }
      covariance[i][i] += variances[i] * (1 - decay[i] * decay[i])
    }

    variance = 1 + covariance.sum(row => row.sum())
    for i, row in covariance { gain[i] = row.sum() / variance }
    for i in 0..process_count {
      for j in 0..process_count { covariance[i][j] -= gain[i] * gain[j] * variance }
    }

    steps.push(Step { decay, gain, deviation: variance.sqrt() })
    previous_day = day
  }

  Filter { steps }
}

// Returns how far each value is from what the earlier ones predict. For noise, the results are
// independent, and have the white noise's variance.
pub fn Filter.whiten(self, take values: List<F64>) -> List<F64> {
  require values.size == @steps.size

  var state = [0.0; process_count]
  for at, step in @steps {
    var surprise = values[at]
    for i in 0..process_count {
      state[i] *= step.decay[i]
      surprise -= state[i]
    }

    for i in 0..process_count { state[i] += step.gain[i] * surprise }
    values[at] = surprise / step.deviation
  }

  values
}

// Returns the logarithm of the determinant of the noise's covariance.
pub fn Filter.log_determinant(self) -> F64 { @steps.sum(step => 2 * step.deviation.ln()) }
