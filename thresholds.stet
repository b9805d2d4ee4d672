// How far off a sample has to be to count as bad, while spikes are told from faults. There are
// three limits, since there are three questions. They're in order, from the lowest to the highest.

import ./criteria { Criteria, whole }
import ./samples { Sample }

pub type Thresholds { pub readonly criteria: Criteria, pub readonly noise_limit: Int }

// `samples` is the whole tumble.
pub fn Thresholds.of(samples: [Sample], criteria: Criteria) -> Thresholds {
  median = whole.partition_point(limit => {
    2 * samples.count(sample => sample.error <= limit) < samples.size
  })

  // Plain noise is over three and a half times its median in one reading of 50.
  Thresholds { criteria, noise_limit: max(criteria.grade_b_error, median * 7 / 2) }
}

// Could it cost a good module its grade? If not, it doesn't matter whether it's a spike.
pub fn Thresholds.misses_grade_a(self, sample: Sample) -> Bool {
  sample.error > @criteria.grade_a_error
}

// Does it show how common spikes are? Plain noise can miss grade A, so that takes a larger error.
pub fn Thresholds.misses_grade_b(self, sample: Sample) -> Bool {
  sample.error > @criteria.grade_b_error
}

// Can it show a fault? A noisy module's readings often miss grade B, and agree with each other by
// chance. So this limit rises with the noise.
pub fn Thresholds.is_beyond_noise(self, sample: Sample) -> Bool { sample.error > @noise_limit }
