// Guesses which record would make the best template. A poor guess only wastes a trial, since
// choose.stet measures the whole batch before it keeps a template.

import random
import ./plan { Plan }
import ./records { Records }
import ./rows { row_size }

// This is enough to take every record of a batch of up to 16.
const min_sample_size = 32

// A record in a sample, with the size that a new template has to beat, and the number of records
// that it stands for.
type Sampled { record: Size, size: Size, stands_for: F64 }

// Returns the sampled record that would save the others most, or none if none would save anything.
// No credit is given for what a rejected candidate would have saved too. Otherwise a large family
// whose tables cost too much would use up every trial, and hide a smaller one that pays.
pub fn propose(records: Records, plan: Plan, rejected: [Size], edit rng: random.Rng) -> Size? {
  claim if result is some(record) { record < plan.placements.size }

  var sample = draw_sample(plan, edit rng)
  for edit member in sample {
    for source in rejected {
      size = row_size(records.cells_of(member.record), records.cells_of(source), plan.sharing)
      member.size = min(member.size, size)
    }
  }

  var best: Size? = none, best_score = -F64.infinity()
  for candidate in sample {
    base = records.cells_of(candidate.record)
    var saving = 0.0
    for other in sample {
      if other.record == candidate.record { continue }
      size = row_size(records.cells_of(other.record), base, plan.sharing)
      saving += other.stands_for * F64(max(other.size - size, 0))
    }

    // As a template, the candidate has to be stored whole.
    score = saving - F64(row_size(base, records.blank(), plan.sharing) - candidate.size)
    if saving > 0.0 and score > best_score { (best, best_score) = (candidate.record, score) }
  }

  best
}

// Every pair in the sample is compared, so a square root keeps that to about the work of one trial.
// Half is drawn by size, to find a few large records that are alike. The rest is drawn evenly, so
// that one huge record can't crowd out the others.
fn draw_sample(plan: Plan, edit rng: random.Rng) -> List<Sampled> {
  claim every member in result { member.record < plan.placements.size }

  total_size = plan.placements.sum(placement => Int(placement.row.size))
  if total_size == 0 { return [] }

  half = F64(max(min_sample_size, plan.placements.size.isqrt())) / 2.0
  chance_per_record = half / F64(plan.placements.size)
  chance_per_byte = half / F64(total_size)
  var sample = List<Sampled>()
  for record, placement in plan.placements {
    chance = min(1.0, chance_per_record + chance_per_byte * F64(placement.row.size))
    if rng.chance(chance) {
      sample.push(Sampled { record, size: placement.row.size, stands_for: 1.0 / chance })
    }
  }

  sample
}
