// Guesses which record would make the best template. choose.stet measures the whole batch before it
// keeps one, but a poor guess can still take a better one's place, or end the search early.

import random
import ./format
import ./plan { Plan }
import ./pricing { Gainers, table_price }
import ./records { Records }
import ./rows { row_size, row_size_under }
import ./tables { Tables }

// This is enough to take every record of a batch of up to 16.
const min_sample_size = 32

// A stand-in is looked for in a sample this many times as large, and only if tables have cut the
// favorite's saving by the margin. It has to beat the favorite by that too.
const stand_in_scale = 8
const stand_in_margin = 1.125

// A record in a sample, with what a new template has to beat.
type Sampled {
  record: Size,
  size: Size,       // Of its row.
  cost: Size,       // Of its row, and of its table if no other row uses that.
  stands_for: F64,  // How many of the batch's records.
}

// What a record would save as a template, if tables were free.
type Candidate { record: Size, saving: F64 }

// Returns the record that seems to save most, or none if no sampled one would make a row smaller.
// If none seems to pay for its tables, the one that saves most in rows is still worth a trial.
pub fn propose(
  records: Records,
  tables: Tables,
  plan: Plan,
  rejected: [Size],
  edit rng: random.Rng,
) -> Size? {
  claim if result is some(record) { record < plan.placements.size }

  var sample = draw_sample(records, plan, 1, edit rng)
  for source in rejected { discount(records, tables, plan, edit sample, source) }
  candidates = sample.filter_map(member => as_candidate(records, plan, sample, member))
  favorite = try candidates.max_by(candidate => candidate.saving)
  var best = favorite.record
  var best_saving = net_saving(records, tables, plan, sample, best)
  to_beat = best_saving * stand_in_margin
  if favorite.saving > to_beat and stand_in(records, plan, best) is some(record) {
    saving = net_saving(records, tables, plan, sample, record)
    if saving > to_beat { (best, best_saving) = (record, saving) }
  }

  // Counting tables is slow, so it's only done for those that could be twice as good.
  for candidate in candidates {
    if candidate.record == favorite.record or candidate.saving <= 2.0 * best_saving { continue }
    saving = net_saving(records, tables, plan, sample, candidate.record)
    if saving > best_saving { (best, best_saving) = (candidate.record, saving) }
  }

  best
}

// No credit is given for what a rejected candidate would have saved too. Otherwise a large family
// that only seems to pay would use up every trial, and hide a smaller one that does.
fn discount(records: Records, tables: Tables, plan: Plan, edit sample: [Sampled], rejected: Size) {
  for (member, cost) in costs_with(records, tables, plan, sample, rejected) {
    sample[member].cost = min(sample[member].cost, cost)
  }

  for edit member in sample {
    size = row_size(records.cells_of(member.record), records.cells_of(rejected), plan.sharing)
    member.size = min(member.size, size)
  }
}

// Returns none if the member would make no other's row smaller.
fn as_candidate(records: Records, plan: Plan, sample: [Sampled], member: Sampled) -> Candidate? {
  base = records.cells_of(member.record)
  var saving = 0.0
  for other in sample {
    if other.record == member.record { continue }
    size =
      row_size_under(other.size, records.cells_of(other.record), base, plan.sharing) else continue
    saving += other.stands_for * F64(other.size - size)
  }

  if saving == 0.0 { return none }

  // As a template, the candidate has to be stored whole.
  saving -= F64(row_size(base, records.blank(), plan.sharing) - member.size)
  Candidate { record: member.record, saving }
}

// Returns what a template would save after paying for its records' tables, or 0 if nothing.
fn net_saving(
  records: Records,
  tables: Tables,
  plan: Plan,
  sample: [Sampled],
  source: Size,
) -> F64 {
  whole = row_size(records.cells_of(source), records.blank(), plan.sharing)
  var saving = F64(plan.placements[source].row.size - whole)
  for (member, cost) in costs_with(records, tables, plan, sample, source) {
    other = sample[member]
    if other.record != source { saving += other.stands_for * F64(max(other.cost - cost, 0)) }
  }

  max(saving, 0.0)
}

// Returns the members that could gain from a template, each with what its row and its share of a
// table would cost. If a member is alone in its group, then for all that the sample shows, each
// record that it stands for would need a table of its own.
fn costs_with(
  records: Records,
  tables: Tables,
  plan: Plan,
  sample: [Sampled],
  source: Size,
) -> List<(Size, Size)> {
  gainers = gainers_in(records, plan, sample, source)
  tallies = tally(sample, gainers)
  shares = List.filled_by(tallies.size, group => {
    Tally { first, count, stands_for } = tallies[group]

    // A table that only the member uses is part of its cost now, so keeping it isn't free.
    price = table_price(tables, gainers.groups, group, table => {
      plan.user_count(table) > Int(table == plan.placements[first].row.table)
    })

    if count == 1 { price } else { price / (stands_for.to_int() else panic("it's a count")) }
  })

  gainers.moves.map(move => (move.index, move.row_size + shares[move.group]))
}

// Where flags vary, records share a table only if their template differs from them in every flag,
// as one with none does. Such records may be too rare to be in the sample. But they all differ from
// the source in the same fields, so this returns one from the largest group that would gain by it.
fn stand_in(records: Records, plan: Plan, source: Size) -> Size? {
  claim if result is some(record) { record < plan.placements.size }

  var rng = random.new(source)
  sample = draw_sample(records, plan, stand_in_scale, edit rng)
  tally(sample, gainers_in(records, plan, sample, source)).max_by(group => group.count)?.first
}

// Returns the members that could gain from a template made from the source.
fn gainers_in(records: Records, plan: Plan, sample: [Sampled], source: Size) -> Gainers {
  base = records.cells_of(source)
  var gainers = Gainers.new(records.field_count)
  for index, member in sample {
    gainers.consider(index, member.cost, records.cells_of(member.record), base, plan.sharing)
  }

  gainers
}

// The members of one group. `first` is the record of one of them.
type Tally { first: Size, count: Size = 0, stands_for: F64 = 0.0 }

// Returns a tally for each group. Groups are numbered in the order of their first moves.
fn tally(sample: [Sampled], gainers: Gainers) -> List<Tally> {
  var tallies = List<Tally>()
  for move in gainers.moves {
    member = sample[move.index]
    if move.group == tallies.size { tallies.push(Tally { first: member.record }) }
    tallies[move.group].count += 1
    tallies[move.group].stands_for += member.stands_for
  }

  tallies
}

// Every pair in the sample is compared, so a square root keeps that to about the work of one trial.
// Half is drawn by size, to find a few large records that are alike. The rest is drawn evenly, so
// that one huge record can't crowd out the others.
fn draw_sample(records: Records, plan: Plan, scale: Size, edit rng: random.Rng) -> List<Sampled> {
  claim every member in result { member.record < plan.placements.size }

  total_size = plan.placements.sum(placement => Int(placement.row.size))
  if total_size == 0 { return [] }

  half = F64(scale * max(min_sample_size, plan.placements.size.isqrt())) / 2.0
  chance_per_record = half / F64(plan.placements.size)
  chance_per_byte = half / F64(total_size)
  table_size = format.table_size(records.field_count)
  var sample = List<Sampled>()
  for record, placement in plan.placements {
    row = placement.row
    chance = min(1.0, chance_per_record + chance_per_byte * F64(row.size))
    if rng.chance(chance) {
      cost = plan.cost_of(row, table_size)
      sample.push(Sampled { record, size: row.size, cost, stands_for: 1.0 / chance })
    }
  }

  sample
}
