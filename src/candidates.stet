// Guesses which record would make the best template. choose.stet measures the whole batch before it
// keeps one, but a poor guess can still take a better one's place, or end the search early.

import random
import ./format
import ./plan { Plan }
import ./records { Records }
import ./rows { row_size, row_size_under }
import ./tables { TableId, Tables }

// This is enough to take every record of a batch of up to 16.
const min_sample_size = 32

// A stand-in is looked for in a sample this many times as large, and only if tables have cut the
// favorite's saving by the margin. It has to beat the favorite by that too.
const stand_in_scale = 8
const stand_in_margin = 1.125

// A record in a sample, with what a new template has to beat.
type Sampled {
  record: Size,
  size: Size,       // Of its row.
  cost: Size,       // Of its row, and of its table if no other row uses that.
  stands_for: F64,  // How many of the batch's records.
}

// What a record would save as a template, if tables were free.
type Candidate { record: Size, saving: F64 }

// Returns the record that seems to save most, or none if no sampled one would make a row smaller.
// If none seems to pay for its tables, the one that saves most in rows is still worth a trial.
pub fn propose(
  records: Records,
  tables: Tables,
  plan: Plan,
  rejected: [Size],
  edit rng: random.Rng,
) -> Size? {
  claim if result is some(record) { record < plan.placements.size }

  var sample = draw_sample(records, plan, 1, edit rng)
  for source in rejected { discount(records, tables, plan, edit sample, source) }
  candidates = sample.filter_map(member => as_candidate(records, plan, sample, member))
  favorite = try candidates.max_by(candidate => candidate.saving)
  var best = favorite.record
  var best_saving = net_saving(records, tables, plan, sample, best)
  to_beat = best_saving * stand_in_margin
  if favorite.saving > to_beat and stand_in(records, plan, best) is some(record) {
    saving = net_saving(records, tables, plan, sample, record)
    if saving > to_beat { (best, best_saving) = (record, saving) }
  }

  // Counting tables is slow, so it's only done for those that could be twice as good.
  for candidate in candidates {
    if candidate.record == favorite.record or candidate.saving <= 2.0 * best_saving { continue }
    saving = net_saving(records, tables, plan, sample, candidate.record)
    if saving > best_saving { (best, best_saving) = (candidate.record, saving) }
  }

  best
}

// No credit is given for what a rejected candidate would have saved too. Otherwise a large family
// that only seems to pay would use up every trial, and hide a smaller one that does.
fn discount(records: Records, tables: Tables, plan: Plan, edit sample: [Sampled], rejected: Size) {
  for (member, cost) in costs_with(records, tables, plan, sample, rejected) {
    sample[member].cost = min(sample[member].cost, cost)
  }

  for edit member in sample {
    size = row_size(records.cells_of(member.record), records.cells_of(rejected), plan.sharing)
    member.size = min(member.size, size)
  }
}

// Returns none if the member would make no other's row smaller.
fn as_candidate(records: Records, plan: Plan, sample: [Sampled], member: Sampled) -> Candidate? {
  base = records.cells_of(member.record)
  var saving = 0.0
  for other in sample {
    if other.record == member.record { continue }
    size =
      row_size_under(other.size, records.cells_of(other.record), base, plan.sharing) else continue
    saving += other.stands_for * F64(other.size - size)
  }

  if saving == 0.0 { return none }

  // As a template, the candidate has to be stored whole.
  saving -= F64(row_size(base, records.blank(), plan.sharing) - member.size)
  Candidate { record: member.record, saving }
}

// Returns what a template would save after paying for its records' tables, or 0 if nothing.
fn net_saving(
  records: Records,
  tables: Tables,
  plan: Plan,
  sample: [Sampled],
  source: Size,
) -> F64 {
  whole = row_size(records.cells_of(source), records.blank(), plan.sharing)
  var saving = F64(plan.placements[source].row.size - whole)
  for (member, cost) in costs_with(records, tables, plan, sample, source) {
    other = sample[member]
    if other.record != source { saving += other.stands_for * F64(max(other.cost - cost, 0)) }
  }

  max(saving, 0.0)
}

// Returns the members that could gain from a template, each with what its row and its share of a
// table would cost. If a member is alone in its group, then for all that the sample shows, each
// record that it stands for would need a table of its own.
fn costs_with(
  records: Records,
  tables: Tables,
  plan: Plan,
  sample: [Sampled],
  source: Size,
) -> List<(Size, Size)> {
  Gainers { moves, groups, considered } = gainers(records, plan, sample, source)
  table_size = format.table_size(records.field_count)
  shares = List.filled_by(groups.size, table => {
    Group { first, count, stands_for } = groups[table]
    if tables.find(considered, table) is some(known) {
      is_own = known == plan.placements[first].row.table
      if plan.table_users.get(known) is some(users) and users > Int(is_own) { return 0 }
    }

    if count == 1 {
      table_size
    } else {
      table_size / (stands_for.to_int() else panic("it's a count"))
    }
  })

  moves.map(move => (move.member, move.size + shares[move.group]))
}

// Where flags vary, records share a table only if their template differs from them in every flag,
// as one with none does. Such records may be too rare to be in the sample. But they all differ from
// the source in the same fields, so this returns one from the largest group that would gain by it.
fn stand_in(records: Records, plan: Plan, source: Size) -> Size? {
  claim if result is some(record) { record < plan.placements.size }

  var rng = random.new(source)
  sample = draw_sample(records, plan, stand_in_scale, edit rng)
  gainers(records, plan, sample, source).groups.max_by(group => group.count)?.first
}

// The members of a sample that could gain from a new template. `considered` has each group's table.
type Gainers { moves: List<Move>, groups: List<Group>, considered: Tables }

// The row that a member would have.
type Move { member: Size, size: Size, group: TableId }

// Members that would share a table. `first` is the record of one of them.
type Group { first: Size, count: Size = 0, stands_for: F64 = 0.0 }

fn gainers(records: Records, plan: Plan, sample: [Sampled], source: Size) -> Gainers {
  base = records.cells_of(source)
  var moves = List<Move>(), groups = List<Group>(), considered = Tables.new(records.field_count)
  for member, sampled in sample {
    cells = records.cells_of(sampled.record)
    size = row_size_under(sampled.cost, cells, base, plan.sharing) else continue
    group = considered.id_for(cells, base)
    if group == groups.size { groups.push(Group { first: sampled.record }) }
    groups[group].count += 1
    groups[group].stands_for += sampled.stands_for
    moves.push(Move { member, size, group })
  }

  Gainers { moves, groups, considered }
}

// Every pair in the sample is compared, so a square root keeps that to about the work of one trial.
// Half is drawn by size, to find a few large records that are alike. The rest is drawn evenly, so
// that one huge record can't crowd out the others.
fn draw_sample(records: Records, plan: Plan, scale: Size, edit rng: random.Rng) -> List<Sampled> {
  claim every member in result { member.record < plan.placements.size }

  total_size = plan.placements.sum(placement => Int(placement.row.size))
  if total_size == 0 { return [] }

  half = F64(scale * max(min_sample_size, plan.placements.size.isqrt())) / 2.0
  chance_per_record = half / F64(plan.placements.size)
  chance_per_byte = half / F64(total_size)
  table_size = format.table_size(records.field_count)
  var sample = List<Sampled>()
  for record, placement in plan.placements {
    row = placement.row
    chance = min(1.0, chance_per_record + chance_per_byte * F64(row.size))
    if rng.chance(chance) {
      cost = row.size + Int(plan.table_users[row.table] == 1) * table_size
      sample.push(Sampled { record, size: row.size, cost, stands_for: 1.0 / chance })
    }
  }

  sample
}
