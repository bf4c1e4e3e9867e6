// Guesses which record would make the best template. choose.stet measures the whole batch before it
// keeps one, but a poor guess can still take a better one's place, or end the search early.

import random
import ./format
import ./plan { Plan }
import ./pricing { Gainers, table_price }
import ./records { Records }
import ./rows { row_size, row_size_under }
import ./tables { Tables }

// This is enough to take every record of a batch of up to 16.
const min_sample_size = 32

// A stand-in is looked for in a sample this many times as large, and only if tables have cut the
// favorite's saving by the margin. It has to beat the favorite by that too.
const stand_in_scale = 8
const stand_in_margin = 1.125

// Counting tables is slow, so it's only done for rivals that could be this many times as good.
const rival_margin = 2.0

// Some of a batch's records, and the plan that they were drawn from.
type Sample { records: read Records, tables: read Tables, plan: read Plan, members: List<Member> }
  claim every member in @members { member.record < @plan.placements.size }

// A record in a sample, with what a new template has to beat.
type Member {
  record: Size,
  size: Size,       // Of its row.
  cost: Size,       // Of its row, and of its table if no other row uses that.
  stands_for: F64,  // How many of the batch's records.
}

// What a record would save as a template, if tables were free.
type Candidate { record: Size, row_saving: F64 }

// What a record would save as a template after paying for its records' tables, or 0 if nothing.
type Priced { record: Size, net_saving: F64 }

// Returns the record that seems to save most, or none if no sampled one would make a row smaller.
// If none seems to pay for its tables, the one that saves most in rows is still worth a trial.
pub fn propose(
  records: Records,
  tables: Tables,
  plan: Plan,
  rejected: [Size],
  edit rng: random.Rng,
) -> Size? {
  claim if result is some(record) { record < plan.placements.size }

  var sample = Sample.draw(records, tables, plan, edit rng)
  for source in rejected { sample.discount(source) }
  var candidates = sample.members.filter_map(member => sample.as_candidate(member))
  favorite = try candidates.max_by(candidate => candidate.row_saving)
  leader = sample.favorite_or_stand_in(favorite)
  candidates.retain(candidate => candidate.record != favorite.record)
  sample.best_of(leader, candidates).record
}

// The favorite is the candidate that saves most in rows. If its tables cost much of that, a
// stand-in from outside the sample may do better.
fn Sample.favorite_or_stand_in(self, favorite: Candidate) -> Priced {
  proved require favorite.record < @plan.placements.size
  claim result.record < @plan.placements.size

  own = @priced(favorite.record)
  to_beat = own.net_saving * stand_in_margin
  if favorite.row_saving <= to_beat { return own }
  record = @stand_in(favorite.record) else return own
  other = @priced(record)
  if other.net_saving > to_beat { other } else { own }
}

// Where flags vary, records share a table only if their template differs from them in every flag,
// as one with none does. Such records may be too rare to be in the sample. But they all differ from
// the source in the same fields, so this returns one from the largest group that would gain by it.
fn Sample.stand_in(self, source: Size) -> Size? {
  claim if result is some(record) { record < @plan.placements.size }

  // With its own generator, looking for a stand-in doesn't change what later rounds draw. The seed
  // gives each source a different sample, and the same records the same bytes.
  var rng = random.new(source)
  wider = Sample.draw(@records, @tables, @plan, edit rng, stand_in_scale)
  wider.tally(wider.gainers(source)).max_by(group => group.count)?.first
}

// Returns the leader, unless a rival that's worth pricing saves more.
fn Sample.best_of(self, leader: Priced, rivals: [Candidate]) -> Priced {
  proved require leader.record < @plan.placements.size
  proved require every rival in rivals { rival.record < @plan.placements.size }
  claim result.record < @plan.placements.size

  var best = leader
  for rival in rivals {
    if rival.row_saving <= rival_margin * best.net_saving { continue }
    other = @priced(rival.record)
    if other.net_saving > best.net_saving { best = other }
  }

  best
}

// No credit is given for what a rejected candidate would have saved too. Otherwise a large family
// that only seems to pay would use up every trial, and hide a smaller one that does.
fn Sample.discount(edit self, rejected: Size) {
  for offer in @costs_with(rejected) {
    @members[offer.index].cost = min(@members[offer.index].cost, offer.cost)
  }

  for edit member in @members {
    size = row_size(@records.cells_of(member.record), @records.cells_of(rejected), @plan.sharing)
    member.size = min(member.size, size)
  }
}

// Returns none if the member would make no other's row smaller.
fn Sample.as_candidate(self, member: Member) -> Candidate? {
  base = @records.cells_of(member.record)
  var saving = 0.0
  for other in @members {
    if other.record == member.record { continue }
    size =
      row_size_under(other.size, @records.cells_of(other.record), base, @plan.sharing) else continue
    saving += other.stands_for * F64(other.size - size)
  }

  if saving == 0.0 { return none }

  // As a template, the candidate has to be stored whole.
  saving -= F64(row_size(base, @records.blank(), @plan.sharing) - member.size)
  Candidate { record: member.record, row_saving: saving }
}

fn Sample.priced(self, source: Size) -> Priced {
  whole = row_size(@records.cells_of(source), @records.blank(), @plan.sharing)
  var saving = F64(@plan.placements[source].row.size - whole)
  for offer in @costs_with(source) {
    member = @members[offer.index]
    if member.record == source { continue }
    saving += member.stands_for * F64(max(member.cost - offer.cost, 0))
  }

  Priced { record: source, net_saving: max(saving, 0.0) }
}

// A member's position in its sample, and what it would cost on a new template.
type Offer { index: Size, cost: Size }

// Returns the members that could gain from a template, each with what its row and its share of a
// table would cost. If a member is alone in its group, then for all that the sample shows, each
// record that it stands for would need a table of its own.
fn Sample.costs_with(self, source: Size) -> List<Offer> {
  gainers = @gainers(source)
  tallies = @tally(gainers)
  shares = List.filled_by(tallies.size, group => {
    Tally { first, count, stands_for } = tallies[group]

    // A table that only the first member uses is part of its cost now, so keeping it isn't free.
    price = table_price(@tables, gainers.groups, group, table => {
      @plan.user_count(table) > Int(table == @plan.placements[first].row.table)
    })

    if count == 1 { price } else { price / (stands_for.to_int() else panic("it's a count")) }
  })

  gainers.moves.map(move => Offer { index: move.index, cost: move.row_size + shares[move.group] })
}

// Returns the members that could gain from a template made from the source.
fn Sample.gainers(self, source: Size) -> Gainers {
  base = @records.cells_of(source)
  var gainers = Gainers.new(@records.field_count)
  for index, member in @members {
    gainers.consider(index, member.cost, @records.cells_of(member.record), base, @plan.sharing)
  }

  gainers
}

// The members of one group. `first` is the record of one of them.
type Tally { first: Size, count: Size = 0, stands_for: F64 = 0.0 }

// Returns a tally for each group. Groups are numbered in the order of their first moves.
fn Sample.tally(self, gainers: Gainers) -> List<Tally> {
  var tallies = List<Tally>()
  for move in gainers.moves {
    member = @members[move.index]
    if move.group == tallies.size { tallies.push(Tally { first: member.record }) }
    tallies[move.group].count += 1
    tallies[move.group].stands_for += member.stands_for
  }

  tallies
}

// Every pair in the sample is compared, so a square root keeps that to about the work of one trial.
// Half is drawn by size, to find a few large records that are alike. The rest is drawn evenly, so
// that one huge record can't crowd out the others.
fn Sample.draw(
  records: Records,
  tables: Tables,
  plan: Plan,
  edit rng: random.Rng,
  scale: Size = 1,
) -> Sample {
  claim identical(result.plan, plan)

  total_size = plan.placements.sum(placement => Int(placement.row.size))
  if total_size == 0 { return Sample { records, tables, plan, members: [] } }

  half = F64(scale * max(min_sample_size, plan.placements.size.isqrt())) / 2.0
  chance_per_record = half / F64(plan.placements.size)
  chance_per_byte = half / F64(total_size)
  table_size = format.table_size(records.field_count)
  var members = List<Member>()
  for record, placement in plan.placements {
    row = placement.row
    chance = min(1.0, chance_per_record + chance_per_byte * F64(row.size))
    if rng.chance(chance) {
      cost = plan.cost_of(row, table_size)
      members.push(Member { record, size: row.size, cost, stands_for: 1.0 / chance })
    }
  }

  Sample { records, tables, plan, members }
}
