// Decides which records become templates. The limit gives a number of places. The named records
// have first call on those, and the search fills any that are left. Needless templates are then
// dropped, and if a named one was, the places are filled again.

import random
import ./candidates
import ./heirs
import ./plan { Plan, has_grown, size_with_own_tables }
import ./records { Records }
import ./tables { Tables }

// The search ends after this many rounds in a row that add nothing.
const max_misses = 4

pub fn best_plan(records: Records, max_templates: u8, share_values: Bool, named: [Int]) -> Plan {
  spec size_when_off = choose_templates(records, max_templates, false, named).plan.size
  spec size_with_none = plain(records, share_values).plan.size

  proved require records.has_records(named)
  claim result.is_for(records) and result.sharing.is_on == share_values
  claim result.templates.size <= max_templates
  claim if share_values { result.size <= size_when_off } else { result.size == size_when_off }
  claim result.size <= plain(records, false).plan.size - result.templates.size
  claim result.size <= size_with_none - min(result.templates.size, 1)
  claim if max_templates == 0 { result.size == size_with_none }

  var off = choose_templates(records, max_templates, false, named)
  if not share_values { return take off.plan }

  var on = choose_templates(records, max_templates, true, named)
  if on.plan.size <= off.plan.size { return take on.plan }

  // Each choice is greedy, so counting sharing can lead to a larger batch. Sharing among the
  // templates that were found without it can't.
  off.plan = off.plan.with_sharing(records, off.tables)
  off.drop_and_refill()
  take off.plan
}

// A plan with no templates, and what numbered its tables.
pub data Start { plan: Plan, tables: Tables }

pub fn plain(records: Records, share_values: Bool) -> Start {
  claim result.plan.is_from(records, result.tables) and result.plan.templates.size == 0
  claim result.plan.sharing.is_on == share_values
    and result.plan.size <= size_with_own_tables(records)

  var tables = Tables.new(records.field_count)
  var plan = Plan.plain(records, edit tables)
  if share_values { plan = plan.with_sharing(records, tables) }
  Start { plan, tables }
}

pub fn choose_templates(
  records: Records,
  max_templates: u8,
  share_values: Bool,
  named: [Int],
) -> Chooser {
  spec size_with_none = plain(records, share_values).plan.size

  proved require records.has_records(named)
  claim identical(result.records, records) and result.max_templates == max_templates
  claim result.plan.sharing.is_on == share_values
  claim result.plan.size <= size_with_none - result.plan.templates.size
  claim if max_templates == 0 { result.plan.size == size_with_none }

  Start { plan, tables } = plain(records, share_values)
  var chooser = Chooser { records, max_templates, plan, tables, names: Set.of(named) }
  chooser.fill_places()
  chooser.drop_and_refill()
  chooser
}

// The best plan so far, with all that's needed to improve it.
pub type Chooser {
  records: read Records,
  max_templates: u8,
  pub readonly plan: Plan,
  tables: Tables,           // What numbered the plan's tables.
  names: Set<Int> = Set(),  // The named records in order, without repeats.
  names_tried: Size = 0,
}
  claim @plan.is_from(@records, @tables) and @plan.templates.size <= @max_templates
  claim @records.has_records(@names.keys())
  claim every method { @improves_on(old self) }

// The job is the same. The plan is no larger than it was, and has saved at least a byte for each
// template that it gained.
spec fn Chooser.improves_on(self, before: Chooser) -> Bool {
  gained = max(@plan.templates.size - before.plan.templates.size, 0)
  identical(@records, before.records)
    and @max_templates == before.max_templates
    and @plan.sharing.is_on == before.plan.sharing.is_on
    and @plan.size <= before.plan.size - gained
    and (@max_templates > 0 or @plan.size == before.plan.size)
}

fn Chooser.has_free_place(self) -> Bool { @plan.templates.size < @max_templates }

fn Chooser.has_waiting_name(self) -> Bool { @names_tried < @names.size }

fn Chooser.named_template_count(self) -> Size {
  @plan.templates.count(template => @names.has(template.source))
}

// Gives each waiting name its one turn, in order, until the places are full. The search gets any
// that are left.
fn Chooser.fill_places(edit self) {
  while @has_free_place() and @has_waiting_name() {
    decreases @names.size - @names_tried

    source = @names.key_at(@names_tried)
    @names_tried += 1
    before = @try_adding(source) else continue
    if @has_waiting_name() and not @has_free_place() { @drop_if_displaced(before) }
  }

  @search()
}

// Tries the records that samples suggest, one at a time.
fn Chooser.search(edit self) {
  claim @plan.templates.size >= old @plan.templates.size
  claim if @plan.templates.size == old @plan.templates.size { @plan.size == old @plan.size }

  var rng = random.new(0)  // The seed is fixed so that the same records give the same bytes.
  var rejected = List<Size>(), misses = 0
  while @has_free_place() and misses < max_misses {
    decreases (@plan.size, max_misses - misses)

    misses += 1
    source = candidates.propose(@records, @tables, @plan, rejected, edit rng) else continue
    if @try_adding(source) is none { rejected.push(source) } else { misses = 0 }
  }
}

// Adds a template if that makes the whole batch smaller, and then returns the plan from before.
fn Chooser.try_adding(edit self, source: Size) -> Plan? {
  proved require source < @records.count, @has_free_place()
  claim @plan.templates.size == old @plan.templates.size + Int(result is not none)
  claim identical(result else @plan, old @plan)

  trial = @plan.with_template(@records, edit @tables, source)
  if trial.size < @plan.size { return replace(edit @plan, trial) }
  @forget_trials()
  none
}

// Drops the needless templates. If any were named, it fills the places again, which can make more
// needless. Doing that for the search's own would save little, for up to several times the time.
fn Chooser.drop_and_refill(edit self) {
  loop {
    decreases @plan.size

    named_count = @named_template_count()
    @drop_needless_templates()
    if @named_template_count() == named_count { return }
    size = @plan.size
    @fill_places()
    if @plan.size == size { return }
  }
}

// Later templates can take most of an earlier one's records. This drops each template that the
// batch is no larger without. A drop changes which tables exist, which can make another template
// needless. So it goes round until each has been tried since the last drop.
fn Chooser.drop_needless_templates(edit self) {
  claim @plan.templates.size <= old @plan.templates.size
  claim if old @plan.templates.size == 0 { @plan.size == old @plan.size }

  // The oldest are likeliest to go, so starting with them leaves the fewest to try again.
  var template = 1, kept = 0
  while kept < @plan.templates.size {
    decreases (@plan.templates.size, @plan.templates.size - kept)

    if template > @plan.templates.size { template = 1 }
    if @try_dropping(u8(template)) { kept = 0 } else { (template, kept) = (template + 1, kept + 1) }
  }
}

// Tries to drop just the template that the newest is likeliest to have made needless. Any number of
// names may take the last place in turn, and this keeps each from costing a look at every template.
fn Chooser.drop_if_displaced(edit self, before: Plan) {
  proved require before.templates.size <= @plan.templates.size

  if most_displaced(before, @plan) is some(template) { _ = @try_dropping(template) }
}

// Returns the template that lost most records to a new one, for each that it kept, or none if the
// new one is the first. A tie goes to the newest.
fn most_displaced(before: Plan, after: Plan) -> u8? {
  claim if result is some(template) { 1 <= template <= before.templates.size }

  var kept = List.filled(before.templates.size + 1, 0), lost = List.filled(kept.size, 0)
  for record, placement in before.placements {
    edit counts = if after.placements[record].template == placement.template { kept } else { lost }
    counts[placement.template] += 1
  }

  List
    .filled_by(before.templates.size, index => u8(index + 1))
    .max_by(template => (F64(lost[template]) / F64(kept[template] + 1), template))
}

// Drops a template if it finds that the batch is no larger without it, and says whether it did.
fn Chooser.try_dropping(edit self, template: u8) -> Bool {
  proved require 1 <= template <= @plan.templates.size
  claim @plan.templates.size == old @plan.templates.size - Int(result)

  var trial = @plan.without_template(@records, edit @tables, template, none)
  if trial.size > @plan.size
      and heirs.find(@records, @tables, @plan, template, trial) is some(heir) {
    trial = @plan.without_template(@records, edit @tables, template, heir)
    if trial.size > @plan.size and not @plan.sharing.is_on {
      panic("with sharing off, an heir's price is exact")
    }
  }

  is_needless = trial.size <= @plan.size
  if is_needless { @plan = trial } else { @forget_trials() }
  is_needless
}

// Forgets the tables that were numbered after the plan was made. Any number of trials may be
// rejected, so theirs can't be left to pile up.
fn Chooser.forget_trials(edit self) { @tables.truncate(@plan.table_users.size) }
