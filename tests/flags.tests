// Requests with flags that vary each need a table of their own if their template has flags too.
// Such a template gives small rows, and so can look better than the ones that really pay.

import random
import ./helpers { Record, builder_of, pad, read_all }

// Flag j is bit j of `bits`.
data Request { id: Int, site: Text, flag_count: Size, bits: Int }

fn records_of(field_count: Size, requests: [Request]) -> List<Record> {
  requests.map(request => {
    var record: Record = [pad(request.id, '0', 8).into_bytes(), copy request.site.bytes]
    for flag in 0..request.flag_count { record.push("{(request.bits >> flag) & 1}".into_bytes()) }
    record.grow_to(field_count, none)
    record
  })
}

// Draws every flag at random, and shuffles the requests.
fn scrambled(take requests: List<Request>, edit rng: random.Rng) -> List<Request> {
  for edit request in requests { request.bits = rng.below(1 << request.flag_count) }
  rng.shuffle(edit requests)
  requests
}

// Returns a batch's size, and checks that every field reads back.
fn encoded_size(records: [Record], max_templates: u8 = 16, share_values: Bool = false) -> Size {
  bytes = builder_of(records[0].size, records).encode(max_templates, share_values)
  expect read_all(bytes) == records
  bytes.size
}

// Nine in ten of these requests have flags.
fn one_site(site_size: Size) -> List<Request> {
  List.filled_by(1000, id => {
    Request { id, site: "s".repeat(site_size), flag_count: 20 * Int(id % 10 != 0), bits: id }
  })
}

// Four sites have 400 requests each, with flags, and 16 have 100 each, with none.
fn busy_and_quiet_sites() -> List<Request> {
  List.filled_by(3200, id => {
    site = if id < 1600 { id / 400 } else { 4 + (id - 1600) / 100 }
    Request { id, site: pad(site, 's', 60), flag_count: 20 * Int(id < 1600), bits: id }
  })
}

test "a site's requests get its template, although most have flags that vary" {
  (max_templates, share_values) = each((16, false), (1, false), (16, true), (1, true))
  expect encoded_size(records_of(100, one_site(60)), u8(max_templates), share_values) <= 57_000
}

test "so do wide requests with a long site" {
  expect encoded_size(records_of(300, one_site(400))) <= 60_000
}

test "four busy sites with flags don't leave the others without templates" {
  expect encoded_size(records_of(100, busy_and_quiet_sites()), each(16, 255)) <= 240_000
}

test "both hold in 18 of 20 batches with random flags and in a random order" {
  set_time_limit(120s)
  (requests, limit) = each((one_site(60), 57_000), (busy_and_quiet_sites(), 240_000))
  var rng = random.new(1)
  sizes = List.filled_by(20, _ => encoded_size(records_of(100, scrambled(requests, edit rng))))
  expect sizes.count(size => size <= limit) >= 18
}

// About a third of the search's samples have none of these.
test "the only place goes to a request without flags, even if just one in 25 is" {
  var rng = random.new(each(0..10))
  requests = List.filled_by(1000, id => {
    Request { id, site: "s".repeat(60), flag_count: 20 * Int(id >= 40), bits: 0 }
  })

  expect encoded_size(records_of(100, scrambled(requests, edit rng)), 1) <= 57_859
}

// Each site has flags in all its requests, in most, or in none.
fn draw_sites(edit rng: random.Rng) -> List<Request> {
  (busy, others) = (rng.below(9), 1 + rng.below(4))
  (site_size, flag_count) = (40 + rng.below(40), 16 + rng.below(12))
  var requests = List<Request>()
  for site in 0..busy + others {
    plain_chance = if site < busy { 0.0 } else { [0.1, 0.25, 1.0][rng.below(3)] }
    for _ in 0..300 {
      requests.push(Request {
        id: requests.size,
        site: pad(site, 's', site_size),
        flag_count: if rng.chance(plain_chance) { 0 } else { flag_count },
        bits: 0,
      })
    }
  }

  scrambled(requests, edit rng)
}

// A sample can miss a site in any one batch, so this compares their total.
test "over 30 mixes of sites, the search comes within 3% of naming a plain request from each" {
  set_time_limit(120s)
  (has_spare_places, share_values) = (each(false, true), each(false, true))
  var searched = 0, known = 0
  for seed in 0..30 {
    var rng = random.new(seed), sites = Set<Text>(), named = List<Int>()
    requests = draw_sites(edit rng)
    for record, request in requests {
      if request.flag_count == 0 and sites.add(request.site) { named.push(record) }
    }

    field_count = [100, 200, 300][rng.below(3)]
    builder = builder_of(field_count, records_of(field_count, requests))
    max_templates = if has_spare_places { u8(16) } else { u8(named.size) }
    known += builder.encode(max_templates, share_values, named).size
    searched += builder.encode(max_templates, share_values).size
  }

  expect searched * 100 <= known * 103
}
