// Looks up where each of a batch's edges leads, and lists by lane those that lead somewhere new.
import ./batch { Edge, Move, edges_from }
import ./group
import ./key_set { KeySet }
import ./lanes { lane_count }
import ./packing { Key }

// An edge that leads somewhere new. `choice` counts its lane's edges before it.
pub data Lead { lane: u8 = 0, move: u32 = 0, choice: u32 = 0 }

// One Sieve is used for batch after batch, so that it needn't allocate.
pub data Sieve {
  slide_counts: [u32; lane_count] = [0; lane_count],
  weights: [u64; lane_count] = [0; lane_count],
  unsorted: List<Lead> = [],

  // A lane's leads are from its start up to the next lane's.
  leads: List<Lead> = [],
  lead_starts: [u32; lane_count + 2] = [0; lane_count + 2],
}

pub inline fn Sieve.leads_of(self, lane: Size) -> [Lead] {
  claim every move: u32 {
    if @has_lead(lane, move) {
      any lead in result { lead.move == move }
    }
  }

  @leads[@lead_starts[lane]..@lead_starts[lane + 1]]
}

pub spec fn Sieve.has_lead(self, lane: Int, move: u32) -> Bool {
  0 <= lane < lane_count and any i in Int(@lead_starts[lane])..Int(@lead_starts[lane + 1]) {
    i < @leads.size and @leads[i].move == move
  }
}

pub spec fn leads_to_known<n>(
  edge: Edge,
  keys: [Key<n>],
  moves: [Move<n>],
  known: [Key<n>],
) -> Bool {
  edge.lane < keys.size
    and edge.move < moves.size
    and known.has(keys[edge.lane].plus(moves[edge.move].change))
}

// Each edge is counted, and is a lead unless its position is known.
pub spec fn Sieve.has_sifted<n>(
  self,
  keys: [Key<n>],
  edges: [Edge],
  moves: [Move<n>],
  known: [Key<n>],
) -> Bool {
  (every lane, count in @slide_counts { count == edges_from(edges, lane) })
    and every edge in edges {
      leads_to_known(edge, keys, moves, known) or @has_lead(edge.lane, edge.move)
    }
}

pub simd fn Sieve.sift<n>(
  edit self,
  keys: [Key<n>],
  edges: [Edge],
  moves: [Move<n>],
  reached: KeySet<n>,
) {
  claim @has_sifted(keys, edges, moves, reached.all)

  for lane, key in keys { @weights[lane] = key_set.weight(key) }
  var slide_counts = [u32(0); lane_count], found: Size = 0
  var hashes = [u64(0); 64], choices = [u32(0); 64]
  for block in 0..edges.size.ceil_div(64) {
    spec done = edges[..min(64 * block, edges.size)]

    invariant found <= @unsorted.size,
      every lane, count in slide_counts { count == edges_from(done, lane) }
    invariant every edge in done {
      leads_to_known(edge, keys, moves, reached.all) or is_listed(edge, @unsorted[..found])
    }

    part = edges[64 * block..min(64 * block + 64, edges.size)]
    for i, edge in part {
      invariant every lane, count in slide_counts {
        count == edges_from(edges[..64 * block + i], lane)
      }

      hashes[i] = key_set.hash_of(@weights[edge.lane] +% moves[edge.move].weight)
      reached.prefetch(hashes[i])
      choices[i] = slide_counts[edge.lane]
      slide_counts[edge.lane] += 1
    }

    @unsorted.grow_to(found + 64, Lead {})
    missing = missing_edges(keys, part, moves, hashes, reached)
    add_leads(part, missing, choices, edit @unsorted, edit found)
  }

  @leads.grow_to(found, Lead {})
  @lead_starts = sort_by_lane(@unsorted[..found], edit @leads)
  @slide_counts = slide_counts
}

// Returns a bit for each of up to 64 edges, which says whether its position is new.
inline fn missing_edges<n>(
  keys: [Key<n>],
  edges: [Edge],
  moves: [Move<n>],
  hashes: [u64; 64],
  reached: KeySet<n>,
) -> u64 {
  require 0 < edges.size <= 64
  claim every i, edge in edges {
    has_bit(result, i) or leads_to_known(edge, keys, moves, reached.all)
  }

  // Sorting the edges by what's at their homes first makes the branches below predictable.
  var likely = u64(0), vacant = u64(0)
  for i in reverse 0..edges.size {
    (is_vacant, is_likely) = reached.glance(hashes[i])
    likely = (likely <<% 1) | u64(is_likely)
    vacant = (vacant <<% 1) | u64(is_vacant)
  }

  var doubtful = (u64.max_value() >> (64 - edges.size)) & ~(likely | vacant), missing = vacant
  while likely != 0 {
    invariant every i, edge in edges {
      has_bit(missing | doubtful | likely, i) or leads_to_known(edge, keys, moves, reached.all)
    }

    at = group.take_first(edit likely)
    key = keys[edges[at].lane].plus(moves[edges[at].move].change)
    if not reached.is_at_home(key, hashes[at]) { doubtful |= u64(1) << at }
  }

  while doubtful != 0 {
    invariant every i, edge in edges {
      has_bit(missing | doubtful, i) or leads_to_known(edge, keys, moves, reached.all)
    }

    at = group.take_first(edit doubtful)
    key = keys[edges[at].lane].plus(moves[edges[at].move].change)
    missing |= u64(reached.find(key, hashes[at]) is none) << at
  }

  missing
}

spec fn is_listed(edge: Edge, leads: [Lead]) -> Bool {
  any lead in leads { lead.lane == edge.lane and lead.move == edge.move }
}

inline fn add_leads(
  edges: [Edge],
  missing: u64,
  choices: [u32; 64],
  edit leads: [Lead],
  edit count: Size,
) {
  proved require count <= leads.size
  claim old count <= count <= leads.size, leads[..old count] == (old leads)[..old count]
  claim every i, edge in edges {
    if has_bit(missing, i) { is_listed(edge, leads[..count]) }
  }

  var left = missing
  while left != 0 {
    invariant every i, edge in edges {
      if has_bit(missing & ~left, i) { is_listed(edge, leads[..count]) }
    }

    at = group.take_first(edit left)
    leads[count] = Lead { lane: edges[at].lane, move: edges[at].move, choice: choices[at] }
    count += 1
  }
}

spec fn count_before(leads: [Lead], lane: Int) -> Int { leads.count(lead => lead.lane < lane) }

spec fn count_in(leads: [Lead], lane: Int) -> Int { leads.count(lead => lead.lane == lane) }

spec fn is_between(lead: Lead, sorted: [Lead], start: Int, end: Int) -> Bool {
  any i in start..end { 0 <= i < sorted.size and sorted[i] == lead }
}

proof fn counts_add_up(leads: [Lead], lane: Int) {
  claim count_before(leads, lane + 1) == count_before(leads, lane) + count_in(leads, lane)
  claim every later in lane + 1..lane_count + 1 {
    count_before(leads, lane + 1) <= count_before(leads, later)
  }
}

// This is a counting sort. It returns where each lane's leads start.
inline fn sort_by_lane(leads: [Lead], edit sorted: [Lead]) -> [u32; lane_count + 2] {
  claim every lead in leads {
    is_between(lead, sorted, result[lead.lane], result[Int(lead.lane) + 1])
  }

  var starts = [u32(0); lane_count + 2]
  for lead in leads { starts[Int(lead.lane) + 2] += 1 }

  for lane in 0..lane_count {
    invariant every i, count in starts {
      count == if i < lane + 2 { count_before(leads, i - 1) } else { count_in(leads, i - 2) }
    }

    proof counts_add_up(leads, lane)
    starts[lane + 2] += starts[lane + 1]
  }

  // Each lane's cursor ends up at the next lane's start.
  for done, lead in leads {
    invariant every i, cursor in starts {
      cursor == count_before(leads, i - 1) + count_in(leads[..done], i - 1)
    }

    invariant every earlier in leads[..done] {
      is_between(earlier, sorted, count_before(leads, earlier.lane), starts[Int(earlier.lane) + 1])
    }

    at = starts[Int(lead.lane) + 1]
    prove every lane in 0..lane_count {
      lane == lead.lane or at < count_before(leads, lane) or at >= starts[lane + 1]
    } by {
      counts_add_up(leads, lane)
      counts_add_up(leads, lead.lane)
      prove count_in(leads[..done], lane) <= count_in(leads, lane)
      prove count_in(leads[..done], lead.lane) < count_in(leads, lead.lane)
    }

    sorted[at] = lead
    starts[Int(lead.lane) + 1] += 1
  }

  prove every lane in 0..lane_count { starts[lane] == count_before(leads, lane) } by {
    counts_add_up(leads, lane - 1)
  }

  starts
}
