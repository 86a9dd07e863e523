// Does what a Scout does, for hundreds of positions at once.
//
// Positions that are near each other in a search differ in only a few pieces. So the masks are read
// once for each way that two pieces are placed anywhere in the batch, and each fact about the
// pieces is kept as the set of lanes where it's true. One vector instruction then reasons about
// them all.
import ./contacts { Contact, Contacts, Distances, horizon, is_pair, positions_of }
import ./geometry { Axis }
import ./group { Group }
import ./hits {
  Hits, Party, TooLoose, View, are_clumps, are_true_from, blank_entry_is_true, can_go, cell_of,
  drags, has_all_parties, has_party, hit_drags, is_party_of, is_rigid, is_true_at,
  party_has_its_group, true_entry_is_stored,
}
import ./job { Job }
import ./lanes { Lanes, lane_count }
import ./motion { Position, is_forward }
import ./obstacles { Obstacles }
import ./packing { Key, Packing }
import ./scout { Listing, Slide }

part proofs/wide_survey

// The most cells that one axis's tables have.
const max_table_cells = 1 << 16

// The positions in these lanes can make the slide.
pub data Offer { slide: Slide, lanes: Lanes }

// One WideSurvey is used for batch after batch, so that it needn't allocate.
pub type WideSurvey {
  contacts: Contacts,
  apart: List<[Distances; 64]> = [],
  cells: List<SpotCells> = [],
  x: Hits = Hits { axis: :x },
  y: Hits = Hits { axis: :y },
  z: Hits = Hits { axis: :z },
  parties: List<Party> = [],
  next_parties: List<Party> = [],
  pub readonly frees_group: Lanes = Lanes {},  // This includes the lanes that free a piece.
  pub readonly frees_piece: Lanes = Lanes {},

  // These are for the lanes that are shut. Each lane has its slides in a Scout's order.
  pub readonly offers: List<Offer> = [],
}

// A contact's cell in each axis's table 0, in the order of its Distances, is the sum of its first
// spot's `first` and its second spot's `second`.
data SpotCells { first: [u32; 8], second: [u32; 8] }

pub spec fn WideSurvey.is_for(self, packing: Packing) -> Bool {
  @contacts.is_for(packing) and @x.axis == :x and @y.axis == :y and @z.axis == :z
}

pub fn WideSurvey.new(packing: Packing) -> WideSurvey {
  claim result.is_for(packing)

  WideSurvey { contacts: Contacts.new(packing) }
}

pub spec fn is_offered(offers: [Offer], lane: Int, slide: Slide) -> Bool {
  any offer in offers { offer.slide == slide and offer.lanes.holds(lane) }
}

// Fails if there are more than `max_offers` slides, or they're too long.
pub fn WideSurvey.examine<n>(
  edit self,
  job: Job,
  keys: [Key<n>],
  listing: Listing,
  max_offers: Int,
) {
  proved require @is_for(job.packing), job.packing.has_places
  claim @is_for(job.packing)

  // No exit is missed, and no slide.
  claim if succeeds {
    keys.size <= lane_count and every lane, key in keys {
      here = job.packing.position_of(key)
      if not @frees_group.holds(lane) {
        here.is_shut() and every slide: Slide {
          if listing == :slides and is_forward(here, slide) { is_offered(@offers, lane, slide) }
        }
      }
    }
  }

  positions: ProofOnly<List<Position>> = proof_only(positions_of(job.packing, keys))
  @contacts.find(job, keys)
  compare_pairs(@contacts, edit @apart, positions)
  find_clumps(edit @x, job.cluster, @contacts.members, @apart, positions)
  find_clumps(edit @y, job.cluster, @contacts.members, @apart, positions)
  find_clumps(edit @z, job.cluster, @contacts.members, @apart, positions)
  tabulate(@contacts, edit @cells, edit @x, edit @y, edit @z)

  lanes = Lanes.first(keys.size)
  (@frees_group, @frees_piece) = (Lanes {}, Lanes {})
  find_exits(@x, lanes, edit @frees_group, edit @frees_piece)
  find_exits(@y, lanes, edit @frees_group, edit @frees_piece)
  find_exits(@z, lanes, edit @frees_group, edit @frees_piece)

  @offers.clear()
  if listing == :nothing { return }
  wanted = Wanted { cluster: job.cluster, lanes: lanes.without(@frees_group), listing, max_offers }
  list(edit @x, wanted, edit @parties, edit @next_parties, edit @offers)
  spec along_x = @offers
  list(edit @y, wanted, edit @parties, edit @next_parties, edit @offers)
  spec along_y = @offers
  list(edit @z, wanted, edit @parties, edit @next_parties, edit @offers)
  proof offers_stay(along_x, along_y)
  proof offers_stay(along_y, @offers)
}

// For each pair of pieces, a byte of `apart` stays 0 if they touch that way in every lane.
simd fn compare_pairs(
  contacts: Contacts,
  edit apart: List<[Distances; 64]>,
  positions: ProofOnly<List<Position>>,
) {
  proved require contacts.describe(positions)
  claim are_compared(apart, contacts.members, positions)

  apart.grow_to(contacts.members.size, [Distances {}; 64])
  edit rows = apart[..]
  for i, edit row in rows { row[..i].fill(Distances {}) }
  for done, contact in contacts.all() {
    invariant every earlier in contacts.all()[..done] { is_counted(earlier, contacts, rows) }

    (i, j) = (contacts.spots[contact.first].member, contacts.spots[contact.second].member)
    rows[i][j] = with_contact(rows[i][j], contact.distances)
  }

  proof touching_pairs_touch(contacts, rows, positions)
}

inline fn with_contact(pair: Distances, contact: Distances) -> Distances {
  claim every k in 0..8 {
    (result.bytes[k] == 0) == (pair.bytes[k] == 0 and contact.bytes[k] == 1)
  }

  var both = pair
  both.bytes.store_le64(
    0,
    pair.bytes.load_le64(0) | (contact.bytes.load_le64(0) ^ 0x0101_0101_0101_0101),
  )
  both
}

simd fn find_clumps(
  edit hits: Hits,
  cluster: Group,
  members: [Int],
  apart: [[Distances; 64]],
  positions: ProofOnly<List<Position>>,
) {
  proved require are_compared(apart, members, positions),
    positions.size <= lane_count,
    every here in positions { here.cluster == cluster }
  claim hits.axis == old hits.axis,
    hits.positions == positions,
    are_clumps(hits.view()),
    knows_clumps(hits, cluster)

  touching = always_touching(members, apart, hits.axis, positions)
  hits.positions = positions
  hits.clumps.clear()
  var left = cluster
  while left != 0 {
    invariant knows_clumps(hits, cluster & ~left)
    invariant every clump in hits.clumps {
      every here in positions { is_rigid(here, hits.axis, clump) }
    }

    clump = touching.cycle_through(left.trailing_zeros())
    proof cycle_is_rigid(touching, clump, hits.axis, positions)
    hits.clumps.push(clump)
    var unnumbered = clump
    while unnumbered != 0 {
      invariant group.includes(clump, unnumbered),
        knows_clumps(hits, (cluster & ~left) | (clump & ~unnumbered))

      hits.clump_of[group.take_first(edit unnumbered)] = u8(hits.clumps.size - 1)
    }

    left &= ~clump
  }
}

inline fn always_touching(
  members: [Int],
  apart: [[Distances; 64]],
  axis: Axis,
  positions: ProofOnly<List<Position>>,
) -> Obstacles {
  proved require are_compared(apart, members, positions)
  claim all_touch(result, axis, positions)

  var touching = Obstacles.new()
  for i, first in members {
    invariant all_touch(touching, axis, positions)

    for j, second in members[..i] {
      pair = apart[i][j]
      touching.add_if(pair.bytes[2 * Int(axis)] == 0, first, second)
      touching.add_if(pair.bytes[2 * Int(axis) + 1] == 0, second, first)
    }
  }

  touching
}

simd fn tabulate(
  contacts: Contacts,
  edit cells: List<SpotCells>,
  edit x: Hits,
  edit y: Hits,
  edit z: Hits,
) {
  proved require is_ready(x, :x, contacts), is_ready(y, :y, contacts), is_ready(z, :z, contacts)
  claim if succeeds { x.are_true() and y.are_true() and z.are_true() }
  claim x.view() == (old x).view(), y.view() == (old y).view(), z.view() == (old z).view()

  (x_area, y_area, z_area) =
    (clear_tables(edit x, contacts), clear_tables(edit y, contacts), clear_tables(edit z, contacts))
  cells.clear()
  for done, spot in contacts.spots {
    invariant cells.size == done,
      every i in 0..done {
        are_cells(cells[i], contacts, i, x)
          and are_cells(cells[i], contacts, i, y)
          and are_cells(cells[i], contacts, i, z)
      }

    piece = contacts.members[spot.member]
    (a, b, c) = (u32(x.clump_of[piece]), u32(y.clump_of[piece]), u32(z.clump_of[piece]))
    rows = (a * u32(x.clumps.size), b * u32(y.clumps.size), c * u32(z.clumps.size))
    cells.push(SpotCells {
      first: [rows.0, a, rows.1, b, rows.2, c, 0, 0],
      second: [a, rows.0, b, rows.1, c, rows.2, 0, 0],
    })
  }

  // All three axes are done in one pass, since neighboring contacts often add to the same cell, and
  // each addition has to wait for the last.
  areas = [x_area, x_area, y_area, y_area, z_area, z_area, 0, 0]
  shapes: ProofOnly<[Hits; 3]> = proof_only([x, y, z])
  add_contacts(contacts, cells, areas, edit x.tables, edit y.tables, edit z.tables, shapes)
  x.sum_up()
  y.sum_up()
  z.sum_up()
}

// Returns how many cells one table has.
inline fn clear_tables(edit hits: Hits, contacts: Contacts) -> u32 {
  require hits.clumps.size <= 64
  claim if succeeds {
    result == hits.clumps.size * hits.clumps.size
      and hits.clumps.size <= 64
      and are_true_from(1, hits.tables, hits.view())
  }

  area = hits.clumps.size * hits.clumps.size
  size = (contacts.furthest_along(Int(hits.axis)) + 1) * area
  if size > max_table_cells { fail TooLoose {} }
  hits.tables.clear()
  hits.tables.grow_to(size, Lanes {})

  u32(area)
}

inline fn add_contacts(
  contacts: Contacts,
  cells: [SpotCells],
  areas: [u32; 8],
  edit x: [Lanes],
  edit y: [Lanes],
  edit z: [Lanes],
  shapes: ProofOnly<[Hits; 3]>,
) {
  proved require every axis: Axis { is_indexed(shapes[Int(axis)], axis, contacts, cells, areas) }
  proved require are_true_from(1, x, shapes[0].view()),
    are_true_from(1, y, shapes[1].view()),
    are_true_from(1, z, shapes[2].view())
  claim are_true_from(1, x, shapes[0].view()),
    are_true_from(1, y, shapes[1].view()),
    are_true_from(1, z, shapes[2].view())

  for contact in contacts.all() {
    lanes = contacts.lanes[contact.first].both(contacts.lanes[contact.second])
    at = cells_of(
      contact.distances,
      areas,
      cells[contact.first].first,
      cells[contact.second].second,
    )
    proof contact_is_true(shapes[0], :x, contacts, cells, areas, contact, lanes, at)
    proof contact_is_true(shapes[1], :y, contacts, cells, areas, contact, lanes, at)
    proof contact_is_true(shapes[2], :z, contacts, cells, areas, contact, lanes, at)
    add_both_ways(edit x, at[0], at[1], lanes, proof_only(shapes[0].view()))
    add_both_ways(edit y, at[2], at[3], lanes, proof_only(shapes[1].view()))
    add_both_ways(edit z, at[4], at[5], lanes, proof_only(shapes[2].view()))
  }
}

inline fn cells_of(
  distances: Distances,
  areas: [u32; 8],
  first: [u32; 8],
  second: [u32; 8],
) -> [u32; 8] {
  claim are_sums(result, distances, areas, first, second)

  var at = [u32(0); 8]
  for k in 0..8 {
    at[k] = u32(distances.bytes[k]) *% areas[k] +% first[k] +% second[k]
  }

  at
}

inline fn add_both_ways(
  edit tables: [Lanes],
  ahead: u32,
  behind: u32,
  lanes: Lanes,
  view: ProofOnly<View>,
) {
  proved require are_true_from(1, tables, view),
    is_true_at(ahead, lanes, view, 1),
    is_true_at(behind, lanes, view, 1)
  claim are_true_from(1, tables, view)

  spec first = tables.get(ahead) else lanes
  tables[ahead].add(lanes)
  proof union_is_true(ahead, first, lanes, tables[ahead], view)
  spec second = tables.get(behind) else lanes
  tables[behind].add(lanes)
  proof union_is_true(behind, second, lanes, tables[behind], view)
}

inline fn find_exits(hits: Hits, lanes: Lanes, edit frees_group: Lanes, edit frees_piece: Lanes) {
  proved require hits.are_true()
  claim every lane in 0..lane_count {
    if (old frees_group).holds(lane) { frees_group.holds(lane) }
  }

  claim every lane, here in hits.positions {
    if lanes.holds(lane) and not frees_group.holds(lane) {
      every moving: Group { not here.frees(moving, hits.axis) }
    }
  }

  open = hits.open_lanes(lanes)
  if open.is_empty() { return }
  frees_group.add(open)
  frees_piece.add(hits.lanes_with_free_piece(open))
}

// What's to be listed, and for which lanes.
data Wanted { cluster: Group, lanes: Lanes, listing: Listing, max_offers: Int }

// Adds the slides or steps along one axis. This uses up the tables.
simd fn list(
  edit hits: Hits,
  wanted: Wanted,
  edit parties: List<Party>,
  edit spare: List<Party>,
  edit offers: List<Offer>,
) {
  proved require hits.are_true(), every here in hits.positions { here.cluster == wanted.cluster }
  claim hits.axis == old hits.axis, (old offers).is_prefix_of(offers)
  claim if succeeds and wanted.listing == :slides {
    has_offers(offers, (old hits).view(), wanted.lanes, Int.max_value())
  }

  hits.follow_pushes()
  var count = hits.list_parties(wanted.cluster, wanted.lanes, edit parties, edit spare)
  var distance = 1
  if wanted.listing == :steps { return list_steps(hits, parties[..count], edit offers) }
  spec view = hits.view()
  while count > 0 {
    invariant (old offers).is_prefix_of(offers), 0 < distance < horizon, count <= parties.size
    invariant has_offers(offers, view, wanted.lanes, distance - 1),
      has_all_parties(parties[..count], view, wanted.lanes, distance)

    if distance + 1 == horizon or offers.size > wanted.max_offers { fail TooLoose {} }
    spec before = offers
    offer_all(parties[..count], hits.axis, distance, edit offers)
    proof one_more_distance_is_offered(
      before,
      offers,
      parties[..count],
      view,
      wanted.lanes,
      distance,
    )
    distance += 1
    count = hits.keep_unblocked(edit parties[..count], distance, proof_only(wanted.lanes))
  }
}

inline fn offer_all(parties: [Party], axis: Axis, distance: Int, edit offers: List<Offer>) {
  claim (old offers).is_prefix_of(offers), are_offered(parties, axis, distance, offers)

  for party in parties {
    offers.push(Offer { slide: Slide { moving: party.pieces, axis, distance }, lanes: party.lanes })
  }
}

inline fn list_steps(hits: Hits, parties: [Party], edit offers: List<Offer>) {
  claim (old offers).is_prefix_of(offers)

  for party in parties {
    lanes = hits.lanes_where_inseparable(party)
    slide = Slide { moving: party.pieces, axis: hits.axis, distance: 1 }
    if not lanes.is_empty() { offers.push(Offer { slide, lanes }) }
  }
}
