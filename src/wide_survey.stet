// Does what a Scout does, for hundreds of positions at once.
//
// Positions that are near each other in a search differ in only a few pieces. So the masks are read
// once for each way that two pieces are placed anywhere in the batch, and each fact about the
// pieces is kept as the set of lanes where it's true. One vector instruction then reasons about
// them all.
import ./contacts { Contacts, Distances, horizon }
import ./geometry { Axis }
import ./group { Group }
import ./job { Job }
import ./lanes { Lanes }
import ./obstacles { Obstacles }
import ./packing { Key, Packing }
import ./scout { Listing, Slide }

// The most groups that are listed for one axis.
const max_groups = 1 << 12

// The most cells that one axis's tables have.
const max_table_cells = 1 << 16

// There are too many slides, or they're too long. A Scout has to list them.
pub data TooLoose {}

// Some clumps that can move in these lanes, and the pieces that they're made of.
data Party { lanes: Lanes = Lanes {}, clumps: u64 = 0, pieces: Group = 0 }

// What's in the way along one axis. A clump is a set of pieces that are held together on this axis
// in every lane, and the clumps are in the order of their lowest pieces.
type Hits {
  clumps: List<Group> = [],
  clump_of: [u8; 64] = [0; 64],  // This is by piece.

  // There's a square table for each distance up to the furthest. Row a and column b have the lanes
  // where clump a would hit clump b after that distance. Table 0 has those where it ever would.
  tables: List<Lanes> = [],
}

// One WideSurvey is used for batch after batch, so that it needn't allocate.
pub type WideSurvey {
  contacts: Contacts,
  apart: List<Distances> = [],
  cells: List<SpotCells> = [],
  by_axis: [Hits; 3],
  parties: List<Party> = [],
  next_parties: List<Party> = [],
  pub readonly frees_group: Lanes = Lanes {},  // This includes the lanes that free a piece.
  pub readonly frees_piece: Lanes = Lanes {},
  shut: Lanes = Lanes {},
}

// A contact's cell in each axis's table 0, in the order of its Distances, is the sum of its first
// spot's `first` and its second spot's `second`.
data SpotCells { first: [u32; 8] = [0; 8], second: [u32; 8] = [0; 8] }

pub spec fn WideSurvey.is_for(self, packing: Packing) -> Bool { @contacts.is_for(packing) }

pub fn WideSurvey.new(packing: Packing) -> WideSurvey {
  claim result.is_for(packing)

  WideSurvey { contacts: Contacts.new(packing), by_axis: [Hits {}, Hits {}, Hits {}] }
}

pub fn WideSurvey.measure<n>(edit self, job: Job, keys: [Key<n>]) {
  proved require @is_for(job.packing), job.packing.has_places
  claim @is_for(job.packing)

  @contacts.find(job, keys)
  @find_clumps(job.cluster)
  @tabulate()
  lanes = Lanes.first(keys.size)
  (@frees_group, @frees_piece) = (Lanes {}, Lanes {})
  for hits in @by_axis {
    open = hits.open_lanes(lanes)
    if open.is_empty() { continue }
    @frees_group.add(open)
    @frees_piece.add(hits.lanes_with_free_piece(open))
  }

  @shut = lanes.without(@frees_group)
}

simd fn WideSurvey.find_clumps(edit self, cluster: Group) {
  // For each pair of pieces, a byte stays 0 if they touch that way in every lane.
  (members, spots) = (@contacts.members[..], @contacts.spots[..])
  @apart.grow_to(members.size * members.size, Distances {})
  edit apart = @apart[..]
  apart.fill(Distances {})
  for contact in @contacts.all() {
    edit pair = apart[spots[contact.first].member * members.size + spots[contact.second].member]
    pair.bytes.store_le64(
      0,
      pair.bytes.load_le64(0) | (contact.distances.bytes.load_le64(0) ^ 0x0101_0101_0101_0101),
    )
  }

  for a, edit hits in @by_axis {
    var touching = Obstacles.new()
    for i, first in members {
      for j, second in members[..i] {
        pair = apart[i * members.size + j]
        touching.add_if(pair.bytes[2 * a] == 0, first, second)
        touching.add_if(pair.bytes[2 * a + 1] == 0, second, first)
      }
    }

    var left = cluster
    hits.clumps.clear()
    while left != 0 {
      clump = touching.cycle_through(left.trailing_zeros())
      group.each_member(clump, piece => { hits.clump_of[piece] = u8(hits.clumps.size) })
      hits.clumps.push(clump)
      left &= ~clump
    }
  }
}

simd fn WideSurvey.tabulate(edit self) {
  var areas = [u32(0); 8]
  for a, edit hits in @by_axis {
    area = hits.clumps.size * hits.clumps.size
    (areas[2 * a], areas[2 * a + 1]) = (u32(area), u32(area))
    size = (@contacts.furthest_along(a) + 1) * area
    if size > max_table_cells { fail TooLoose {} }
    hits.tables.clear()
    hits.tables.grow_to(size, Lanes {})
  }

  @cells.clear()
  for spot in @contacts.spots {
    var cells = SpotCells {}
    for a, hits in @by_axis {
      column = u32(hits.clump_of[@contacts.members[spot.member]])
      row = column * u32(hits.clumps.size)
      (cells.first[2 * a], cells.first[2 * a + 1]) = (row, column)
      (cells.second[2 * a], cells.second[2 * a + 1]) = (column, row)
    }

    @cells.push(cells)
  }

  @by_axis.edit_three(0, 1, 2, (edit x, edit y, edit z) => {
    add_contacts(@contacts, @cells, areas, edit x.tables, edit y.tables, edit z.tables)
  })

  for edit hits in @by_axis {
    area = hits.clumps.size * hits.clumps.size
    edit tables = hits.tables[..]
    for cell in 0..area {
      var ever = Lanes {}
      for at in cell + area..tables.size by area { ever.add(tables[at]) }
      tables[cell] = ever
    }
  }
}

// All three axes are done in one pass, since neighboring contacts often add to the same cell, and
// each addition has to wait for the last.
inline fn add_contacts(
  contacts: Contacts,
  cells: [SpotCells],
  areas: [u32; 8],
  edit x: [Lanes],
  edit y: [Lanes],
  edit z: [Lanes],
) {
  for contact in contacts.all() {
    lanes = contacts.lanes[contact.first].both(contacts.lanes[contact.second])
    (first, second) = (cells[contact.first].first, cells[contact.second].second)
    var at = [u32(0); 8]
    for k in 0..8 {
      at[k] = u32(contact.distances.bytes[k]) *% areas[k] +% first[k] +% second[k]
    }

    for k in 0..2 {
      x[at[k]].add(lanes)
      y[at[2 + k]].add(lanes)
      z[at[4 + k]].add(lanes)
    }
  }
}

inline fn Hits.table(self, distance: Size) -> edit [Lanes] {
  @tables.chunk(distance, @clumps.size * @clumps.size)
}

// Returns the lanes where a group could slide on forever. Those are the ones where the first clump
// wouldn't push all the others along, or wouldn't be pushed by them all.
simd fn Hits.open_lanes(self, lanes: Lanes) -> Lanes {
  (side, ever) = (@clumps.size, @table(0))
  var pushed = [Lanes {}; 52], pushing = [Lanes {}; 52], open = lanes
  (pushed[0], pushing[0]) = (lanes, lanes)
  loop {
    var shut = lanes, gained = Lanes {}
    for a in 1..side {
      var is_pushed = pushed[a], is_pushing = pushing[a]
      for b in 0..side {
        is_pushed.add(pushed[b].both(ever[b * side + a]))
        is_pushing.add(pushing[b].both(ever[a * side + b]))
      }

      gained.add(is_pushed.without(pushed[a]).either(is_pushing.without(pushing[a])))
      (pushed[a], pushing[a]) = (is_pushed, is_pushing)
      shut = shut.both(is_pushed).both(is_pushing)
    }

    open = lanes.without(shut)
    if open.is_empty() or gained.is_empty() { return open }
  }
}

simd fn Hits.lanes_with_free_piece(self, lanes: Lanes) -> Lanes {
  (side, ever) = (@clumps.size, @table(0))
  var free = Lanes {}
  for a, clump in @clumps {
    if clump.count_ones() != 1 { continue }
    var ahead = Lanes {}, behind = Lanes {}
    for b in 0..side {
      ahead.add(ever[a * side + b])
      behind.add(ever[b * side + a])
    }

    free.add(lanes.without(ahead.both(behind)))
  }

  free
}

// Makes table 1 say which clumps push which, directly or through others.
simd fn Hits.follow_pushes(edit self) {
  side = @clumps.size
  edit pushes = @table(1)
  for via in 0..side {
    for a in 0..side {
      reaches = pushes[a * side + via]
      if reaches.is_empty() { continue }
      for b in 0..side {
        onward = pushes[via * side + b]
        pushes[a * side + b].add(onward.both(reaches))
      }
    }
  }
}

// Visits each slide or step that some shut lane can make, with the lanes that can. This uses up the
// measurement.
pub inline fn WideSurvey.each_listed(
  edit self,
  listing: Listing,
  visit: fn(Slide, Lanes) fails TooLoose,
) {
  match listing {
    :nothing => {}
    :steps => @each_step(visit)
    :slides => @each_slide(visit)
  }
}

// Each lane gets its slides in a Scout's order.
inline fn WideSurvey.each_slide(edit self, visit: fn(Slide, Lanes) fails TooLoose) {
  for axis in Axis.all {
    edit hits = @by_axis[Int(axis)]
    hits.follow_pushes()
    var count = hits.list_parties(@shut, edit @parties, edit @next_parties), distance = 1
    while count > 0 {
      if distance + 1 == horizon { fail TooLoose {} }
      for party in @parties[..count] {
        visit(Slide { moving: party.pieces, axis, distance }, party.lanes)
      }

      distance += 1
      count = hits.keep_unblocked(edit @parties[..count], distance)
    }
  }
}

inline fn WideSurvey.each_step(edit self, visit: fn(Slide, Lanes) fails TooLoose) {
  for axis in Axis.all {
    edit hits = @by_axis[Int(axis)]
    hits.follow_pushes()
    count = hits.list_parties(@shut, edit @parties, edit @next_parties)
    for party in @parties[..count] {
      lanes = hits.lanes_where_inseparable(party)
      if not lanes.is_empty() {
        visit(Slide { moving: party.pieces, axis, distance: 1 }, lanes)
      }
    }
  }
}

inline fn Hits.lanes_where_inseparable(self, party: Party) -> Lanes {
  (side, pushes, first) = (@clumps.size, @table(1), party.clumps.trailing_zeros())
  var lanes = party.lanes
  group.each_member(party.clumps & ~group.only(first), other => {
    lanes = lanes.both(pushes[first * side + other]).both(pushes[other * side + first])
  })

  lanes
}

// The lanes where a clump has to go, and those where it has to stay.
data Demand { go: Lanes = Lanes {}, stay: Lanes = Lanes {} }

// Lists the groups that can slide one cell, and returns how many there are. Each clump in turn
// stays or goes, in the lanes where that agrees with the choices before it.
simd fn Hits.list_parties(
  self,
  lanes: Lanes,
  edit parties: List<Party>,
  edit spare: List<Party>,
) -> Size {
  (side, pushes) = (@clumps.size, @table(1))
  parties.grow_to(1, Party {})
  parties[0] = Party { lanes }
  var demands = [[Demand {}; 2]; 52]  // These are by earlier clump, and by whether it goes.
  var count: Size = Int(not lanes.is_empty())
  for clump, pieces in @clumps {
    if count > max_groups { fail TooLoose {} }
    for earlier in 0..clump {
      demands[earlier][0].stay = pushes[clump * side + earlier]
      demands[earlier][1].go = pushes[earlier * side + clump]
    }

    spare.grow_to(2 * count, Party {})
    edit next = spare[..2 * count]
    var next_count: Size = 0
    for party in parties[..count] {
      var must_go = Lanes {}, must_stay = Lanes {}
      for earlier in 0..clump {
        demand = demands[earlier][Int((party.clumps >> earlier) & 1)]
        must_go.add(demand.go)
        must_stay.add(demand.stay)
      }

      (staying, going) = (party.lanes.without(must_go), party.lanes.without(must_stay))
      next[next_count] = Party { ..party, lanes: staying }
      next_count += Int(not staying.is_empty())
      next[next_count] = Party {
        lanes: going,
        clumps: party.clumps | group.only(clump),
        pieces: party.pieces | pieces,
      }

      next_count += Int(not going.is_empty())
    }

    swap(edit parties, edit spare)
    count = next_count
  }

  // In the first party nothing moves, and in the last everything does.
  if count < 2 { return 0 }
  parties.copy_items(1, 0, count - 2)
  count - 2
}

// Narrows parties that can slide one cell less than the distance to those that can go all of it.
simd fn Hits.keep_unblocked(self, edit parties: [Party], distance: Size) -> Size {
  (side, hits) = (@clumps.size, @table(distance))
  var count: Size = 0
  for index in 0..parties.size {
    party = parties[index]
    var blocked = Lanes {}
    group.each_member(party.clumps, going => {
      group.each_member(group.first(side) & ~party.clumps, still => {
        blocked.add(hits[going * side + still])
      })
    })

    lanes = party.lanes.without(blocked)
    parties[count] = Party { ..party, lanes }
    count += Int(not lanes.is_empty())
  }

  count
}
