// Does what a Scout does, for hundreds of positions at once.
//
// Positions that are near each other in a search differ in only a few pieces. So the masks are read
// once for each way that two pieces are placed anywhere in the batch, and each fact about the
// pieces is kept as the set of lanes where it's true. One vector instruction then reasons about
// them all.
import ./geometry { Axis, Point }
import ./group { Group }
import ./job { Job }
import ./lanes { Lanes, lane_count }
import ./masks { Masks }
import ./packing { Key }
import ./scout { Listing, Slide }
import ./survey

// Collisions that are further off than this are recorded as if they were here.
const horizon = 32

// The most groups that are listed for one axis.
const max_groups = 1 << 12

// There are too many slides, or they're too long. A Scout has to list them.
pub data TooLoose {}

// In these lanes, a piece is at this offset.
data Spot { lanes: Lanes = Lanes {}, offset: Point = geometry.origin }

// In these lanes, the first piece of a pair would hit the second after this many cells on each
// axis, going ahead or going behind. It's 0 if it never would.
data Contact { lanes: Lanes = Lanes {}, ahead: [u8; 4] = [0; 4], behind: [u8; 4] = [0; 4] }

// Two pieces, and where their contacts are in the list.
data Pair { first: Size, second: Size, start: Size, end: Size }

// Some clumps that can move in these lanes, and the pieces that they're made of.
data Party { lanes: Lanes = Lanes {}, clumps: u64 = 0, pieces: Group = 0 }

// What's in the way along one axis. A clump is a set of pieces that are held together on this axis
// in every lane, and the clumps are in the order of their lowest pieces.
type Hits {
  touching: survey.Obstacles = survey.Obstacles {},  // These touch in every lane.
  furthest: Size = 0,
  clumps: List<Group> = [],

  // There's a square table for each distance up to the furthest. Row a and column b have the lanes
  // where clump a would hit clump b after that distance. Table 0 has those where it ever would.
  tables: List<Lanes> = [],
}

// One WideSurvey is used for batch after batch, so that it needn't allocate.
pub type WideSurvey {
  members: List<Int>,
  spots: List<Spot> = [],
  spot_ends: [Size; 64] = [0; 64],  // These are by place in `members`, after a 0.
  overlaps: List<Spot> = [],
  contacts: List<Contact> = [],
  pairs: List<Pair> = [],
  by_axis: List<Hits>,
  parties: List<Party> = [],
  next_parties: List<Party> = [],
  pub readonly frees_group: Lanes = Lanes {},  // This includes the lanes that free a piece.
  pub readonly frees_piece: Lanes = Lanes {},
  shut: Lanes = Lanes {},
}

pub fn WideSurvey.new(cluster: Group) -> WideSurvey {
  WideSurvey { members: group.members(cluster), by_axis: Axis.all.map(_ => Hits {}) }
}

// The job's packing has to have places.
pub fn WideSurvey.measure<n>(edit self, job: Job, keys: [Key<n>]) {
  @find_spots(job, keys)
  @find_contacts(job.masks)
  lanes = Lanes.first(keys.size)
  (@frees_group, @frees_piece) = (Lanes {}, Lanes {})
  for axis in Axis.all {
    edit hits = @by_axis[Int(axis)]
    hits.tabulate(job.cluster, @pairs, @contacts, Int(axis))
    open = hits.open_lanes(lanes)
    if open.is_empty() { continue }
    @frees_group.add(open)
    @frees_piece.add(hits.lanes_with_free_piece(open))
  }

  @shut = lanes.without(@frees_group)
}

simd fn WideSurvey.find_spots<n>(edit self, job: Job, keys: [Key<n>]) {
  require keys.size <= lane_count

  @spots.clear()
  var places = [u32(0); lane_count]
  for index, piece in @members {
    field = job.packing.place_field(piece)
    for lane, key in keys { places[lane] = field.place_in_word(key.words[field.word]) }
    var left = Lanes.first(keys.size)
    while left.lowest() is some(lane) {
      lanes = Lanes.where_equal(places, places[lane]).both(left)
      @spots.push(Spot { lanes, offset: job.packing.offset_of(keys[lane], piece) })
      left = left.without(lanes)
    }

    @spot_ends[index + 1] = @spots.size
  }
}

simd fn WideSurvey.find_contacts(edit self, masks: Masks) {
  @pairs.clear()
  @overlaps.grow_to(lane_count + 1, Spot {})
  for edit hits in @by_axis { hits.touching = survey.Obstacles {} }
  var end = 0, furthest = [u8(0); 4]
  for i, first in @members {
    for j, second in @members[..i] {
      count = overlap(
        @spots[@spot_ends[i]..@spot_ends[i + 1]],
        @spots[@spot_ends[j]..@spot_ends[j + 1]],
        edit @overlaps,
      )

      start = end
      @contacts.grow_to(start + count, Contact {})
      end += count
      for axis in Axis.all {
        (a, mask) = (Int(axis), masks.of_piece(first, axis)[second])
        var ahead_differs = u8(0), behind_differs = u8(0), most = furthest[a]
        for k, edit contact in @contacts[start..end] {
          room = mask.room(@overlaps[k].offset.turned(axis))
          (ahead, behind) = (hit_distance(room.ahead), hit_distance(room.behind))
          contact.lanes = @overlaps[k].lanes
          (contact.ahead[a], contact.behind[a]) = (ahead, behind)
          ahead_differs |= ahead ^ 1
          behind_differs |= behind ^ 1
          most = max(most, max(ahead, behind))
        }

        furthest[a] = most
        if ahead_differs == 0 { @by_axis[a].touching.add(first, second) }
        if behind_differs == 0 { @by_axis[a].touching.add(second, first) }
      }

      @pairs.push(Pair { first, second, start, end })
    }
  }

  for a, edit hits in @by_axis { hits.furthest = max(furthest[a], 1) }
}

// Lists each way that two pieces are placed in some lane, and returns how many there are.
inline fn overlap(firsts: [Spot], seconds: [Spot], edit overlaps: [Spot]) -> Size {
  var count: Size = 0
  for first in firsts {
    for second in seconds {
      lanes = first.lanes.both(second.lanes)
      overlaps[count] = Spot { lanes, offset: first.offset.minus(second.offset) }
      count += Int(not lanes.is_empty())
    }
  }

  count
}

inline fn hit_distance(room: Int) -> u8 {
  if room == masks.unlimited { 0 } else { u8(min(room + 1, horizon)) }
}

simd fn Hits.tabulate(edit self, cluster: Group, pairs: [Pair], contacts: [Contact], axis: Int) {
  require 0 <= axis < 3

  var clump_of = [u8(0); 64], left = cluster
  @clumps.clear()
  while left != 0 {
    clump = @touching.cycle_through(left.trailing_zeros())
    group.each_member(clump, piece => { clump_of[piece] = u8(@clumps.size) })
    @clumps.push(clump)
    left &= ~clump
  }

  (side, area) = (@clumps.size, @clumps.size * @clumps.size)
  @tables.grow_to((@furthest + 1) * area, Lanes {})
  edit tables = @tables[..(@furthest + 1) * area]
  tables.fill(Lanes {})
  for pair in pairs {
    (a, b) = (Int(clump_of[pair.first]), Int(clump_of[pair.second]))
    if a == b { continue }
    for contact in contacts[pair.start..pair.end] {
      tables[contact.ahead[axis] * area + a * side + b].add(contact.lanes)
      tables[contact.behind[axis] * area + b * side + a].add(contact.lanes)
    }
  }

  for cell in 0..area {
    var ever = Lanes {}
    for distance in 1..=@furthest { ever.add(tables[distance * area + cell]) }
    tables[cell] = ever
  }
}

inline fn Hits.table(self, distance: Size) -> edit [Lanes] {
  @tables.chunk(distance, @clumps.size * @clumps.size)
}

// Returns the lanes where a group could slide on forever. Those are the ones where the first clump
// wouldn't push all the others along, or wouldn't be pushed by them all.
simd fn Hits.open_lanes(self, lanes: Lanes) -> Lanes {
  (side, ever) = (@clumps.size, @table(0))
  var pushed = [Lanes {}; 52], pushing = [Lanes {}; 52], open = lanes
  (pushed[0], pushing[0]) = (lanes, lanes)
  loop {
    var shut = lanes, gained = Lanes {}
    for a in 1..side {
      var is_pushed = pushed[a], is_pushing = pushing[a]
      for b in 0..side {
        is_pushed.add(pushed[b].both(ever[b * side + a]))
        is_pushing.add(pushing[b].both(ever[a * side + b]))
      }

      gained.add(is_pushed.without(pushed[a]).either(is_pushing.without(pushing[a])))
      (pushed[a], pushing[a]) = (is_pushed, is_pushing)
      shut = shut.both(is_pushed).both(is_pushing)
    }

    open = lanes.without(shut)
    if open.is_empty() or gained.is_empty() { return open }
  }
}

simd fn Hits.lanes_with_free_piece(self, lanes: Lanes) -> Lanes {
  (side, ever) = (@clumps.size, @table(0))
  var free = Lanes {}
  for a, clump in @clumps {
    if clump.count_ones() != 1 { continue }
    var ahead = Lanes {}, behind = Lanes {}
    for b in 0..side {
      ahead.add(ever[a * side + b])
      behind.add(ever[b * side + a])
    }

    free.add(lanes.without(ahead.both(behind)))
  }

  free
}

// Makes table 1 say which clumps push which, directly or through others.
simd fn Hits.follow_pushes(edit self) {
  side = @clumps.size
  edit pushes = @table(1)
  for via in 0..side {
    for a in 0..side {
      reaches = pushes[a * side + via]
      if reaches.is_empty() { continue }
      for b in 0..side {
        onward = pushes[via * side + b]
        pushes[a * side + b].add(onward.both(reaches))
      }
    }
  }
}

// Visits each slide or step that some shut lane can make, with the lanes that can. This uses up the
// measurement.
pub inline fn WideSurvey.each_listed(
  edit self,
  listing: Listing,
  visit: fn(Slide, Lanes) fails TooLoose,
) {
  match listing {
    :nothing => {}
    :steps => @each_step(visit)
    :slides => @each_slide(visit)
  }
}

// Each lane gets its slides in a Scout's order.
inline fn WideSurvey.each_slide(edit self, visit: fn(Slide, Lanes) fails TooLoose) {
  for axis in Axis.all {
    edit hits = @by_axis[Int(axis)]
    hits.follow_pushes()
    var count = hits.list_parties(@shut, edit @parties, edit @next_parties), distance = 1
    while count > 0 {
      if distance + 1 == horizon { fail TooLoose {} }
      for party in @parties[..count] {
        visit(Slide { moving: party.pieces, axis, distance }, party.lanes)
      }

      distance += 1
      count = hits.keep_unblocked(edit @parties[..count], distance)
    }
  }
}

inline fn WideSurvey.each_step(edit self, visit: fn(Slide, Lanes) fails TooLoose) {
  for axis in Axis.all {
    edit hits = @by_axis[Int(axis)]
    hits.follow_pushes()
    count = hits.list_parties(@shut, edit @parties, edit @next_parties)
    for party in @parties[..count] {
      lanes = hits.lanes_where_inseparable(party)
      if not lanes.is_empty() {
        visit(Slide { moving: party.pieces, axis, distance: 1 }, lanes)
      }
    }
  }
}

inline fn Hits.lanes_where_inseparable(self, party: Party) -> Lanes {
  (side, pushes, first) = (@clumps.size, @table(1), party.clumps.trailing_zeros())
  var lanes = party.lanes
  group.each_member(party.clumps & ~group.only(first), other => {
    lanes = lanes.both(pushes[first * side + other]).both(pushes[other * side + first])
  })

  lanes
}

// Lists the groups that can slide one cell, and returns how many there are. Each clump in turn
// stays or goes, in the lanes where that agrees with the choices before it.
simd fn Hits.list_parties(
  self,
  lanes: Lanes,
  edit parties: List<Party>,
  edit spare: List<Party>,
) -> Size {
  (side, pushes) = (@clumps.size, @table(1))
  parties.grow_to(1, Party {})
  parties[0] = Party { lanes }
  var count: Size = Int(not lanes.is_empty())
  for clump, pieces in @clumps {
    if count > max_groups { fail TooLoose {} }
    spare.grow_to(2 * count, Party {})
    edit next = spare[..2 * count]
    var next_count: Size = 0
    for party in parties[..count] {
      var must_go = Lanes {}, must_stay = Lanes {}
      group.each_member(party.clumps, going => must_go.add(pushes[going * side + clump]))
      group.each_member(group.first(clump) & ~party.clumps, still => {
        must_stay.add(pushes[clump * side + still])
      })

      (staying, going) = (party.lanes.without(must_go), party.lanes.without(must_stay))
      next[next_count] = Party { ..party, lanes: staying }
      next_count += Int(not staying.is_empty())
      next[next_count] = Party {
        lanes: going,
        clumps: party.clumps | group.only(clump),
        pieces: party.pieces | pieces,
      }

      next_count += Int(not going.is_empty())
    }

    swap(edit parties, edit spare)
    count = next_count
  }

  // In the first party nothing moves, and in the last everything does.
  if count < 2 { return 0 }
  parties.copy_items(1, 0, count - 2)
  count - 2
}

// Narrows parties that can slide one cell less than the distance to those that can go all of it.
simd fn Hits.keep_unblocked(self, edit parties: [Party], distance: Size) -> Size {
  (side, hits) = (@clumps.size, @table(distance))
  var count: Size = 0
  for index in 0..parties.size {
    party = parties[index]
    var blocked = Lanes {}
    group.each_member(party.clumps, going => {
      group.each_member(group.first(side) & ~party.clumps, still => {
        blocked.add(hits[going * side + still])
      })
    })

    lanes = party.lanes.without(blocked)
    parties[count] = Party { ..party, lanes }
    count += Int(not lanes.is_empty())
  }

  count
}
