// Splits forecasts that tell different stories. Clustering proposes a few ways to split them, and
// `are_distinct` decides whether any is good enough.
import ./distance { Distances }

// Forecasts, by their positions in the ensemble.
pub type Members = List<Size>

// A story takes five forecasts, and a tenth of them all. Fewer than that join the nearest group.
fn fewest_members(count: Size) -> Size { max(5, count.ceil_div(10)) }

// Returns the groups. There's just one if the forecasts have no distinct groups.
pub fn split(distances: Distances) -> List<Members> {
  claim is_partition(result, distances.rows.size)
  claim differ_more_than_within(result, distances)

  var best: List<Members> = [everyone(distances.rows.size)]
  for cores in propose_cores(distances) {
    groups = gather_around(cores, distances)
    if groups.size > best.size and are_distinct(groups, distances) { best = groups }
  }

  best
}

// Each forecast is in exactly one group, once, and the groups hold nothing else.
pub spec fn is_partition(groups: [Members], count: Int) -> Bool {
  (every index in 0..count { groups.sum(group => group.count_of(index)) == 1 })
    and every group in groups {
      every index in group { index < count }
    }
}

// Any two forecasts from different groups differ more than two from either group do on average.
pub spec fn differ_more_than_within(groups: [Members], distances: Distances) -> Bool {
  every i, group in groups {
    every j, other in groups { i == j or stands_apart(group, other, distances) }
  }
}

spec fn stands_apart(group: Members, other: Members, distances: Distances) -> Bool {
  if not distances.covers(group) or not distances.covers(other) { return false }
  pairs = group.size * (group.size - 1)
  within = group.sum(a => group.sum(b => Int(distances.rows[a][b])))
  every a in group {
    every b in other { distances.rows[a][b] * pairs > within }
  }
}

fn are_distinct(groups: [Members], distances: Distances) -> Bool {
  proved require every group in groups { distances.covers(group) }
  claim if result { differ_more_than_within(groups, distances) }

  for i, group in groups {
    for j, other in groups {
      if i != j and not is_apart(group, other, distances) { return false }
    }
  }

  true
}

fn is_apart(group: Members, other: Members, distances: Distances) -> Bool {
  proved require distances.covers(group) and distances.covers(other)
  claim if result { stands_apart(group, other, distances) }

  distances.gap(group, other) > distances.spread(group)
}

pub fn everyone(count: Size) -> Members { List.filled_by(count, index => Size(index)) }

// Makes a group of each core, and adds each remaining forecast to the group of its nearest core.
fn gather_around(cores: [Members], distances: Distances) -> List<Members> {
  claim is_partition(result, distances.rows.size)

  var groups = List.filled(cores.size, Members())
  for index in 0..distances.rows.size { groups[home_of(index, cores, distances)].push(index) }

  groups
}

fn home_of(index: Size, cores: [Members], distances: Distances) -> Size {
  cores.find_where(core => core.has(index))
    else cores.find_min_by(core => distances.total([index], core) / core.size)
    else panic("a proposal has cores")
}

// Merges the two clusters that are closest on average, until one is left. A *core* is a cluster
// that's large enough to be a group. Whenever two are about to merge, the cores are a proposal.
fn propose_cores(distances: Distances) -> List<List<Members>> {
  fewest = fewest_members(distances.rows.size)
  var clusters = Clusters(distances), proposals = List<List<Members>>()
  while clusters.members.size > 1 {
    (first, second) = clusters.closest_pair()
    if min(clusters.members[first].size, clusters.members[second].size) >= fewest {
      proposals.push(clusters.members.filter(members => members.size >= fewest))
    }

    clusters.merge(first, second)
  }

  proposals
}

// `totals` has the sum of the distances between the members of each two clusters.
type Clusters { members: List<Members>, totals: List<List<Int>> }

fn Clusters.new(distances: Distances) -> Clusters {
  Clusters {
    members: everyone(distances.rows.size).map(index => List.filled(1, index)),
    totals: distances.rows.map(row => row.map(distance => Int(distance))),
  }
}

// Returns the lower position first.
fn Clusters.closest_pair(self) -> (Int, Int) {
  var closest = (0, 1), least = F64.infinity()
  for second, row in @totals {
    for first in 0..second {
      average = F64(row[first]) / F64(@members[first].size * @members[second].size)
      if average < least { (closest, least) = ((first, second), average) }
    }
  }

  closest
}

fn Clusters.merge(edit self, kept: Int, dropped: Int) {
  require kept < dropped

  moved = @members.remove(dropped)
  @members[kept].append(moved)
  dropped_row = @totals.remove(dropped)
  for column, total in dropped_row { @totals[kept][column] += total }
  for edit row in @totals {
    total = row.remove(dropped)
    row[kept] += total
  }
}
