// Splits forecasts that tell different stories. Clustering proposes a few ways to split them, and
// `are_distinct` decides whether any is good enough. If none is, their peaks may still split them.
import ./distance { Distances }
import ./indexes { all_indexes }
import ./wind { Speed }

// Forecasts, by their positions in the ensemble.
pub type Members = List<Size>

// What the groups were found by.
pub type Basis = curves | peaks

// There's just one group if the forecasts have no distinct groups.
pub data Split { groups: List<Members>, basis: Basis }

// A story takes five forecasts, and a tenth of them all. Fewer than that join the nearest group.
fn fewest_members(count: Size) -> Size { max(5, count.ceil_div(10)) }

// `peaks` has each forecast's highest reading.
pub fn split(distances: Distances, peaks: [Speed]) -> Split {
  require peaks.size == distances.rows.size
  claim is_partition(result.groups, distances.rows.size)
  claim are_large_enough(result.groups, distances.rows.size)
  claim differ_more_on_average(result.groups, distances)
  claim if result.basis is :curves { differ_more_by_closest_pair(result.groups, distances) }

  groups = split_by_curves(distances)
  if groups.size == 1 and split_by_peaks(distances, peaks) is some(sides) {
    return Split { groups: sides, basis: :peaks }
  }

  Split { groups, basis: :curves }
}

fn split_by_curves(distances: Distances) -> List<Members> {
  claim is_partition(result, distances.rows.size)
  claim are_large_enough(result, distances.rows.size)
  claim differ_more_by_closest_pair(result, distances)
  claim differ_more_on_average(result, distances)

  var best: List<Members> = [all_indexes(distances.rows.size)]
  for cores in propose_cores(distances) {
    groups = gather_around(cores, distances)
    if groups.size > best.size and are_distinct(groups, distances) { best = groups }
  }

  best
}

// In thousandths. Readings in whole numbers leave a step this wide by their rounding alone.
const rounding_step = 1000

// Storms at varying hours can be as far from each other as the nearest is from a calm forecast, so
// this asks only that the two sides differ more on average.
fn split_by_peaks(distances: Distances, peaks: [Speed]) -> List<Members>? {
  require peaks.size == distances.rows.size
  claim if result is some(sides) {
    is_partition(sides, distances.rows.size) and differ_more_on_average(sides, distances)
  }

  claim if result is some(sides) { are_large_enough(sides, distances.rows.size) }

  order = all_indexes(peaks.size).sorted_by(index => peaks[index])
  rising = order.map(index => peaks[index].units)
  cut = try widest_step(rising)
  step = rising[cut] - rising[cut - 1]
  if step <= rounding_step { return none }
  if step <= spread_of(rising[..cut]) or step <= spread_of(rising[cut..]) { return none }

  sides = gather_around(cut_in_two(order, cut), distances)
  if not is_apart_on_average(sides[0], sides[1], distances) { return none }
  if not is_apart_on_average(sides[1], sides[0], distances) { return none }
  sides
}

// The side with the first column comes first, as it does among clusters.
fn cut_in_two(order: Members, cut: Int) -> List<Members> {
  proved require every index in 0..order.size { order.count_of(index) == 1 }
  proved require every index in order { index < order.size }
  proved require is_enough(cut, order.size) and is_enough(order.size - cut, order.size)
  claim result.size == 2 and are_cores(result, order.size)

  [order[..cut].sorted(), order[cut..].sorted()].sorted()
}

// Returns how many peaks are below the widest step that leaves enough for a group on each side. Of
// equal steps, it takes the lowest.
fn widest_step(rising: [Int]) -> Int? {
  claim if result is some(cut) {
    is_enough(cut, rising.size) and is_enough(rising.size - cut, rising.size)
  }

  fewest = fewest_members(rising.size)
  var cuts = List<Int>()
  for cut in fewest..=rising.size - fewest { cuts.push(cut) }
  cuts.max_by(cut => rising[cut] - rising[cut - 1])
}

// Returns the average difference between two of the peaks, rounded down. A whole number is more
// than that just when it's more than the exact average.
fn spread_of(peaks: [Int]) -> Int {
  peaks.sum(a => peaks.sum(b => (a - b).abs())) / (peaks.size * (peaks.size - 1))
}

// Each forecast is in exactly one group, once, and the groups hold nothing else.
pub spec fn is_partition(groups: [Members], count: Int) -> Bool {
  (every index in 0..count { groups.sum(group => group.count_of(index)) == 1 })
    and every group in groups {
      every index in group { index < count }
    }
}

// Whether this many forecasts are at least five, and a tenth of them all.
pub spec fn is_enough(members: Int, count: Int) -> Bool { members >= 5 and 10 * members >= count }

// Forecasts that aren't split can be any number.
spec fn are_large_enough(groups: [Members], count: Int) -> Bool {
  groups.size == 1 or every group in groups { is_enough(group.size, count) }
}

// Each is large enough for a group, and no forecast is in two of them, or in one twice.
spec fn are_cores(cores: [Members], count: Int) -> Bool {
  (every index in 0..count { cores.sum(core => core.count_of(index)) <= 1 })
    and every core in cores {
      is_enough(core.size, count) and every index in core { index < count }
    }
}

// Even the closest two forecasts from different groups differ more than two from either group do on
// average.
pub spec fn differ_more_by_closest_pair(groups: [Members], distances: Distances) -> Bool {
  every i, group in groups {
    every j, other in groups {
      i == j or stands_apart_by_closest_pair(group, other, distances)
    }
  }
}

spec fn stands_apart_by_closest_pair(group: Members, other: Members, distances: Distances) -> Bool {
  if not distances.covers(group) or not distances.covers(other) { return false }
  pairs = group.size * (group.size - 1)
  within = group.sum(a => group.sum(b => Int(distances.rows[a][b])))
  every a in group {
    every b in other { distances.rows[a][b] * pairs > within }
  }
}

// Two forecasts from different groups differ more on average than two from either group do.
pub spec fn differ_more_on_average(groups: [Members], distances: Distances) -> Bool {
  every i, group in groups {
    every j, other in groups { i == j or stands_apart_on_average(group, other, distances) }
  }
}

pub spec fn stands_apart_on_average(group: Members, other: Members, distances: Distances) -> Bool {
  opaque
  if not distances.covers(group) or not distances.covers(other) { return false }
  within = group.sum(a => group.sum(b => Int(distances.rows[a][b])))
  across = group.sum(a => other.sum(b => Int(distances.rows[a][b])))

  // Both averages are multiplied by group.size * (group.size - 1) * other.size.
  across * (group.size - 1) > within * other.size
}

fn are_distinct(groups: [Members], distances: Distances) -> Bool {
  proved require every group in groups { distances.covers(group) }
  claim if result { differ_more_by_closest_pair(groups, distances) }
  claim if result { differ_more_on_average(groups, distances) }

  for i, group in groups {
    for j, other in groups {
      if i != j and not is_apart_by_closest_pair(group, other, distances) { return false }
    }
  }

  true
}

fn is_apart_by_closest_pair(group: Members, other: Members, distances: Distances) -> Bool {
  proved require distances.covers(group) and distances.covers(other)
  claim if result { stands_apart_by_closest_pair(group, other, distances) }
  claim if result { stands_apart_on_average(group, other, distances) }

  (gap, spread) = (distances.gap(group, other), distances.spread(group))
  spec within = group.sum(a => group.sum(b => Int(distances.rows[a][b])))
  spec across = group.sum(a => other.sum(b => Int(distances.rows[a][b])))
  if gap > spread {
    proof average_beats(gap, across, within, group.size, other.size)
  }

  gap > spread
}

// If the closest pair across two groups, of n and m, beats the average within the first, then so
// does the average across them.
proof fn average_beats(gap: Int, across: Int, within: Int, n: Int, m: Int) {
  require n >= 2 and m >= 1
  require gap * m * n <= across and gap * (n * (n - 1)) > within
  claim across * (n - 1) > within * m
}

// It compares totals, since two averages that differ could round to the same number.
fn is_apart_on_average(group: Members, other: Members, distances: Distances) -> Bool {
  proved require distances.covers(group) and distances.covers(other)
  claim if result { stands_apart_on_average(group, other, distances) }

  (across, within) = (distances.total(group, other), distances.total(group, group))
  i128(across) * (group.size - 1) > i128(within) * other.size
}

// Makes a group of each core, and adds each remaining forecast to the group of its nearest core.
fn gather_around(cores: [Members], distances: Distances) -> List<Members> {
  proved require are_cores(cores, distances.rows.size)
  claim is_partition(result, distances.rows.size)
  claim result.size == cores.size
  claim every group in result { is_enough(group.size, distances.rows.size) }

  var groups = List.filled(cores.size, Members())
  for index in 0..distances.rows.size {
    // Each group has gained at least the members of its core that have been placed so far.
    invariant every at, core in cores { groups[at].size >= core.count(member => member < index) }

    proof in_one_core(cores, index)
    prove every core in cores {
      core.count(member => member < index + 1)
        == core.count(member => member < index) + core.count_of(index)
    }

    groups[home_of(index, cores, distances)].push(index)
  }

  groups
}

proof fn in_one_core(cores: [Members], index: Size) {
  require cores.sum(core => core.count_of(index)) <= 1
  claim every core in cores { core.count_of(index) <= 1 }
  claim every i, core in cores {
    every j, other in cores { i == j or not core.has(index) or not other.has(index) }
  }
}

fn home_of(index: Size, cores: [Members], distances: Distances) -> Size {
  claim result < cores.size
  claim if any core in cores { core.has(index) } { cores[result].has(index) }

  cores.find_where(core => core.has(index))
    else cores.find_min_by(core => distances.total([index], core) / core.size)
    else panic("a proposal has cores")
}

// Merges the two clusters that are closest on average, until one is left. A *core* is a cluster
// that's large enough to be a group. Whenever two are about to merge, the cores are a proposal.
fn propose_cores(distances: Distances) -> List<List<Members>> {
  claim every cores in result { are_cores(cores, distances.rows.size) }

  fewest = fewest_members(distances.rows.size)
  var clusters = Clusters(distances), proposals = List<List<Members>>()
  while clusters.members.size > 1 {
    invariant is_partition(clusters.members, distances.rows.size)
    invariant every cores in proposals { are_cores(cores, distances.rows.size) }

    (first, second) = clusters.closest_pair()
    if min(clusters.members[first].size, clusters.members[second].size) >= fewest {
      proposals.push(clusters.members.filter(members => members.size >= fewest))
    }

    clusters.merge(first, second)
  }

  proposals
}

// `totals` has the sum of the distances between the members of each two clusters.
type Clusters { members: List<Members>, totals: List<List<Int>> }

fn Clusters.new(distances: Distances) -> Clusters {
  claim is_partition(result.members, distances.rows.size)

  Clusters {
    members: all_indexes(distances.rows.size).map(index => List.filled(1, index)),
    totals: distances.rows.map(row => row.map(distance => Int(distance))),
  }
}

// Returns the lower position first.
fn Clusters.closest_pair(self) -> (Int, Int) {
  var closest = (0, 1), least = F64.infinity()
  for second, row in @totals {
    for first in 0..second {
      average = F64(row[first]) / F64(@members[first].size * @members[second].size)
      if average < least { (closest, least) = ((first, second), average) }
    }
  }

  closest
}

fn Clusters.merge(edit self, kept: Int, dropped: Int) {
  require kept < dropped
  claim every count: Size {
    if is_partition(old @members, count) { is_partition(@members, count) }
  }

  moved = @members.remove(dropped)
  @members[kept].append(moved)
  dropped_row = @totals.remove(dropped)
  for column, total in dropped_row { @totals[kept][column] += total }
  for edit row in @totals {
    total = row.remove(dropped)
    row[kept] += total
  }
}
