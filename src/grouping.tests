import random
import server/scenarios
import ./distance { Distance }
import ./helpers/command { run_on }
import ./helpers/fixtures { doubtful_storm, hourly, loose_stories, steady }
import ./helpers/samples { choir_alone }
import ./wind { Ensemble }

fn real_split(ensemble: Ensemble) -> Split {
  split(Distances(ensemble), ensemble.forecasts.map(forecast => forecast.peak()))
}

fn groups_of(ensemble: Ensemble) -> List<Members> { real_split(ensemble).groups.sorted() }

// A day of gusty forecasts, each with a storm that peaks at the given hour.
fn storms(peaks: [F64], seed: Int) -> Ensemble {
  var rng = random.new(seed)
  hourly(peaks.map(peak => List.filled_by(25, hour => {
    storm = 60.0 * (-((F64(hour) - peak) / 2.5).powi(2)).exp()
    20 + storm.to_int_clamped(0, 60) + rng.below(7)
  })))
}

test "two sets of five are split, wherever their columns are" {
  expect groups_of(steady([1, 21, 2, 22, 3, 23, 4, 24, 5, 25]))
    == [[0, 2, 4, 6, 8], [1, 3, 5, 7, 9]]
}

test "the gap has to be more than the spread of each group" {
  // The spread of five speeds in a row is 2.
  expect groups_of(steady([1, 2, 3, 4, 5, 7, 7, 7, 7, 7])).size == 1
  expect groups_of(steady([7, 7, 7, 7, 7, 1, 2, 3, 4, 5])).size == 1
  expect groups_of(steady([1, 2, 3, 4, 5, 8, 8, 8, 8, 8])).size == 2
}

test "equal forecasts aren't split" {
  expect groups_of(steady(List.filled(each(1, 2, 20), 7))).size == 1
}

test "a group takes five forecasts, and a tenth of them all" {
  expect groups_of(steady(List.filled(10, 3) + List.filled(4, 30))).size == 1
  expect groups_of(steady(List.filled(45, 3) + List.filled(5, 30))).size == 2
  expect groups_of(steady(List.filled(46, 3) + List.filled(5, 30))).size == 1
}

test "a forecast that's like no other joins the nearest group" {
  expect groups_of(steady([1, 1, 1, 1, 1, 20, 20, 20, 20, 20, 45]))
    == [[0, 1, 2, 3, 4], [5, 6, 7, 8, 9, 10]]
}

test "a storm whose timing varies smoothly is one story" {
  peaks = List.filled_by(50, index => 7.0 + F64(index) / 5.0)
  expect groups_of(storms(peaks, each(0..10))).size == 1
}

test "storms at a few distinct times are found" {
  stories = each(2, 3, 4)
  peaks = List.filled_by(50, index => 4.0 + 5.0 * F64(index % stories) + F64(index) / 50.0)
  groups = groups_of(storms(peaks, each(0..10)))
  expect groups.size == stories
  for story, group in groups { expect group.all(index => index % stories == story) }
}

// `apart` gives the distance between two forecasts, and gets the earlier one first.
fn split_of(peaks: List<Int>, apart: fn(Int, Int) -> Distance) -> Split {
  rows = List.filled_by(peaks.size, a => {
    List.filled_by(peaks.size, b => if a == b { Distance(0) } else { apart(min(a, b), max(a, b)) })
  })

  split(Distances { rows }, peaks.map(peak => Speed(peak)))
}

test "the curves have to differ more across the sides than within each, by however little" {
  peaks = List.filled(5, 3) + List.filled(6, 20)
  is_low_side_tight = each(true, false)
  extra = each(0, 1)
  found = split_of(peaks, (a, b) => {
    is_in_tight_side = if is_low_side_tight { b < 5 } else { a >= 5 }
    if is_in_tight_side { 10 } else if (a, b) == (0, 5) { 1000 + extra } else { 1000 }
  })

  expect found.groups.size == 1 + extra
}

test "of equal steps between peaks, the lowest is cut" {
  // Either cut would pass the other tests.
  peaks = List.filled(5, 21) + List.filled(5, 11) + List.filled(5, 1)
  expect split_of(peaks, (a, b) => if a < 5 and b >= 10 { 1001 } else { 1000 })
    == Split { groups: [[0, 1, 2, 3, 4, 5, 6, 7, 8, 9], [10, 11, 12, 13, 14]], basis: :peaks }
}

test "a wider step that leaves too few on one side is passed over" {
  peaks: List<Int> = [1, 1, 1, 1, 1, 11, 11, 11, 11, 11, 30]
  expect split_of(peaks, (a, b) => if a == 0 and b >= 5 { 1001 } else { 1000 }).groups
    == [[0, 1, 2, 3, 4], [5, 6, 7, 8, 9, 10]]
}

// Averages a measure over each two different forecasts. Floats tell fractions this small apart.
fn average(these: Members, those: Members, measure: fn(Size, Size) -> Int) -> F64 {
  values = these.flat_map(a => those.filter(b => b != a).map(b => measure(a, b)))
  F64(values.sum()) / F64(values.size)
}

// The distances of hourly forecasts, where the first and last readings stand for half as long.
fn model_distances(ensemble: Ensemble) -> List<List<Int>> {
  last = ensemble.times.size - 1
  ensemble.forecasts.map(a => ensemble.forecasts.map(b => {
    squares = List.filled_by(last + 1, hour => (a.speeds[hour] - b.speeds[hour]).units.pow(2))
    ((2 * squares.sum() - squares[0] - squares[last]) / (2 * last)).isqrt()
  }))
}

fn is_enough(members: Members, all: Members) -> Bool {
  members.size >= 5 and members.size * 10 >= all.size
}

// Merges the two clusters that are closest on average. It keeps no totals from one time to the
// next.
fn model_merge(clusters: [Members], rows: [List<Int>]) -> List<Members> {
  var pairs = List<(Int, Int)>()
  for later in 0..clusters.size {
    for earlier in 0..later { pairs.push((earlier, later)) }
  }

  (i, j) = pairs.min_by(((i, j)) => average(clusters[i], clusters[j], (a, b) => rows[a][b]))
    else panic("there are two clusters")
  var merged = clusters.filter(cluster => cluster != clusters[i] and cluster != clusters[j])
  merged.push((clusters[i] + clusters[j]).sorted())
  merged.sorted()
}

// A slow model of the search by curves. A cluster that's large enough is a core, and the cores are
// tried whenever the next merge would leave one fewer of them.
fn model_stories(all: Members, rows: [List<Int>]) -> List<Members> {
  var best: List<Members> = [all], clusters = all.map(a => Members.filled(1, a))
  while clusters.size > 1 {
    cores = clusters.filter(cluster => is_enough(cluster, all))
    clusters = model_merge(clusters, rows)
    if clusters.count(cluster => is_enough(cluster, all)) >= cores.size { continue }

    var groups = copy cores
    for loner in all.filter(a => not cores.any(core => core.has(a))) {
      nearest = cores.find_min_by(core => average([loner], core, (a, b) => rows[a][b]).floor())
      groups[nearest else panic("there are cores")].push(loner)
    }

    stand_apart = groups.all(group => {
      spread = average(group, group, (a, b) => rows[a][b])
      group.all(a => all.all(b => group.has(b) or F64(rows[a][b]) > spread))
    })

    if stand_apart and groups.size > best.size { best = groups.map(group => group.sorted()) }
  }

  best
}

// A slow model of the split by peaks.
fn model_sides(all: Members, peaks: [Int], rows: [List<Int>]) -> List<Members>? {
  var widest = 0, sides = List<Members>()
  for peak in peaks.sorted() {
    (low, high) = (all.filter(a => peaks[a] <= peak), all.filter(a => peaks[a] > peak))
    if not is_enough(low, all) or not is_enough(high, all) { continue }
    step = high.map(a => peaks[a]).sorted()[0] - peak
    if step > widest { (widest, sides) = (step, [low, high]) }
  }

  if sides.is_empty() or F64(widest) / 1000.0 <= 1.0 { return none }
  across = average(sides[0], sides[1], (a, b) => rows[a][b])
  stand_apart = sides.all(side => {
    F64(widest) > average(side, side, (a, b) => (peaks[a] - peaks[b]).abs())
      and across > average(side, side, (a, b) => rows[a][b])
  })

  if stand_apart { sides.sorted() } else { none }
}

// It calls none of the program's code.
fn model_split(ensemble: Ensemble) -> Split {
  all = Members.filled_by(ensemble.forecasts.size, index => Size(index))
  peaks = ensemble.forecasts.map(forecast => forecast.speeds.sorted().reversed()[0].units)
  rows = model_distances(ensemble)
  stories = model_stories(all, rows)
  if stories.size == 1 and model_sides(all, peaks, rows) is some(sides) {
    return Split { groups: sides, basis: :peaks }
  }

  Split { groups: stories, basis: :curves }
}

test "forecasts that their curves don't split are split by their peaks, as a model does" (
  seed: u8,
) {
  var rng = random.new(seed)
  for _ in 0..20 {
    ensemble = doubtful_storm(edit rng)
    expect real_split(ensemble) == model_split(ensemble)
  }
}

test "forecasts are split by their curves as a model does" (seed: u8) {
  var rng = random.new(seed)
  for _ in 0..4 {
    ensemble = loose_stories(edit rng)
    expect real_split(ensemble) == model_split(ensemble)
  }
}

test "the sets that the model is given have every kind of answer" {
  var rng = random.new(1)
  splits = List.filled_by(60, _ => real_split(loose_stories(edit rng)))
  for count in 1..=3 {
    expect splits.count(found => found.basis is :curves and found.groups.size == count) >= 5
  }
}

// This says what a user expects of any search, without following this one's steps.
test "stories that are plainly apart never share a panel" (seed: u8) {
  var rng = random.new(seed)
  stories = 2 + rng.below(4)
  var plan = List.filled_by(stories, story => List.filled(5 + rng.below(6), story)).join([])
  rng.shuffle(edit plan)

  // Each story has a storm at its own hour, far stronger than the gusts.
  ensemble = hourly(plan.map(story => List.filled_by(7, hour => {
    rng.below(4) + if hour == story + 1 { 20 } else { 0 }
  })))

  for group in groups_of(ensemble) { expect group.all(index => plan[index] == plan[group[0]]) }
}

// Rounding turns peaks that run smoothly from one to the next into a few heaps of equal ones.
test "peaks that leave out no whole number never split the forecasts" (seed: u8) {
  var rng = random.new(seed)
  for _ in 0..10 {
    (count, lowest, heaps) = (10 + rng.below(30), 2 + rng.below(30), 2 + rng.below(2))

    // Each forecast has its peak at some hour, and is a little lower at the others.
    ensemble = hourly(List.filled_by(count, index => {
      peak = lowest + if index < heaps { index } else { rng.below(heaps) }
      var speeds = List.filled_by(6, _ => peak - rng.below(3))
      speeds[rng.below(6)] = peak
      speeds
    }))

    expect real_split(ensemble).basis is :curves
  }
}

const storm_files = embed "../test/storms/"

// Charts one of the files in test/storms, and returns its count and then each panel's size, central
// forecast and difference from the rest.
fn storm_summary(file: Str) -> List<Text> {
  (_, wind) = storm_files.first_where(((name, _)) => name == file) else panic("the file is there")
  page = run_on(wind, "name,start,end\nHeadliner,2027-07-17 15:00,2027-07-17 16:00\n").page()
  var summary = page.risks.words_in("tally")
  for caption in page.panels.map(panel => panel.caption()) {
    summary.push(caption.share.cut(',').0)
    summary.push("Most central: {caption.central}")
    summary.extend(caption.differences.last_items(1))
  }

  summary
}

test "a storm that may miss has its own panel" with scenarios {
  expect storm_summary("may_miss.csv") == [
    "3 of 10",
    "5 of 10",
    "Most central: calm3",
    "from the rest by about 6.78 m/s",
    "5 of 10",
    "Most central: storm3",
    "from the rest by about 6.78 m/s",
  ]
  expect storm_summary("may_miss_fifty.csv") == [
    "13 of 50",
    "30 of 50",
    "Most central: calm29",
    "from the rest by about 4.57 m/s",
    "20 of 50",
    "Most central: storm12",
    "from the rest by about 4.57 m/s",
  ]
}

test "the step up to the storms has to be more than their peaks differ" with scenarios {
  expect storm_summary("step_equals_spread.csv") == ["2 of 10", "10 of 10", "Most central: calm1"]
  expect storm_summary("step_just_wider.csv") == [
    "2 of 10",
    "5 of 10",
    "Most central: calm1",
    "from the rest by about 5.56 m/s",
    "5 of 10",
    "Most central: storm3",
    "from the rest by about 5.56 m/s",
  ]
}

test "the step between peaks has to be more than 1" with scenarios {
  expect storm_summary("step_just_over_one.csv") == [
    "0 of 10",
    "5 of 10",
    "Most central: calm1",
    "from the rest by about 0.53 m/s",
    "5 of 10",
    "Most central: breeze1",
    "from the rest by about 0.53 m/s",
  ]

  // Its peaks are 6, 7 and 8.
  summary = storm_summary("calm_whole_numbers.csv")
  expect summary[..2] == ["0 of 50", "50 of 50"] and summary.size == 3
}

test "storms that are too scattered or too few share the calm panel" with scenarios {
  expect storm_summary(each("scattered_hours.csv", "four_storms.csv"))
    == ["2 of 10", "10 of 10", "Most central: calm3"]
}

test "groups that are found by their curves give their closest pair" with scenarios {
  expect storm_summary("early_and_late.csv") == [
    "0 of 10",
    "5 of 10",
    "Most central: early3",
    "from the rest by 8.51 m/s or more",
    "5 of 10",
    "Most central: late3",
    "from the rest by 8.51 m/s or more",
  ]
}

test "three stories get a panel each, largest first, and a stray joins the nearest" with scenarios {
  names = List.filled_by(19, index => "m{index + 1}")
  speeds = "1,1,1,1,1,10,10,10,10,10,10,10,20,20,20,20,20,20,27"
  wind = "time,{names.join(",")}\n2027-07-17 10:00,{speeds}\n2027-07-17 11:00,{speeds}\n"
  page = run_on(wind, choir_alone).page()
  expect page.panels.map(panel => panel.words_in("entry").filter(words => names.has(words)))
    == [names[5..12], names[12..], names[..5]]
  expect page.panels.flat_map(panel => panel.words_in("strays")) == ["m19"]
  expect page.row_words() == ["Choir", "7 of 19"]
}
