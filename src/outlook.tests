import random
import ./helpers/fixtures {
  Festival, Plan, SmallSpeed, any_festival, any_plan, doubtful_storm, hourly, loose_stories, show,
  steady,
}
import ./slots { Slot }

test "a stray counts toward the number over the limit" {
  outlook = Outlook(steady([3, 4, 5, 6, 30]), [show(0, 60)], 15)
  expect outlook.panels[0].plot.strays.size == 1 and outlook.panels[0].separation is none
  expect outlook.risks
    == [Risk { performance: show(0, 60), coverage: :whole, over: 1, over_by_panel: [1] }]
}

test "the largest group comes first, and each is ranked by itself" {
  outlook = Outlook(steady([1, 2, 3, 4, 5, 21, 22, 23, 24, 25, 26, 27]), [show(0, 60)], 22)
  expect outlook.panels.map(panel => panel.plot.central().name) == ["f8", "f2"]
  expect outlook.panels[1].separation == Separation { spread: 2, gap: :at_least(16) }
  expect outlook.risks[0].over_by_panel == [5, 0]
}

test "groups that are split by their peaks keep the order of their columns in a tie" {
  calm: List<List<Int>> = List.filled(5, [0, 0, 0, 0])
  storms: List<List<Int>> = [[0, 9, 0, 0], [0, 8, 0, 0], [0, 0, 9, 0], [0, 0, 8, 0], [0, 4, 4, 0]]
  curves = each(calm + storms, storms + calm)
  outlook = Outlook(hourly(curves), [show(0, 60)], 15)
  expect outlook.panels.all(panel => panel.separation?.gap is some(:on_average(_)))
  expect outlook.panels.flat_map(panel => panel.group.forecasts) == outlook.ensemble.forecasts
}

// Several equal forecasts, so that generated ensembles often have groups.
type Copies = Int where 1 <= it <= 6
data Bunch { speeds: [SmallSpeed; 3], copies: Copies }
type Bunches = List<Bunch> where 1 <= it.size <= 12

test "the panels share out the forecasts, and the counts" (
  bunches: Bunches,
  wind_limit: SmallSpeed,
) {
  curves =
    bunches.flat_map(bunch => List.filled(bunch.copies, bunch.speeds.map(speed => Int(speed))))
  ensemble = hourly(curves)
  outlook = Outlook(ensemble, [show(0, 60)], Speed(wind_limit))
  ranked = outlook.panels.flat_map(panel => panel.plot.ranking.map(entry => entry.forecast.name))
  expect ranked.sorted() == ensemble.forecasts.map(forecast => forecast.name).sorted()

  expected = curves.count(curve => curve[0] > wind_limit or curve[1] > wind_limit)
  expect outlook.risks[0].over == expected and outlook.risks[0].over_by_panel.sum() == expected
}

test "the largest panel comes first, and each says how its own forecasts differ" (seed: u8) {
  var rng = random.new(seed)
  for ensemble in [loose_stories(edit rng), doubtful_storm(edit rng)] {
    panels = Outlook(ensemble, [], 15).panels
    expect panels.map(panel => -panel.group.forecasts.size).is_sorted()

    distances = Distances(ensemble)
    basis = grouping.split(distances, ensemble.forecasts.map(forecast => forecast.peak())).basis
    for panel in panels {
      is_member = ensemble.forecasts.map(forecast => panel.group.forecasts.has(forecast))
      var within = List<Int>(), across = List<Int>()
      for a, row in distances.rows {
        for b, distance in row {
          if not is_member[a] or a == b { continue }
          if is_member[b] { within.push(distance) } else { across.push(distance) }
        }
      }

      expect (panel.separation is none) == (panels.size == 1)
      separation = panel.separation else continue
      expect separation.spread.units == within.sum() / within.size
      match separation.gap {
        :at_least(gap) => { expect basis is :curves and gap.units == across.min() }
        :on_average(gap) => {
          expect basis is :peaks and gap.units == across.sum() / across.size
        }
      }
    }
  }
}

test "holes change no count, group or ranking" (seed: u8) {
  festival = any_festival(seed)
  all_holes = Festival { ..festival, max_step: 1 }.outlook()
  no_holes = Festival { ..festival, max_step: 24 * 60 }.outlook()
  expect all_holes.panels == no_holes.panels
  expect all_holes.risks.map(risk => (risk.over, risk.over_by_panel))
    == no_holes.risks.map(risk => (risk.over, risk.over_by_panel))
}

// The model below goes minute by minute, and calls none of the program's code. This returns the
// forecasts that are over the limit at that minute, and whether the readings cover it.
fn Festival.at_minute(self, minute: Int) -> (List<Text>, Bool) {
  times = @ensemble.times
  before = times.find_last_where(time => time <= minute) else return ([], false)
  after = times.find_where(time => time >= minute) else return ([], false)
  (length, elapsed) = (times[after] - times[before], minute - times[before])
  over = @ensemble.forecasts.filter(forecast => {
    (first, last) = (forecast.speeds[before].units, forecast.speeds[after].units)
    (last - first) * elapsed > (@wind_limit.units - first) * max(length, 1)
  })

  (over.map(forecast => forecast.name), length <= @max_step)
}

fn Festival.count_and_cover(self, start: Int, end: Int) -> (Size, Bool) {
  minutes = List.filled_by(end - start + 1, offset => @at_minute(start + offset))
  (Set.of(minutes.flat_map(minute => minute.0)).size, minutes.all(minute => minute.1))
}

fn Plan.expected_advice(self) -> List<Advice> {
  acts = @festival.performances
  is_listed = acts.map(act => not (act.end < @hours.from or act.start > @hours.to))
  var advice = List.filled(acts.size, Advice.not_sought), suggested = List<Performance>()
  counts = acts.map(act => @festival.count_and_cover(act.start, act.end).0)
  for count in reverse 1..=@festival.ensemble.forecasts.size {
    for index, act in acts {
      if counts[index] != count or not is_listed[index] { continue }
      var others = acts + suggested, calmer = List<Slot>()
      others.remove(index)
      for start in 0..24 * 60 by 15 {
        end = start + act.end - act.start
        if start < @hours.from or end > @hours.to { continue }
        if others.any(
          other => start < other.end + @changeover and other.start < end + @changeover
        ) {
          continue
        }

        (over, is_covered) = @festival.count_and_cover(start, end)
        if is_covered and over < count {
          calmer.push(Slot { moved: Performance { name: act.name, start, end }, over })
        }
      }

      // The sorts are stable, and the slots were found earliest first.
      calmer.sort_by(slot => (slot.moved.start - act.start).abs())
      calmer.sort_by(slot => slot.over)
      advice[index] = if calmer.is_empty() { :no_calmer_slot } else { :move(calmer[0]) }
      if not calmer.is_empty() { suggested.push(calmer[0].moved) }
    }
  }

  List
    .filled_by(acts.size, index => index)
    .filter(index => is_listed[index])
    .map(index => advice[index])
}

test "the suggestions are a slow model's, and change nothing else" (seed: u16) {
  plan = any_plan(seed)
  outlook = plan.outlook()
  expect outlook.risks.map(risk => risk.advice) == plan.expected_advice()
  expect plan.festival.outlook(plan.hours)
    == Outlook { ..outlook, risks: outlook.risks.map(risk => Risk { ..risk, advice: :not_sought }) }
}

test "whichever suggestions are taken, a new chart of the schedule bears them out" (seed: u16) {
  plan = any_plan(seed)
  moves = plan.outlook().risks.filter(risk => risk.advice is :move(_))
  for choice in 0..2.pow(moves.size) {
    var kept = copy plan.festival.performances, taken = List<Slot>()
    for index, risk in moves {
      if choice / 2.pow(index) % 2 == 1 and risk.advice is :move(slot) {
        kept.remove(kept.find(risk.performance) else panic("it's in the schedule"))
        taken.push(slot)
      }
    }

    schedule = taken.map(slot => slot.moved) + kept
    risks = Festival { ..plan.festival, performances: schedule }.outlook().risks
    for index, slot in taken {
      expect risks[index].coverage is :whole and risks[index].over == slot.over
      (start, end) = (slot.moved.start - plan.changeover, slot.moved.end + plan.changeover)
      expect schedule.count(other => start < other.end and other.start < end) == 1
    }
  }
}

test "the generated plans have every kind of advice" {
  outlooks = List.filled_by(256, seed => any_plan(seed).outlook())
  risks = outlooks.flat_map(outlook => outlook.risks)
  expect outlooks.count(outlook => outlook.risks.count(risk => risk.advice is :move(_)) >= 2) >= 10
  expect outlooks.count(outlook => outlook.left_out > 0) >= 10
  expect risks.count(risk => risk.advice is :no_calmer_slot) >= 10
  expect risks.count(risk => risk.advice is :move(slot) and slot.over > 0) >= 5
  expect risks.count(risk => risk.advice is :move(_) and risk.coverage is not :whole) >= 5
}
