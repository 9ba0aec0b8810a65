import random
import ./fixtures {
  Festival, SmallSpeed, any_festival, doubtful_storm, hourly, loose_stories, steady,
}

const show = Performance { name: "Show", start: 0, end: 60 }

test "a stray counts toward the number over the limit" {
  outlook = Outlook(steady([3, 4, 5, 6, 30]), [show], 15)
  expect outlook.panels[0].plot.strays.size == 1 and outlook.panels[0].separation is none
  expect outlook.risks
    == [Risk { performance: show, coverage: :whole, over: 1, over_by_panel: [1] }]
}

test "the largest group comes first, and each is ranked by itself" {
  outlook = Outlook(steady([1, 2, 3, 4, 5, 21, 22, 23, 24, 25, 26, 27]), [show], 22)
  expect outlook.panels.map(panel => panel.plot.central().name) == ["f8", "f2"]
  expect outlook.panels[1].separation == Separation { spread: 2, gap: :at_least(16) }
  expect outlook.risks[0].over_by_panel == [5, 0]
}

test "groups that are split by their peaks keep the order of their columns in a tie" {
  calm: List<List<Int>> = List.filled(5, [0, 0, 0, 0])
  storms: List<List<Int>> = [[0, 9, 0, 0], [0, 8, 0, 0], [0, 0, 9, 0], [0, 0, 8, 0], [0, 4, 4, 0]]
  curves = each(calm + storms, storms + calm)
  outlook = Outlook(hourly(curves), [show], 15)
  expect outlook.panels.all(panel => panel.separation?.gap is some(:on_average(_)))
  expect outlook.panels.flat_map(panel => panel.group.forecasts) == outlook.ensemble.forecasts
}

// Several equal forecasts, so that generated ensembles often have groups.
type Copies = Int where 1 <= it <= 6
data Bunch { speeds: [SmallSpeed; 3], copies: Copies }
type Bunches = List<Bunch> where 1 <= it.size <= 12

test "the panels share out the forecasts, and the counts" (
  bunches: Bunches,
  wind_limit: SmallSpeed,
) {
  curves =
    bunches.flat_map(bunch => List.filled(bunch.copies, bunch.speeds.map(speed => Int(speed))))
  ensemble = hourly(curves)
  outlook = Outlook(ensemble, [show], Speed(wind_limit))
  ranked = outlook.panels.flat_map(panel => panel.plot.ranking.map(entry => entry.forecast.name))
  expect ranked.sorted() == ensemble.forecasts.map(forecast => forecast.name).sorted()

  expected = curves.count(curve => curve[0] > wind_limit or curve[1] > wind_limit)
  expect outlook.risks[0].over == expected and outlook.risks[0].over_by_panel.sum() == expected
}

test "the largest panel comes first, and each says how its own forecasts differ" (seed: u8) {
  var rng = random.new(seed)
  for ensemble in [loose_stories(edit rng), doubtful_storm(edit rng)] {
    panels = Outlook(ensemble, [], 15).panels
    expect panels.map(panel => -panel.group.forecasts.size).is_sorted()

    distances = Distances(ensemble)
    basis = grouping.split(distances, ensemble.forecasts.map(forecast => forecast.peak())).basis
    for panel in panels {
      is_member = ensemble.forecasts.map(forecast => panel.group.forecasts.has(forecast))
      var within = List<Int>(), across = List<Int>()
      for a, row in distances.rows {
        for b, distance in row {
          if not is_member[a] or a == b { continue }
          if is_member[b] { within.push(distance) } else { across.push(distance) }
        }
      }

      expect (panel.separation is none) == (panels.size == 1)
      separation = panel.separation else continue
      expect separation.spread.units == within.sum() / within.size
      match separation.gap {
        :at_least(gap) => { expect basis is :curves and gap.units == across.min() }
        :on_average(gap) => {
          expect basis is :peaks and gap.units == across.sum() / across.size
        }
      }
    }
  }
}

test "holes change no count, group or ranking" (seed: u8) {
  festival = any_festival(seed)
  [all_holes, no_holes] = [1, 24 * 60].map(max_step => {
    Outlook(festival.ensemble, festival.performances, festival.wind_limit, max_step)
  }) else panic("there are two")

  expect all_holes.panels == no_holes.panels
  expect all_holes.risks.map(risk => (risk.over, risk.over_by_panel))
    == no_holes.risks.map(risk => (risk.over, risk.over_by_panel))
}

// Returns what a file would hold if the rows that the hours don't need were deleted by hand.
fn cut_by_hand(ensemble: Ensemble, hours: Hours) -> Ensemble {
  var times = copy ensemble.times, forecasts = copy ensemble.forecasts
  while times[1] <= hours.from {
    times.remove(0)
    for edit forecast in forecasts { forecast.speeds.remove(0) }
  }

  while times[times.size - 2] >= hours.to {
    _ = times.pop()
    for edit forecast in forecasts { _ = forecast.speeds.pop() }
  }

  Ensemble { times, forecasts }
}

test "the hours draw what a file of just their rows would, and count from the whole file" (
  seed: u8,
) {
  var rng = random.new(seed)
  festival = any_festival(seed)
  hours = festival.any_hours(edit rng)
  Festival { ensemble, performances, wind_limit, max_step } = festival
  outlook = Outlook(ensemble, performances, wind_limit, max_step, hours)
  expect Outlook { ..outlook, risks: [], left_out: 0 }
    == Outlook(cut_by_hand(ensemble, hours), [], wind_limit, max_step)

  listed = Outlook(ensemble, performances, wind_limit, max_step).risks
    .filter(risk => not (risk.performance.end < hours.from or risk.performance.start > hours.to))
  expect outlook.risks.map(risk => (risk.performance, risk.coverage, risk.over))
    == listed.map(risk => (risk.performance, risk.coverage, risk.over))
  expect outlook.left_out == performances.size - listed.size

  // A panel's share is what a file of just its forecasts would count.
  for place, panel in outlook.panels {
    names = panel.group.forecasts.map(forecast => forecast.name)
    forecasts = ensemble.forecasts.filter(forecast => names.has(forecast.name))
    alone =
      Outlook(Ensemble { ..ensemble, forecasts }, listed.map(risk => risk.performance), wind_limit)
    expect outlook.risks.map(risk => risk.over_by_panel[place])
      == alone.risks.map(risk => risk.over)
  }
}
