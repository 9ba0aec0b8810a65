import random
import ./helpers/fixtures { SmallSpeed, doubtful_storm, hourly, loose_stories, show, steady }

test "a stray counts toward the number over the limit" {
  outlook = Outlook(steady([3, 4, 5, 6, 30]), [show(0, 60)], 15)
  expect outlook.panels[0].plot.strays.size == 1 and outlook.panels[0].separation is none
  expect outlook.risks == [
    Risk {
      performance: show(0, 60),
      coverage: :whole,
      over: 1,
      over_by_panel: [1],
      advice: :not_sought,
    },
  ]
}

test "the largest group comes first, and each is ranked by itself" {
  outlook = Outlook(steady([1, 2, 3, 4, 5, 21, 22, 23, 24, 25, 26, 27]), [show(0, 60)], 22)
  expect outlook.panels.map(panel => panel.plot.central().name) == ["f8", "f2"]
  expect outlook.panels[1].separation == Separation { spread: 2, gap: :at_least(16) }
  expect outlook.risks[0].over_by_panel == [5, 0]
}

test "groups that are split by their peaks keep the order of their columns in a tie" {
  calm: List<List<Int>> = List.filled(5, [0, 0, 0, 0])
  storms: List<List<Int>> = [[0, 9, 0, 0], [0, 8, 0, 0], [0, 0, 9, 0], [0, 0, 8, 0], [0, 4, 4, 0]]
  curves = each(calm + storms, storms + calm)
  outlook = Outlook(hourly(curves), [show(0, 60)], 15)
  expect outlook.panels.all(panel => panel.separation?.gap is some(:on_average(_)))
  expect outlook.panels.flat_map(panel => panel.group.forecasts) == outlook.ensemble.forecasts
}

// Several equal forecasts, so that generated ensembles often have groups.
type Copies = Int where 1 <= it <= 6
data Bunch { speeds: [SmallSpeed; 3], copies: Copies }
type Bunches = List<Bunch> where 1 <= it.size <= 12

test "the panels share out the forecasts, and the counts" (
  bunches: Bunches,
  wind_limit: SmallSpeed,
) {
  curves =
    bunches.flat_map(bunch => List.filled(bunch.copies, bunch.speeds.map(speed => Int(speed))))
  ensemble = hourly(curves)
  outlook = Outlook(ensemble, [show(0, 60)], Speed(wind_limit))
  ranked = outlook.panels.flat_map(panel => panel.plot.ranking.map(entry => entry.forecast.name))
  expect ranked.sorted() == ensemble.forecasts.map(forecast => forecast.name).sorted()

  expected = curves.count(curve => curve[0] > wind_limit or curve[1] > wind_limit)
  expect outlook.risks[0].over == expected and outlook.risks[0].over_by_panel.sum() == expected
}

test "the largest panel comes first, and each says how its own forecasts differ" (seed: u8) {
  var rng = random.new(seed)
  for ensemble in [loose_stories(edit rng), doubtful_storm(edit rng)] {
    panels = Outlook(ensemble, [], 15).panels
    expect panels.map(panel => -panel.group.forecasts.size).is_sorted()

    distances = Distances(ensemble)
    basis = grouping.split(distances, ensemble.forecasts.map(forecast => forecast.peak())).basis
    for panel in panels {
      is_member = ensemble.forecasts.map(forecast => panel.group.forecasts.has(forecast))
      var within = List<Int>(), across = List<Int>()
      for a, row in distances.rows {
        for b, distance in row {
          if not is_member[a] or a == b { continue }
          if is_member[b] { within.push(distance) } else { across.push(distance) }
        }
      }

      expect (panel.separation is none) == (panels.size == 1)
      separation = panel.separation else continue
      expect separation.spread.units == within.sum() / within.size
      match separation.gap {
        :at_least(gap) => { expect basis is :curves and gap.units == across.min() }
        :on_average(gap) => {
          expect basis is :peaks and gap.units == across.sum() / across.size
        }
      }
    }
  }
}
