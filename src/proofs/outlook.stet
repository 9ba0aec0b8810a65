// Lemmas that carry what's known of the groups' positions over to the forecasts in the panels.
part of outlook

// The `min` only gives it a value for every index. No group has one that's out of range.
spec fn forecast_at(ensemble: Ensemble, index: Size) -> Forecast {
  ensemble.forecasts[min(index, ensemble.forecasts.size - 1)]
}

spec fn forecasts_at(ensemble: Ensemble, members: [Size]) -> [Forecast] {
  members.map(index => forecast_at(ensemble, index))
}

// Each panel has the forecasts of the group in the same place.
spec fn are_panels_of(panels: [Panel], groups: [Members], ensemble: Ensemble) -> Bool {
  panels.size == groups.size and every place, panel in panels {
    panel.group.forecasts == forecasts_at(ensemble, groups[place])
  }
}

proof fn panels_share_out(panels: [Panel], groups: [Members], ensemble: Ensemble) {
  require are_panels_of(panels, groups, ensemble)
  require grouping.is_partition(groups, ensemble.forecasts.size)
  claim is_permutation(panels.flat_map(panel => panel.group.forecasts), ensemble.forecasts)

  groups_share_out(groups, ensemble)
  flat_map_same(
    panels,
    panel => panel.group.forecasts,
    groups,
    members => forecasts_at(ensemble, members),
  )
}

proof fn groups_share_out(groups: [Members], ensemble: Ensemble) {
  require grouping.is_partition(groups, ensemble.forecasts.size)
  claim is_permutation(
    groups.flat_map(members => forecasts_at(ensemble, members)),
    ensemble.forecasts,
  )

  placed = groups.flat_map(members => members)
  all = positions(ensemble.forecasts.size)
  prove every index: Size {
    placed.count_of(index) == groups.sum(members => members.count_of(index))
  } by {
    count_in_pieces(groups, index)
  }

  prove every index in placed { index < ensemble.forecasts.size }
  prove is_permutation(placed, all)

  // The groups list each position once, so looking those up gives each forecast once.
  permutation_map(placed, all, index => forecast_at(ensemble, index))
  prove forecasts_at(ensemble, all) == ensemble.forecasts
  forecasts_in_pieces(groups, ensemble)
}

spec fn positions(count: Size) -> [Size] {
  decreases count
  claim result.size == count and every place, index in result { index == place }
  claim every index: Size {
    result.count_of(index) == if index < count { 1 } else { 0 }
  }

  if count == 0 { [] } else { positions(count - 1) + [Size(count - 1)] }
}

proof fn count_in_pieces(groups: [Members], index: Size) {
  claim groups.flat_map(members => members).count_of(index)
    == groups.sum(members => members.count_of(index))

  if groups.size > 0 { count_in_pieces(groups[..groups.size - 1], index) }
}

proof fn forecasts_in_pieces(groups: [Members], ensemble: Ensemble) {
  claim groups.flat_map(members => forecasts_at(ensemble, members))
    == forecasts_at(ensemble, groups.flat_map(members => members))

  if groups.size > 0 { forecasts_in_pieces(groups[..groups.size - 1], ensemble) }
}

proof fn shares_add_up(
  groups: [Members],
  ensemble: Ensemble,
  performance: Performance,
  wind_limit: Speed,
) {
  require grouping.is_partition(groups, ensemble.forecasts.size)
  claim number_over(ensemble, performance, wind_limit) == groups.sum(members => {
    forecasts_at(ensemble, members)
      .count(forecast => goes_over(ensemble.times, forecast, performance, wind_limit))
  })

  groups_share_out(groups, ensemble)
  count_by_groups(
    groups,
    ensemble,
    forecast => goes_over(ensemble.times, forecast, performance, wind_limit),
  )
}

proof fn count_by_groups(groups: [Members], ensemble: Ensemble, is_over: fn(Forecast) -> Bool) {
  claim groups.flat_map(members => forecasts_at(ensemble, members)).count(is_over)
    == groups.sum(members => forecasts_at(ensemble, members).count(is_over))

  if groups.size > 0 {
    count_by_groups(groups[..groups.size - 1], ensemble, is_over)
  }
}

proof fn panels_stand_apart_on_average(
  panels: [Panel],
  groups: [Members],
  ensemble: Ensemble,
  distances: Distances,
) {
  require are_panels_of(panels, groups, ensemble) and distances.measure(ensemble)
  require grouping.differ_more_on_average(groups, distances)
  claim every i, panel in panels {
    every j, other in panels {
      i == j or differs_more_from(ensemble.times, panel.group.forecasts, other.group.forecasts)
    }
  }

  prove every i, group in groups {
    every j, other in groups {
      if i != j {
        differs_more_from(
          ensemble.times,
          forecasts_at(ensemble, group),
          forecasts_at(ensemble, other),
        )
      }
    }
  } by {
    groups_stand_apart_on_average(group, other, ensemble, distances)
  }
}

proof fn groups_stand_apart_on_average(
  group: Members,
  other: Members,
  ensemble: Ensemble,
  distances: Distances,
) {
  require distances.measure(ensemble)
  claim if grouping.stands_apart_on_average(group, other, distances) {
    differs_more_from(ensemble.times, forecasts_at(ensemble, group), forecasts_at(ensemble, other))
  }

  if distances.covers(group) and distances.covers(other) {
    totals_agree(group, other, ensemble, distances)

    // The same goes for the total within the group.
    totals_agree(group, group, ensemble, distances)
  }
}

proof fn totals_agree(these: [Size], those: [Size], ensemble: Ensemble, distances: Distances) {
  require distances.measure(ensemble) and distances.covers(these) and distances.covers(those)
  claim these.sum(a => those.sum(b => Int(distances.rows[a][b]))) == total_difference(
    ensemble.times,
    forecasts_at(ensemble, these),
    forecasts_at(ensemble, those),
  )

  prove every a in these {
    those.sum(b => Int(distances.rows[a][b])) == forecasts_at(ensemble, those)
      .sum(b => root_mean_square(ensemble.times, forecast_at(ensemble, a), b))
  }
}
