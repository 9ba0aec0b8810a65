// Everything that the chart says, worked out before anything is drawn.
import ./box_plot { BoxPlot }
import ./distance { Distances }
import ./grouping { Basis, Members }
import ./limit { Coverage, Performance, exceeds }
import ./wind { Ensemble, Speed, Thousandths }

// How much a group's forecasts differ from those outside it, by the standard that split them.
pub type Gap = at_least(Speed) | on_average(Speed)

// How much a group's forecasts differ from each other on average, and from the rest.
pub data Separation { spread: Speed, gap: Gap }

// One group. It has no separation if it's the only one.
pub data Panel { group: Ensemble, plot: BoxPlot, separation: Separation? }

// How many forecasts exceed the limit during a performance, in all and in each panel.
pub data Risk {
  performance: Performance,
  coverage: Coverage,
  over: Size,
  over_by_panel: List<Size>,
}

pub data Outlook { ensemble: Ensemble, wind_limit: Speed, panels: List<Panel>, risks: List<Risk> }

pub fn Outlook.new(ensemble: Ensemble, performances: [Performance], wind_limit: Speed) -> Outlook {
  // Each central line is one of the forecasts that were given.
  claim every panel in result.panels { ensemble.forecasts.has(panel.plot.central()) }

  // Each performance has a count, which is of all the forecasts, however they're drawn.
  claim result.risks.map(risk => risk.performance) == performances
  claim every risk in result.risks {
    risk.over == ensemble.forecasts.count(
      forecast => exceeds(ensemble.times, forecast, risk.performance, wind_limit)
    )
  }

  // A count says whether it's for the whole performance.
  claim every risk in result.risks { risk.coverage == limit.coverage(ensemble, risk.performance) }

  // No count is shown for a performance outside the forecasts, so it mustn't have one to hide.
  claim every risk in result.risks {
    if risk.coverage is :missing { risk.over == 0 }
  }

  distances = Distances(ensemble)
  split = grouping.split(distances, ensemble.forecasts.map(forecast => forecast.peak()))
  groups = split.groups.sorted_by(members => -members.size)
  panels = groups.map(members => panel_of(ensemble, members, split.basis, distances))
  risks = performances.map(performance => Risk {
    performance,
    coverage: limit.coverage(ensemble, performance),
    over: count_over(ensemble, performance, wind_limit),
    over_by_panel: panels.map(panel => count_over(panel.group, performance, wind_limit)),
  })

  Outlook { ensemble, wind_limit, panels, risks }
}

fn panel_of(ensemble: Ensemble, members: Members, basis: Basis, distances: Distances) -> Panel {
  proved require distances.covers(members)
  claim ensemble.forecasts.has(result.plot.central())

  group = Ensemble {
    times: ensemble.times,
    forecasts: members.map(index => ensemble.forecasts[index]),
  }

  Panel { plot: BoxPlot(group), group, separation: separation_of(members, basis, distances) }
}

fn separation_of(members: Members, basis: Basis, distances: Distances) -> Separation? {
  proved require distances.covers(members)

  outsiders = grouping.everyone(distances.rows.size).filter(index => not members.has(index))
  if outsiders.is_empty() { return none }
  Separation {
    spread: Thousandths.units(distances.spread(members)),
    gap: match basis {
      :curves => :at_least(Thousandths.units(distances.gap(members, outsiders)))
      :peaks => :on_average(Thousandths.units(distances.average(members, outsiders)))
    },
  }
}

fn count_over(ensemble: Ensemble, performance: Performance, wind_limit: Speed) -> Size {
  ensemble.forecasts.count(forecast => exceeds(ensemble.times, forecast, performance, wind_limit))
}
