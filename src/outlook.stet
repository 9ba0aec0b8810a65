// Everything that the chart says, worked out before anything is drawn.
part proofs/outlook

import ./box_plot { BoxPlot, is_ranking_of }
import ./coverage { Coverage, Hole, MaxStep, coverage_of, default_max_step, is_forecast }
import ./distance { Distances, root_mean_square }
import ./grouping { Basis, Members }
import ./hours { Hours, Schedule }
import ./indexes { all_indexes }
import ./limit { count_over, exceeds, goes_over, number_over }
import ./performance { Performance }
import ./slots { Advice, Changeover, Planner, Suggestions }
import ./wind { Ensemble, Forecast, Minute, Speed, Thousandths }

// How much a group's forecasts differ from those outside it, by the standard that split them.
pub type Gap = at_least(Speed) | on_average(Speed)

// How much a group's forecasts differ from each other on average, and from the rest.
pub data Separation { spread: Speed, gap: Gap }

// One group, with its forecasts' places in the file. It has no separation if it's the only one.
pub data Panel { members: Members, group: Ensemble, plot: BoxPlot, separation: Separation? }

// How many forecasts exceed the limit during a performance, in all and in each panel.
pub data Risk {
  performance: Performance,
  coverage: Coverage,
  over: Size,
  over_by_panel: List<Size>,
  advice: Advice,
}

pub data Outlook {
  ensemble: Ensemble,  // Just the readings that are drawn.
  hours: Hours,
  wind_limit: Speed,
  holes: List<Hole>,
  panels: List<Panel>,
  risks: List<Risk>,  // One for each performance that's within the hours.
  outside: Size,      // How many performances are outside them.
}

pub fn Outlook.new(
  ensemble: Ensemble,
  performances: [Performance],
  wind_limit: Speed,
  max_step: MaxStep = default_max_step,
  hours: Hours = Hours {},
  suggestions: Suggestions = :off,
) -> Outlook {
  require hours.overlap(ensemble)
  claim result.ensemble == hours.cut(ensemble) and result.wind_limit == wind_limit
  claim result.hours == hours

  // With no hours chosen, nothing is outside them.
  claim if hours == (Hours {}) { result.ensemble == ensemble and result.outside == 0 }

  // Every forecast is in exactly one panel, and the panels hold nothing else.
  claim share_out(result.panels, result.ensemble)

  // Groups are drawn separately only if they're large enough, and differ more from each other than
  // within themselves.
  claim are_different_stories(result.panels, result.ensemble)

  // Each central line is one of the forecasts that were given.
  claim every panel in result.panels { result.ensemble.forecasts.has(panel.plot.central()) }

  // Each panel's central line, ranking, band and strays are those of its own group.
  claim every panel in result.panels { panel.plots_its_group() }

  // The groups, rankings and bands depend on the drawn readings alone, so neither the other
  // readings nor `max_step` can change them.
  claim result.panels == panels_of(result.ensemble)

  // Just the performances within the hours get a risk each, and those outside are counted.
  spec schedule = hours.divide(performances)
  claim result.risks.map(risk => risk.performance) == schedule.within
  claim result.risks.size + result.outside == performances.size

  // Each has a count, which is of all the forecasts and all their readings, whatever is drawn.
  claim every risk in result.risks {
    risk.over == number_over(ensemble, risk.performance, wind_limit)
  }

  // Each panel's share of a count is its own, and the shares add up to the count.
  claim are_panels_of(result.panels, groups_of(result.panels), result.ensemble)
  claim every risk in result.risks {
    risk.is_shared_among(groups_of(result.panels), ensemble, wind_limit)
  }

  // A count says whether it's for the whole performance.
  claim every risk in result.risks {
    risk.coverage == coverage_of(ensemble, risk.performance, max_step)
  }

  // A performance never counts as wholly covered if the readings leave out any minute of it.
  claim every risk in result.risks {
    every minute in risk.performance.start..=risk.performance.end {
      if risk.coverage is :whole { is_forecast(ensemble.times, minute, max_step) }
    }
  }

  // No count is shown for a performance outside the forecasts, so it mustn't have one to hide.
  claim every risk in result.risks {
    if risk.coverage is :missing { risk.over == 0 }
  }

  // The advice is the planner's, from the whole file and the whole schedule.
  spec planner = match suggestions {
    :off => none
    :on(changeover) => Planner { ensemble, wind_limit, max_step, hours, changeover }
  }

  claim if planner is some(adviser) {
    result.risks.map(risk => risk.advice) == adviser.advise(schedule.within, schedule.outside)
  }

  // A suggested slot has its performance's length, starts on a quarter hour, is within the hours
  // and wholly covered, and has just the count that it gives, which is lower.
  claim every risk in result.risks {
    if risk.advice is :move(slot) {
      planner is some(adviser) and adviser.is_calmer_slot(slot, risk.performance)
    }
  }

  // Whichever of the suggestions are taken, the stage is free for each one.
  claim every i, risk in result.risks {
    if suggestions is :on(minutes) and risk.advice is :move(slot) {
      (every j, other in result.risks { i == j or other.leaves_stage_free(slot.moved, minutes) })
        and every other in schedule.outside { slots.keeps_changeover(slot.moved, other, minutes) }
    }
  }

  drawn = hours.cut(ensemble)
  panels = panels_of(drawn)
  groups = panels.map(panel => panel.members)

  // The cut keeps every forecast in its place, so the groups share out the whole file's too.
  prove drawn.forecasts.size == ensemble.forecasts.size
  prove groups == groups_of(panels)
  prove grouping.is_partition(groups, ensemble.forecasts.size)

  Schedule { within, outside } = hours.divide(performances)
  advice = match suggestions {
    :off => List.filled(within.size, Advice.not_sought)
    :on(changeover) =>
      Planner { ensemble, wind_limit, max_step, hours, changeover }.advise(within, outside)
  }

  risks = List.filled_by(within.size, index => {
    risk_of(within[index], advice[index], ensemble, groups, wind_limit, max_step)
  })

  Outlook {
    ensemble: drawn,
    hours,
    wind_limit,
    holes: coverage.holes(drawn.times, max_step),
    panels,
    risks,
    outside: outside.size,
  }
}

// Whether it keeps the changeover from `moved`, whether or not it takes its own advice.
spec fn Risk.leaves_stage_free(self, moved: Performance, changeover: Changeover) -> Bool {
  slots.keeps_changeover(moved, @performance, changeover)
    and if @advice is :move(slot) { slots.keeps_changeover(moved, slot.moved, changeover) }
}

spec fn groups_of(panels: [Panel]) -> [Members] { panels.map(panel => panel.members) }

spec fn share_out(panels: [Panel], ensemble: Ensemble) -> Bool {
  is_permutation(panels.flat_map(panel => panel.group.forecasts), ensemble.forecasts)
    and every panel in panels { panel.group.times == ensemble.times }
}

spec fn are_different_stories(panels: [Panel], ensemble: Ensemble) -> Bool {
  panels.size == 1 or every i, panel in panels {
    grouping.is_enough(panel.group.forecasts.size, ensemble.forecasts.size)
      and every j, other in panels {
        i == j or differs_more_from(ensemble.times, panel.group.forecasts, other.group.forecasts)
      }
  }
}

// Whether one of the group differs more on average from one of the others than from another of its
// own. Both averages are multiplied by group.size * (group.size - 1) * others.size.
spec fn differs_more_from(times: [Minute], group: [Forecast], others: [Forecast]) -> Bool {
  opaque
  total_difference(times, group, others) * (group.size - 1)
    > total_difference(times, group, group) * others.size
}

spec fn total_difference(times: [Minute], these: [Forecast], those: [Forecast]) -> Int {
  these.sum(a => those.sum(b => root_mean_square(times, a, b)))
}

spec fn Panel.plots_its_group(self) -> Bool {
  @plot.is_centered_in(@group)
    and is_ranking_of(@plot.ranking, @group)
    and @plot.has_band_around_half()
    and @plot.shows_all_of(@group)
    and @plot.has_strays_from(@group)
}

spec fn Risk.is_shared_among(
  self,
  groups: [Members],
  ensemble: Ensemble,
  wind_limit: Speed,
) -> Bool {
  @over_by_panel.size == groups.size
    and @over_by_panel.sum() == @over
    and every place, members in groups {
      @over_by_panel[place] == forecasts_at(ensemble, members)
        .count(forecast => goes_over(ensemble.times, forecast, @performance, wind_limit))
    }
}

fn panels_of(ensemble: Ensemble) -> List<Panel> {
  claim share_out(result, ensemble)
  claim are_panels_of(result, groups_of(result), ensemble)
  claim grouping.is_partition(groups_of(result), ensemble.forecasts.size)
  claim are_different_stories(result, ensemble)
  claim every panel in result { ensemble.forecasts.has(panel.plot.central()) }
  claim every panel in result { panel.plots_its_group() }

  distances = Distances(ensemble)
  split = grouping.split(distances, ensemble.forecasts.map(forecast => forecast.peak()))
  groups = split.groups.sorted_by(members => -members.size)
  panels = groups.map(members => panel_of(ensemble, members, split.basis, distances))
  prove groups.size == 1
    or every members in groups { grouping.is_enough(members.size, ensemble.forecasts.size) }
  proof panels_share_out(panels, groups, ensemble)
  proof panels_stand_apart_on_average(panels, groups, ensemble, distances)
  panels
}

fn panel_of(ensemble: Ensemble, members: Members, basis: Basis, distances: Distances) -> Panel {
  proved require distances.covers(members)
  claim ensemble.forecasts.has(result.plot.central())
  claim result.members == members and result.group.times == ensemble.times
  claim result.group.forecasts == forecasts_at(ensemble, members)
  claim result.plots_its_group()

  group = Ensemble {
    times: ensemble.times,
    forecasts: members.map(index => ensemble.forecasts[index]),
  }

  Panel {
    members,
    plot: BoxPlot(group),
    group,
    separation: separation_of(members, basis, distances),
  }
}

fn separation_of(members: Members, basis: Basis, distances: Distances) -> Separation? {
  proved require distances.covers(members)

  outsiders = all_indexes(distances.rows.size).filter(index => not members.has(index))
  if outsiders.is_empty() { return none }
  Separation {
    spread: Thousandths.units(distances.spread(members)),
    gap: match basis {
      :curves => :at_least(Thousandths.units(distances.gap(members, outsiders)))
      :peaks => :on_average(Thousandths.units(distances.average(members, outsiders)))
    },
  }
}

fn risk_of(
  performance: Performance,
  advice: Advice,
  ensemble: Ensemble,
  groups: [Members],
  wind_limit: Speed,
  max_step: MaxStep,
) -> Risk {
  proved require grouping.is_partition(groups, ensemble.forecasts.size)
  claim result.performance == performance and result.advice == advice
  claim result.over == number_over(ensemble, performance, wind_limit)
  claim result.is_shared_among(groups, ensemble, wind_limit)
  claim result.coverage == coverage_of(ensemble, performance, max_step)
  claim if result.coverage is :missing { result.over == 0 }

  proof shares_add_up(groups, ensemble, performance, wind_limit)
  Risk {
    performance,
    coverage: coverage_of(ensemble, performance, max_step),
    over: count_over(ensemble, performance, wind_limit),
    over_by_panel: groups.map(members => share_of(members, ensemble, performance, wind_limit)),
    advice,
  }
}

fn share_of(
  members: Members,
  ensemble: Ensemble,
  performance: Performance,
  wind_limit: Speed,
) -> Size {
  proved require every index in members { index < ensemble.forecasts.size }
  claim result == forecasts_at(ensemble, members)
    .count(forecast => goes_over(ensemble.times, forecast, performance, wind_limit))

  members.count(
    index => exceeds(ensemble.times, ensemble.forecasts[index], performance, wind_limit)
  )
}
