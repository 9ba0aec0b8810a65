// --suggest and --changeover: the search for one slot, who gets which, and how they're shown.
import server/scenarios
import ./helpers/charts { drawn_panels, drawn_rows, page_of }
import ./helpers/command { between, option_problem, run_on }
import ./helpers/fixtures { Festival, Plan, any_plan, at_times, clock_time, ends_of, hourly, show }
import ./helpers/picture { is_near }
import ./outlook { Outlook, Risk }
import ./wind { Minute }

fn planner(ensemble: Ensemble, hours: Hours = Hours {}, changeover: Changeover = 15) -> Planner {
  Planner { ensemble, wind_limit: 15, max_step: 180, hours, changeover }
}

// It's over the limit strictly between minutes 100 and 140.
fn gust() -> Ensemble { hourly([[5, 5, 20, 5, 5]]) }

test "the best slot is the calmest, then the nearest, then the earlier" {
  expect planner(gust()).best_slot(show(106, 136), []) == Slot { moved: show(150, 180), over: 0 }
  expect planner(gust()).best_slot(show(105, 135), []) == Slot { moved: show(60, 90), over: 0 }
  expect planner(gust()).best_slot(show(10, 200), []) == Slot { moved: show(15, 205), over: 1 }
}

// Returns the start of the best slot for half an hour at the height of the gust.
fn best_start(hours: Hours, others: [Performance] = [], changeover: Changeover = 15) -> Minute? {
  planner(gust(), hours, changeover).best_slot(show(105, 135), others)?.moved.start
}

test "a slot may reach either end of the hours, but not pass it" {
  expect best_start(Hours { from: 60, to: 90 }) == 60
  expect best_start(each(Hours { from: 61, to: 104 }, Hours { from: 46, to: 89 })) is none
}

test "a slot leaves just the changeover on each side, however long that is" {
  others = [show(0, 45), show(105, 240)]
  expect best_start(Hours {}, others, 15) == 60
  expect best_start(Hours {}, others, each(16, Int.max_value())) is none
  expect best_start(Hours {}, [show(0, 60), show(90, 240)], 0) == 60
  expect best_start(Hours {}, [show(0, 61), show(90, 240)], 0) is none
}

test "a slot may touch a hole or the end of the forecasts, but not enter either" {
  ensemble = at_times([-30, 0, 200], [[5, 5, 5]])
  expect planner(ensemble).best_slot(show(50, 80), [])?.moved == show(-30, 0)
  expect planner(ensemble).best_slot(show(50, 81), []) is none
}

test "quarter hours are the clock's, before 1970 too" {
  ensemble = at_times([-50, -1], [[5, 5]])
  expect planner(ensemble).best_slot(show(-99, -89), [])?.moved == show(-45, -35)
  expect planner(ensemble).best_slot(show(0, 15), [])?.moved == show(-30, -15)
}

// The model below goes minute by minute, and calls none of the program's code. This returns the
// forecasts that are over the limit at that minute, and whether the readings cover it.
fn Festival.at_minute(self, minute: Int) -> (List<Text>, Bool) {
  times = @ensemble.times
  before = times.find_last_where(time => time <= minute) else return ([], false)
  after = times.find_where(time => time >= minute) else return ([], false)
  (length, elapsed) = (times[after] - times[before], minute - times[before])
  over = @ensemble.forecasts.filter(forecast => {
    (first, last) = (forecast.speeds[before].units, forecast.speeds[after].units)
    (last - first) * elapsed > (@wind_limit.units - first) * max(length, 1)
  })

  (over.map(forecast => forecast.name), length <= @max_step)
}

fn Festival.count_and_cover(self, start: Int, end: Int) -> (Size, Bool) {
  minutes = List.filled_by(end - start + 1, offset => @at_minute(start + offset))
  (Set.of(minutes.flat_map(minute => minute.0)).size, minutes.all(minute => minute.1))
}

fn Plan.expected_advice(self) -> List<Advice> {
  acts = @festival.performances
  (from, to) = ends_of(@hours)
  is_within = acts.map(act => not (act.end < from or act.start > to))
  var advice = List.filled(acts.size, Advice.not_sought), suggested = List<Performance>()
  counts = acts.map(act => @festival.count_and_cover(act.start, act.end).0)
  for count in reverse 1..=@festival.ensemble.forecasts.size {
    for index, act in acts {
      if counts[index] != count or not is_within[index] { continue }
      var others = acts + suggested, calmer = List<Slot>()
      others.remove(index)
      for start in 0..24 * 60 by 15 {
        end = start + act.end - act.start
        if start < from or end > to { continue }
        if others.any(
          other => start < other.end + @changeover and other.start < end + @changeover
        ) {
          continue
        }

        (over, is_covered) = @festival.count_and_cover(start, end)
        if is_covered and over < count {
          calmer.push(Slot { moved: Performance { name: act.name, start, end }, over })
        }
      }

      // The sorts are stable, and the slots were found earliest first.
      calmer.sort_by(slot => (slot.moved.start - act.start).abs())
      calmer.sort_by(slot => slot.over)
      advice[index] = if calmer.is_empty() { :no_calmer_slot } else { :move(calmer[0]) }
      if not calmer.is_empty() { suggested.push(calmer[0].moved) }
    }
  }

  List
    .filled_by(acts.size, index => index)
    .filter(index => is_within[index])
    .map(index => advice[index])
}

test "the suggestions are a slow model's, and change nothing else" (seed: u16) {
  plan = any_plan(seed)
  outlook = plan.outlook()
  expect outlook.risks.map(risk => risk.advice) == plan.expected_advice()
  expect plan.festival.outlook(plan.hours)
    == Outlook { ..outlook, risks: outlook.risks.map(risk => Risk { ..risk, advice: :not_sought }) }
}

test "whichever suggestions are taken, a new chart of the schedule bears them out" (seed: u16) {
  plan = any_plan(seed)
  moves = plan.outlook().risks.filter(risk => risk.advice is :move(_))
  for choice in 0..2.pow(moves.size) {
    var kept = copy plan.festival.performances, taken = List<Slot>()
    for index, risk in moves {
      if choice / 2.pow(index) % 2 == 1 and risk.advice is :move(slot) {
        kept.remove(kept.find(risk.performance) else panic("it's in the schedule"))
        taken.push(slot)
      }
    }

    schedule = taken.map(slot => slot.moved) + kept
    risks = Festival { ..plan.festival, performances: schedule }.outlook().risks
    for index, slot in taken {
      expect risks[index].coverage is :whole and risks[index].over == slot.over
      (start, end) = (slot.moved.start - plan.changeover, slot.moved.end + plan.changeover)
      expect schedule.count(other => start < other.end and other.start < end) == 1
    }
  }
}

test "the generated plans have every kind of advice" {
  outlooks = List.filled_by(256, seed => any_plan(seed).outlook())
  risks = outlooks.flat_map(outlook => outlook.risks)
  expect outlooks.count(outlook => outlook.risks.count(risk => risk.advice is :move(_)) >= 2) >= 10
  expect outlooks.count(outlook => outlook.outside > 0) >= 10
  expect risks.count(risk => risk.advice is :no_calmer_slot) >= 10
  expect risks.count(risk => risk.advice is :move(slot) and slot.over > 0) >= 5
  expect risks.count(risk => risk.advice is :move(_) and risk.coverage is not :whole) >= 5
}

test "--suggest needs both hours" with scenarios {
  expect option_problem("--from '2027-07-17 12:00' --suggest").contains("--to")
  expect option_problem(each("--to '2027-07-17 12:00' --suggest", "--suggest")).contains("--from")
}

test "--changeover needs --suggest, and has to be a whole number from 0" with scenarios {
  hours = between("12:00", "20:00")
  expect option_problem("{hours} --changeover {each(0, 15)}")
    .contains("--changeover needs --suggest")
  for minutes in ["-1", "1.5", "15m", ""] {
    expect option_problem("{hours} --suggest --changeover {minutes}").contains("--changeover")
  }
}

const wind_with_staggered_storms = """
  time,m1,m2,m3
  2027-07-17 10:00,5,5,5
  2027-07-17 11:00,5,5,5
  2027-07-17 12:00,5,5,5
  2027-07-17 13:00,5,5,5
  2027-07-17 14:00,5,5,5
  2027-07-17 15:00,20,20,5
  2027-07-17 16:00,5,20,20
  2027-07-17 17:00,5,5,20
  2027-07-17 18:00,5,5,20
  2027-07-17 19:00,5,5,5
  2027-07-17 20:00,5,5,5
  2027-07-17 21:00,5,5,5
  2027-07-17 22:00,5,5,5

  """

const shows_competing_for_slots = """
  name,start,end
  Choir,2027-07-17 12:00,2027-07-17 13:30
  Brass,2027-07-17 14:00,2027-07-17 15:00
  Tides,2027-07-17 15:15,2027-07-17 16:15
  Ferry,2027-07-17 20:05,2027-07-17 21:00
  """

// The time axis is 770 wide from 280, for the eight hours from 12:00.
test "the highest count gets the calmest slot, and each slot is marked" with scenarios {
  options = "{between("12:00", "20:00")} --suggest"
  page = run_on(wind_with_staggered_storms, shows_competing_for_slots, options).page()
  expect page.panels.size == 1
  expect page.row_words() == [
    "Choir",
    "0 of 3",
    "Brass",
    "2 of 3",
    "move to Sat 17 Jul, 16:30 to 17:30: 1 of 3",
    "Tides",
    "3 of 3",
    "move to Sat 17 Jul, 18:30 to 19:30: 0 of 3",
  ]

  expect page.verdicts().map(verdict => verdict.0) == ["clear", "at-risk", "at-risk"]
  expect page.risks.shapes_of("rect", "suggested")
      .map(slot => (slot.number("x"), slot.number("width")))
    == [(713.1, 96.3), (905.6, 96.3)]
  expect page.legend.sample_beside("suggested slot").class == "suggested"
  expect page.risks.words_in("risks").has("1 other performance is outside the chosen hours")
}

test "a calmer slot has fewer forecasts over the limit, however strong their wind" with scenarios {
  wind = """
    time,m1,m2
    2027-07-17 10:00,30,5
    2027-07-17 11:00,30,5
    2027-07-17 12:00,15.1,15.1
    2027-07-17 13:00,15.1,15.1

    """
  shows = "name,start,end\nBrass,2027-07-17 12:00,2027-07-17 13:00\n"
  expect run_on(wind, shows, "{between("10:00", "13:00")} --suggest").page().row_words()
    == ["Brass", "2 of 2", "move to Sat 17 Jul, 10:45 to 11:45: 1 of 2"]
}

test "an all-day entry blocks the other performances' suggestions" with scenarios {
  shows = "{shows_competing_for_slots}\nMarket,2027-07-17 10:00,2027-07-17 22:00"
  page = run_on(wind_with_staggered_storms, shows, "{between("12:00", "20:00")} --suggest").page()
  expect page.risks.words_in("advice") == ["no calmer slot", "no calmer slot", "no calmer slot"]
}

test "with no changeover, a slot may start as another performance ends" with scenarios {
  options = "{between("12:00", "20:00")} --suggest --changeover 0"
  expect run_on(wind_with_staggered_storms, shows_competing_for_slots, options)
      .page().risks
      .words_in("advice")
    == ["move to Sat 17 Jul, 13:30 to 14:30: 0 of 3", "move to Sat 17 Jul, 18:30 to 19:30: 0 of 3"]
}

test "the changeover is 15 minutes unless it's given" with scenarios {
  (end, slot) = each(("13:15", "13:30 to 14:30"), ("13:16", "16:30 to 17:30"))
  shows = shows_competing_for_slots.replace("13:30", end)
  page = run_on(wind_with_staggered_storms, shows, "{between("12:00", "20:00")} --suggest").page()
  expect page.risks.words_in("advice")[0].contains(slot)
}

test "a performance outside the hours rules out a slot, and the earlier of two as near wins"
    with scenarios {
  wind = """
    time,m1,m2,m3
    2027-07-17 10:00,5,5,5
    2027-07-17 11:00,5,5,5
    2027-07-17 12:00,20,5,5
    2027-07-17 13:00,5,5,5
    2027-07-17 14:00,5,5,5
    2027-07-17 15:00,5,5,5
    2027-07-17 16:00,5,5,5
    2027-07-17 17:00,5,5,5
    2027-07-17 18:00,20,5,5
    2027-07-17 19:00,5,5,5
    2027-07-17 20:00,5,5,5
    2027-07-17 21:00,5,5,5
    2027-07-17 22:00,5,5,5

    """
  shows = """
    name,start,end
    Dawn,2027-07-17 10:00,2027-07-17 10:20
    Choir,2027-07-17 11:30,2027-07-17 12:30
    Orchard,2027-07-17 17:30,2027-07-17 18:30
    """
  expect run_on(wind, shows, "{between("10:30", "22:00")} --suggest").page().row_words() == [
    "Choir",
    "1 of 3",
    "move to Sat 17 Jul, 12:30 to 13:30: 0 of 3",
    "Orchard",
    "1 of 3",
    "move to Sat 17 Jul, 16:30 to 17:30: 0 of 3",
  ]
}

test "a slot in a hole or outside the forecasts is never suggested" with scenarios {
  wind = """
    time,m1,m2,m3
    2027-07-17 10:00,20,5,5
    2027-07-17 11:00,20,5,5
    2027-07-17 12:00,20,5,5
    2027-07-17 13:00,5,5,5
    2027-07-17 17:00,5,5,5
    2027-07-17 18:00,20,5,5

    """
  shows = """
    name,start,end
    Choir,2027-07-17 10:30,2027-07-17 11:30
    Tides,2027-07-17 16:00,2027-07-17 16:30
    """
  page = run_on(wind, shows, "{between("09:00", "21:00")} --suggest").page()
  expect page.header_times().drawn
    == "From Saturday 17 July 2027 at 10:00 to Saturday 17 July 2027 at 18:00"
  expect page.row_words()
    == ["Choir", "1 of 3", "no calmer slot", "Tides", "unknown: hole in the readings"]
  for shape in page.shapes() {
    expect shape.class != "suggested" and shape.words != "suggested slot"
  }
}

test "each row gives its own advice, and marks its slot on the panels' time axis" (seed: u16) {
  plan = any_plan(seed)
  outlook = plan.outlook()
  (minutes, _) = drawn_panels(outlook)[0].scales()
  for index, row in drawn_rows(outlook) {
    added = row.filter(shape => shape.group == "advice")
    match outlook.risks[index].advice {
      :not_sought => { expect added.is_empty() }
      :no_calmer_slot => { expect added.map(shape => shape.words) == ["no calmer slot"] }
      :move(slot) => {
        [label, mark] = added else panic("a move has words and a mark")
        (start, end, total) = (slot.moved.start, slot.moved.end, outlook.ensemble.forecasts.size)
        expect label.words
          == "move to Thu 1 Jan, {clock_time(start)} to {clock_time(end)}: {slot.over} of {total}"
        [(left, top), (right, bottom)] = mark.points() else panic("it's a rectangle")
        expect mark.class == "suggested"
        expect is_near(left, minutes.place(F64(start))) and is_near(right, minutes.place(F64(end)))
        expect row.any(line => line.class == "grid" and top < line.points()[0].1 < bottom)
      }
    }
  }
}

test "suggestions change no present row or panel, and are in the legend if there are any" (
  seed: u16,
) {
  plan = any_plan(seed)
  (before, after) = (plan.festival.outlook(plan.hours), plan.outlook())
  expect drawn_panels(after).map(panel => panel.shapes)
    == drawn_panels(before).map(panel => panel.shapes)

  (old_page, new_page) = (page_of(before), page_of(after))
  [old_rows, rows] = [old_page.risks, new_page.risks].map(section => {
    section.shapes
      .filter(shape => shape.group != "advice")
      .map(shape => (shape.class, shape.words, shape.points().map(point => point.0)))
  }) else panic("there are two")

  expect rows == old_rows
  expect new_page.legend.shapes.count(shape => shape.class == "suggested")
    == min(new_page.risks.shapes_of("rect", "suggested").size, 1)
}
