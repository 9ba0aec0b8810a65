// Looks for calmer slots for the performances that are at risk, as if all were on one stage.
import ./coverage { MaxStep, coverage_of }
import ./hours { Hours }
import ./indexes { all_indexes }
import ./limit { count_over, number_over }
import ./performance { Performance }
import ./wind { Ensemble, Speed }

const quarter_hour = 15

// The least number of minutes between a slot and another performance.
pub type Changeover = Int where it >= 0

pub const default_changeover = 15

// Whether calmer slots are sought.
pub type Suggestions = off | on(Changeover)

// A performance at another time, and how many forecasts are over the limit then.
pub data Slot { moved: Performance, over: Size }

// Nothing is sought for a performance with no forecast over the limit.
pub type Advice = not_sought | no_calmer_slot | move(Slot)

// `ensemble` has all of the file's readings, drawn or not.
pub data Planner {
  ensemble: Ensemble,
  wind_limit: Speed,
  max_step: MaxStep,
  hours: Hours,
  changeover: Changeover,
}

// Whether one of the two is over at least the changeover before the other starts.
pub spec fn keeps_changeover(a: Performance, b: Performance, changeover: Changeover) -> Bool {
  a.end + changeover <= b.start or b.end + changeover <= a.start
}

// Whether the performance could be moved there, if it had the stage to itself.
spec fn Planner.allows(self, performance: Performance, moved: Performance) -> Bool {
  moved.name == performance.name
    and moved.end - moved.start == performance.end - performance.start
    and moved.start.floor_mod(15) == 0
    and (if @hours.from is some(from) { from <= moved.start })
    and (if @hours.to is some(to) { moved.end <= to })
    and coverage_of(@ensemble, moved, @max_step) is :whole
}

spec fn Planner.is_free(self, moved: Performance, others: [Performance]) -> Bool {
  every other in others { keeps_changeover(moved, other, @changeover) }
}

// Whether the slot is allowed, has the count that it gives, and is calmer than the present time.
pub spec fn Planner.is_calmer_slot(self, slot: Slot, present: Performance) -> Bool {
  @allows(present, slot.moved)
    and slot.over == number_over(@ensemble, slot.moved, @wind_limit)
    and slot.over < number_over(@ensemble, present, @wind_limit)
}

// Whether each move is to a calmer slot, which keeps the changeover from every other performance,
// both where that is now and where it may move to.
pub spec fn Planner.is_sound(
  self,
  advice: [Advice],
  within: [Performance],
  outside: [Performance],
) -> Bool {
  advice.size == within.size and every i, performance in within {
    if advice[i] is :move(slot) {
      @is_calmer_slot(slot, performance)
        and @is_free(slot.moved, outside)
        and every j, other in within {
          if i != j {
            keeps_changeover(slot.moved, other, @changeover)
              and if advice[j] is :move(rival) {
                keeps_changeover(slot.moved, rival.moved, @changeover)
              }
          }
        }
    }
  }
}

// Whether it keeps the changeover from every slot that's suggested.
spec fn Planner.avoids(self, moved: Performance, advice: [Advice]) -> Bool {
  every given in advice {
    if given is :move(slot) { keeps_changeover(moved, slot.moved, @changeover) }
  }
}

// Whether each calmer time for `within[index]` is too near another performance, or a suggested
// slot.
spec fn Planner.is_stuck(
  self,
  index: Int,
  advice: [Advice],
  within: [Performance],
  outside: [Performance],
) -> Bool {
  0 <= index < within.size and every rival: Performance {
    if @allows(within[index], rival)
        and @is_free(rival, outside)
        and (every j, other in within { j == index or keeps_changeover(rival, other, @changeover) })
        and @avoids(rival, advice) {
      number_over(@ensemble, rival, @wind_limit)
        >= number_over(@ensemble, within[index], @wind_limit)
    }
  }
}

// Returns advice for each performance within the hours. Those outside them stay where they are.
pub fn Planner.advise(self, within: [Performance], outside: [Performance]) -> List<Advice> {
  claim @is_sound(result, within, outside)

  // Every performance at risk gets advice, and is only told that there's no calmer slot if that's
  // so.
  claim every i, performance in within {
    (result[i] is :not_sought) == (number_over(@ensemble, performance, @wind_limit) == 0)
  }

  claim every i, given in result {
    if given is :no_calmer_slot { @is_stuck(i, result, within, outside) }
  }

  counts = within.map(performance => count_over(@ensemble, performance, @wind_limit))
  queue = all_indexes(within.size).sorted_by(index => -counts[index])
  var advice = List.filled(within.size, Advice.not_sought), taken = copy outside
  prove every i in 0..within.size { queue.count_of(i) == 1 }
  prove every i in 0..within.size { queue.has(i) }
  prove every a, x in queue {
    every b, y in queue { a == b or x != y }
  }

  for turn, index in queue {
    invariant advice.size == within.size
    invariant every place, i in queue {
      (advice[i] is :not_sought) == (place >= turn or counts[i] == 0)
    }

    invariant every other in taken {
      outside.has(other) or any given in advice { given is :move(slot) and slot.moved == other }
    }

    invariant every i, given in advice {
      if given is :no_calmer_slot { @is_stuck(i, advice, within, outside) }
    }

    invariant @is_sound(advice, within, outside)
    invariant every other in outside { taken.has(other) }
    invariant every given in advice {
      if given is :move(slot) { taken.has(slot.moved) }
    }

    if counts[index] == 0 { continue }
    others = within[..index] + within[index + 1..] + copy taken
    if @best_slot(within[index], others) is some(slot) and slot.over < counts[index] {
      taken.push(slot.moved)
      advice[index] = :move(slot)
    } else {
      advice[index] = :no_calmer_slot
    }
  }

  advice
}

// Whether the slot has fewer forecasts over the limit than the rival, or as many and a start that's
// nearer the present one, or as near and no later.
spec fn Planner.prefers(self, slot: Slot, rival: Performance, present: Performance) -> Bool {
  over = number_over(@ensemble, rival, @wind_limit)
  (near, far) = ((slot.moved.start - present.start).abs(), (rival.start - present.start).abs())
  slot.over < over
    or (slot.over == over and (near < far or (near == far and slot.moved.start <= rival.start)))
}

// The slot with the lowest of these is chosen.
fn Slot.rank(self, present: Performance) -> (Size, Int, Int) {
  (@over, (@moved.start - present.start).abs(), @moved.start)
}

// Returns the best slot that keeps the changeover from the others, whether or not it's calmer.
fn Planner.best_slot(self, performance: Performance, others: [Performance]) -> Slot? {
  claim if result is some(slot) {
    @allows(performance, slot.moved)
      and @is_free(slot.moved, others)
      and slot.over == number_over(@ensemble, slot.moved, @wind_limit)
  }

  // No slot is overlooked.
  claim every rival: Performance {
    if @allows(performance, rival) and @is_free(rival, others) {
      result is some(slot) and @prefers(slot, rival, performance)
    }
  }

  length = performance.end - performance.start
  (earliest, latest) = @hours.clip(@ensemble.start(), @ensemble.end())
  var best: Slot? = none
  for quarter in earliest.ceil_div(quarter_hour)..(latest - length).floor_div(quarter_hour) + 1 {
    invariant every rival: Performance {
      if rival.start < quarter * quarter_hour
          and @allows(performance, rival)
          and @is_free(rival, others) {
        best is some(slot) and @prefers(slot, rival, performance)
      }
    }

    start = quarter * quarter_hour
    moved = Performance { name: performance.name, start, end: start + length }
    if others.any(other => minutes_between(moved, other) < @changeover) { continue }
    if coverage_of(@ensemble, moved, @max_step) is not :whole { continue }
    slot = Slot { over: count_over(@ensemble, moved, @wind_limit), moved }
    if best is some(leader) and leader.rank(performance) < slot.rank(performance) { continue }
    best = slot
  }

  best
}

// It's negative if they overlap.
fn minutes_between(a: Performance, b: Performance) -> Int { max(a.start - b.end, b.start - a.end) }
