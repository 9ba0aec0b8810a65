// Looks for calmer slots for the performances that are at risk, as if all were on one stage.
import ./grouping { everyone }
import ./hours { Hours }
import ./limit { MaxStep, Performance, count_over, coverage, number_over }
import ./wind { Ensemble, Speed }

const quarter_hour = 15

// The least number of minutes between a slot and another performance.
pub type Changeover = Int where it >= 0

pub const default_changeover = 15

// A performance at another time, and how many forecasts are over the limit then.
pub data Slot { moved: Performance, over: Size }

// Nothing is sought for a performance with no forecast over the limit.
pub type Advice = not_sought | no_calmer_slot | move(Slot)

// `ensemble` has all of the file's readings, drawn or not.
pub data Planner {
  ensemble: Ensemble,
  wind_limit: Speed,
  max_step: MaxStep,
  hours: Hours,
  changeover: Changeover,
}

// Whether one of the two is over at least the changeover before the other starts.
pub spec fn keeps_changeover(a: Performance, b: Performance, changeover: Changeover) -> Bool {
  a.end + changeover <= b.start or b.end + changeover <= a.start
}

// Whether the performance could be moved there, if it had the stage to itself.
spec fn Planner.allows(self, performance: Performance, moved: Performance) -> Bool {
  moved.name == performance.name
    and moved.end - moved.start == performance.end - performance.start
    and moved.start.floor_mod(15) == 0
    and @hours.from <= moved.start
    and moved.end <= @hours.to
    and coverage(@ensemble, moved, @max_step) is :whole
}

spec fn Planner.is_free(self, moved: Performance, others: [Performance]) -> Bool {
  every other in others { keeps_changeover(moved, other, @changeover) }
}

// Whether the slot is allowed, has the count that it gives, and is calmer than the present time.
pub spec fn Planner.is_calmer_slot(self, slot: Slot, present: Performance) -> Bool {
  @allows(present, slot.moved)
    and slot.over == number_over(@ensemble, slot.moved, @wind_limit)
    and slot.over < number_over(@ensemble, present, @wind_limit)
}

// Whether each move is to a calmer slot, which keeps the changeover from every other performance,
// both where that is now and where it may move to.
pub spec fn Planner.is_sound(
  self,
  advice: [Advice],
  listed: [Performance],
  unlisted: [Performance],
) -> Bool {
  advice.size == listed.size and every i, performance in listed {
    if advice[i] is :move(slot) {
      @is_calmer_slot(slot, performance)
        and @is_free(slot.moved, unlisted)
        and every j, other in listed {
          if i != j {
            keeps_changeover(slot.moved, other, @changeover)
              and if advice[j] is :move(rival) {
                keeps_changeover(slot.moved, rival.moved, @changeover)
              }
          }
        }
    }
  }
}

// Whether it keeps the changeover from every slot that's suggested.
spec fn Planner.avoids(self, moved: Performance, advice: [Advice]) -> Bool {
  every given in advice {
    if given is :move(slot) { keeps_changeover(moved, slot.moved, @changeover) }
  }
}

// Whether each calmer time for a listed performance is too near another one, or a suggested slot.
spec fn Planner.is_stuck(
  self,
  index: Int,
  advice: [Advice],
  listed: [Performance],
  unlisted: [Performance],
) -> Bool {
  0 <= index < listed.size and every rival: Performance {
    if @allows(listed[index], rival)
        and @is_free(rival, unlisted)
        and (every j, other in listed { j == index or keeps_changeover(rival, other, @changeover) })
        and @avoids(rival, advice) {
      number_over(@ensemble, rival, @wind_limit)
        >= number_over(@ensemble, listed[index], @wind_limit)
    }
  }
}

// Returns advice for each listed performance. The unlisted ones stay where they are.
pub fn Planner.advise(self, listed: [Performance], unlisted: [Performance]) -> List<Advice> {
  claim @is_sound(result, listed, unlisted)

  // Every performance at risk gets advice, and is only told that there's no calmer slot if that's
  // so.
  claim every i, performance in listed {
    (result[i] is :not_sought) == (number_over(@ensemble, performance, @wind_limit) == 0)
  }

  claim every i, given in result {
    if given is :no_calmer_slot { @is_stuck(i, result, listed, unlisted) }
  }

  counts = listed.map(performance => count_over(@ensemble, performance, @wind_limit))
  queue = everyone(listed.size).sorted_by(index => -counts[index])
  var advice = List.filled(listed.size, Advice.not_sought), taken = copy unlisted
  prove every i in 0..listed.size { queue.count_of(i) == 1 }
  prove every i in 0..listed.size { queue.has(i) }
  prove every a, x in queue {
    every b, y in queue { a == b or x != y }
  }

  for turn, index in queue {
    invariant advice.size == listed.size
    invariant every place, i in queue {
      (advice[i] is :not_sought) == (place >= turn or counts[i] == 0)
    }

    invariant every other in taken {
      unlisted.has(other) or any given in advice { given is :move(slot) and slot.moved == other }
    }

    invariant every i, given in advice {
      if given is :no_calmer_slot { @is_stuck(i, advice, listed, unlisted) }
    }

    invariant @is_sound(advice, listed, unlisted)
    invariant every other in unlisted { taken.has(other) }
    invariant every given in advice {
      if given is :move(slot) { taken.has(slot.moved) }
    }

    if counts[index] == 0 { continue }
    others = listed[..index] + listed[index + 1..] + copy taken
    if @best_slot(listed[index], others) is some(slot) and slot.over < counts[index] {
      taken.push(slot.moved)
      advice[index] = :move(slot)
    } else {
      advice[index] = :no_calmer_slot
    }
  }

  advice
}

// Whether the slot has fewer forecasts over the limit than the rival, or as many and a start that's
// nearer the present one, or as near and no later.
spec fn Planner.prefers(self, slot: Slot, rival: Performance, present: Performance) -> Bool {
  over = number_over(@ensemble, rival, @wind_limit)
  (near, far) = ((slot.moved.start - present.start).abs(), (rival.start - present.start).abs())
  slot.over < over
    or (slot.over == over and (near < far or (near == far and slot.moved.start <= rival.start)))
}

// The slot with the lowest of these is chosen.
fn Slot.rank(self, present: Performance) -> (Size, Int, Int) {
  (@over, (@moved.start - present.start).abs(), @moved.start)
}

// Returns the best slot that keeps the changeover from the others, whether or not it's calmer.
fn Planner.best_slot(self, performance: Performance, others: [Performance]) -> Slot? {
  claim if result is some(slot) {
    @allows(performance, slot.moved)
      and @is_free(slot.moved, others)
      and slot.over == number_over(@ensemble, slot.moved, @wind_limit)
  }

  // No slot is overlooked.
  claim every rival: Performance {
    if @allows(performance, rival) and @is_free(rival, others) {
      result is some(slot) and @prefers(slot, rival, performance)
    }
  }

  length = performance.end - performance.start
  earliest = max(@hours.from, @ensemble.start())
  latest = min(@hours.to, @ensemble.end())
  var best: Slot? = none
  for quarter in earliest.ceil_div(quarter_hour)..(latest - length).floor_div(quarter_hour) + 1 {
    invariant every rival: Performance {
      if rival.start < quarter * quarter_hour
          and @allows(performance, rival)
          and @is_free(rival, others) {
        best is some(slot) and @prefers(slot, rival, performance)
      }
    }

    start = quarter * quarter_hour
    moved = Performance { name: performance.name, start, end: start + length }
    if others.any(other => minutes_between(moved, other) < @changeover) { continue }
    if coverage(@ensemble, moved, @max_step) is not :whole { continue }
    slot = Slot { over: count_over(@ensemble, moved, @wind_limit), moved }
    if best is some(leader) and leader.rank(performance) < slot.rank(performance) { continue }
    best = slot
  }

  best
}

// It's negative if they overlap.
fn minutes_between(a: Performance, b: Performance) -> Int { max(a.start - b.end, b.start - a.end) }
