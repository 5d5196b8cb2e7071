// The search in its plain form, one body and one candidate at a time. The real search has to choose
// exactly what this does.
import random
import ../chart { Chart, Entry }
import ../choice { Addition }
import ../fit { Allowance, Allowances, Customers, Figure, Length, Measure, discomfort, longest }
import ../region { Region }
import ../samples { figure }

type Scored { size: Figure, fitted: Int }

pub fn choose(start: Chart, budget: Int, customers: Customers) -> Chart {
  var chart = copy start
  while chart.entries.size < budget {
    if one_more(chart, customers) is some(addition) {
      chart.insert(addition.at, addition.size)
    } else if has_room(chart, customers) {
      make_room(edit chart, customers)
    } else {
      chart = after_giving_way(chart, budget, customers) else break
    }

    improve(edit chart, customers)
  }

  chart
}

pub fn one_more(chart: Chart, customers: Customers) -> Addition? {
  var offer = found_addition(chart, customers)
  waiting = unfitted(chart.sizes(), customers)
  if waiting.size > 200 { return offer }

  for at in reverse 0..=chart.entries.size {
    gap = chart.gap(at)
    in_reach = in_reach_of(gap, waiting, customers.allowances)
    group = largest_group(in_reach, offer?.gain else 0, customers.allowances) else continue
    ideal =
      Figure.filled_by(measure => best_length(group, measure, customers.allowances.at(measure)))
    offer = Addition { at, size: gap.closest_to(ideal), gain: group.size }
  }

  offer
}

// The most bodies that one size fits, if that's more than `to_beat`. A group that's too wide for
// one size is cut at its widest, and a tie goes to the side that has more of it, or else the upper.
fn largest_group(group: [Figure], to_beat: Int, allowances: Allowances) -> List<Figure>? {
  if group.size <= to_beat { return none }

  spreads = Measure.all.map(measure => {
    lengths = group.map(body => body.at(measure)).sorted()
    (measure, lengths[0], lengths[lengths.size - 1], allowances.at(measure))
  })

  (measure, low, high, allowed) = spreads.max_by(((_, low, high, allowed)) => {
    F64(high - low + 1) / F64(allowed.tight + allowed.loose + 1)
  }) else never

  if high - low <= allowed.tight + allowed.loose { return group }

  cut = (low + allowed.loose + high - allowed.tight - 1) / 2
  upper = group.filter(body => body.at(measure) + allowed.loose > cut)
  lower = group.filter(body => body.at(measure) - allowed.tight <= cut)
  var best: List<Figure>? = none
  for side in [upper, lower].sorted_by(side => -side.size) {
    best = largest_group(side, best?.size else to_beat, allowances) else best
  }

  best
}

fn found_addition(chart: Chart, customers: Customers) -> Addition? {
  gaps = List.filled_by(chart.entries.size + 1, at => chart.gap(at))
  good_addition(gaps, unfitted(chart.sizes(), customers), customers.allowances)
}

fn good_addition(gaps: [Region], waiting: [Figure], allowances: Allowances) -> Addition? {
  var additions = List<Addition>()
  for at, gap in gaps {
    best = good_size_in(gap, waiting, allowances) else continue
    additions.push(Addition { at, size: best.size, gain: best.fitted })
  }

  additions.max_by(addition => (addition.gain, addition.at))
}

fn improve(edit chart: Chart, customers: Customers) {
  loop {
    var at = 0, misses = 0
    while misses < chart.entries.size {
      at = (at + 1) % chart.entries.size
      if swap_for_better(edit chart, at, customers) { misses = 0 } else { misses += 1 }
    }

    settle(edit chart, customers)
    if find_needless_size(chart, customers) is some(needless) {
      chart.remove(needless)
    } else {
      chart = exchanged_for_offer(chart, customers) else return
    }
  }
}

// The first exchange of an unlocked size for the offered one that fits more people.
fn exchanged_for_offer(chart: Chart, customers: Customers) -> Chart? {
  offer = try one_more(chart, customers)
  left_out = unfitted(chart.sizes(), customers).size
  var larger = copy chart
  larger.insert(offer.at, offer.size)
  for at, entry in larger.entries {
    if entry.is_locked { continue }

    var exchanged = copy larger
    exchanged.remove(at)
    if unfitted(exchanged.sizes(), customers).size < left_out { return exchanged }
  }

  none
}

fn swap_for_better(edit chart: Chart, at: Int, customers: Customers) -> Bool {
  Customers { bodies, allowances } = customers
  Entry { size, is_locked } = chart.entries[at]
  if is_locked { return false }

  chart.remove(at)
  own = unfitted(chart.sizes(), customers).filter(body => allowances.fits(size, body))
  if own.is_empty() { return true }

  if found_addition(chart, customers) is some(better) and better.gain > own.size {
    chart.insert(better.at, better.size)
    return true
  }

  keeping_own = stretches(size, in_reach_of(chart.gap(at), bodies, allowances), allowances)
    .filter(stretched => own.all(body => allowances.fits(stretched, body)))
  if best_of(keeping_own, bodies, allowances) is some(wider)
      and wider.fitted > bodies.count(body => allowances.fits(size, body)) {
    chart.insert(at, wider.size)
    return true
  }

  chart.insert(at, size)
  false
}

// Each round moves the sizes that could move when it began.
fn settle(edit chart: Chart, customers: Customers) {
  loop {
    positions = List.filled_by(chart.entries.size, at => at)
    unsettled = positions.filter(at => moved_for_comfort(chart, at, customers) != chart)
    if unsettled.is_empty() { return }
    for at in unsettled { chart = moved_for_comfort(chart, at, customers) }
  }
}

fn moved_for_comfort(chart: Chart, at: Int, customers: Customers) -> Chart {
  wearers = wearers_of(chart.sizes(), at, customers)
  if chart.entries[at].is_locked or wearers.is_empty() { return chart }

  ideal =
    Figure.filled_by(measure => best_length(wearers, measure, customers.allowances.at(measure)))
  var moved = copy chart
  moved.remove(at)
  var choices = [(at, chart.entries[at].size)].list()
  for place in 0..chart.entries.size { choices.push((place, moved.gap(place).closest_to(ideal))) }
  choices.retain(((_, size)) => wearers.all(body => customers.allowances.fits(size, body)))
  (place, size) = choices.min_by(((place, size)) => {
    (wearers.sum(body => discomfort(size, body)), -room(size), place != at)
  }) else never

  moved.insert(place, size)
  moved
}

fn wearers_of(sizes: [Figure], at: Int, customers: Customers) -> List<Figure> {
  positions = List.filled_by(sizes.size, i => i)
  customers.bodies.filter(body => {
    fitting = positions.filter(i => customers.allowances.fits(sizes[i], body))
    fitting.min_by(i => (discomfort(sizes[i], body), -i)) == at
  })
}

// A size that has to stay as it is, or one that has to fit these people.
type Duty = stay(Figure) | fit(List<Figure>)

fn duties_of(chart: Chart, customers: Customers) -> List<Duty> {
  sizes = chart.sizes()
  List<Duty>.filled_by(sizes.size, at => {
    is_locked = chart.entries[at].is_locked
    if is_locked { :stay(sizes[at]) } else { :fit(wearers_of(sizes, at, customers)) }
  })
}

// Tries a new size for each poorly served person, at each place in the order.
pub fn has_room(chart: Chart, customers: Customers) -> Bool {
  sizes = chart.sizes()
  duties = duties_of(chart, customers)
  girths: [Measure] = [:bust, :waist, :hip]
  for body in Set.of(unfitted(sizes, customers)) {
    for at in 0..=sizes.size {
      lineup = duties[..at] + [Duty.fit([body])] + duties[at..]
      if girths.all(girth => can_grade(lineup, girth, customers.allowances.at(girth))) {
        return true
      }
    }
  }

  false
}

// Gives each size in turn the least girth that it can have.
fn can_grade(lineup: [Duty], girth: Measure, allowance: Allowance) -> Bool {
  var length = 1
  for duty in lineup {
    match duty {
      :stay(size) => {
        if size.at(girth) < length { return false }
        length = size.at(girth)
      }
      :fit(wearers) => {
        for body in wearers { length = max(length, body.at(girth) - allowance.tight) }
        if wearers.any(body => length - body.at(girth) > allowance.loose) { return false }
      }
    }
  }

  true
}

fn make_room(edit chart: Chart, customers: Customers) {
  var duties = duties_of(chart, customers)
  waiting = unfitted(chart.sizes(), customers)
  _ = add_for(waiting, edit chart, edit duties, customers.allowances)
    else panic("there's room, but no size")
}

// Tries up to four first sizes in the place of each unlocked one, and adds more after each.
fn after_giving_way(chart: Chart, budget: Int, customers: Customers) -> Chart? {
  left_out = unfitted(chart.sizes(), customers)
  all_duties = duties_of(chart, customers)
  var better = List<Chart>()
  for at, entry in chart.entries {
    if entry.is_locked { continue }

    var untried = copy left_out
    for _ in 0..4 {
      var trial = copy chart, duties = all_duties[..at] + all_duties[at + 1..]
      trial.remove(at)
      first = add_for(untried, edit trial, edit duties, customers.allowances) else break
      untried = unfitted([first], Customers { ..customers, bodies: untried })
      loop {
        waiting = unfitted(trial.sizes(), customers)
        if waiting.size < left_out.size {
          better.push(trial)
          break
        }

        if trial.entries.size == budget { break }
        _ = add_for(waiting, edit trial, edit duties, customers.allowances) else break
      }
    }
  }

  better.min_by(found => max(found.entries.size, chart.entries.size + 1))
}

// Adds the best size for those `waiting` that the others can move aside for, and returns it.
fn add_for(
  waiting: [Figure],
  edit chart: Chart,
  edit duties: List<Duty>,
  allowances: Allowances,
) -> Figure? {
  gaps = List.filled_by(duties.size + 1, at => {
    least = Figure.filled_by(measure => {
      lengths =
        duties[..at].flat_map(duty => lengths_for(duty, measure, -allowances.at(measure).tight))
      if measure == :back { 1 } else { max(lengths.max() else 1, 1) }
    })

    most = Figure.filled_by(measure => {
      lengths =
        duties[at..].flat_map(duty => lengths_for(duty, measure, allowances.at(measure).loose))
      if measure == :back { longest } else { min(lengths.min() else longest, longest) }
    })

    Region { low: least, high: most }
  })

  best = try good_addition(gaps, waiting, allowances)
  chart.push_aside(best.at, best.size)
  chart.insert(best.at, best.size)
  duties.insert(best.at, :fit(waiting.filter(body => allowances.fits(best.size, body))))
  best.size
}

// The length that a size has to keep, or those that are `by` more than each of its wearers'.
fn lengths_for(duty: Duty, measure: Measure, by: Int) -> List<Int> {
  match duty {
    :stay(size) => [size.at(measure)]
    :fit(wearers) => wearers.map(body => body.at(measure) + by)
  }
}

fn best_length(wearers: [Figure], measure: Measure, allowance: Allowance) -> Length {
  lengths = wearers.map(body => body.at(measure)).sorted()
  ideal = lengths[lengths.size * 3 / 4]
  ideal.clamp(lengths[lengths.size - 1] - allowance.tight, lengths[0] + allowance.loose)
}

fn find_needless_size(chart: Chart, customers: Customers) -> Size? {
  sizes = chart.sizes()
  for at, entry in chart.entries {
    waiting = unfitted(sizes[..at] + sizes[at + 1..], customers)
    if not entry.is_locked
        and not waiting.any(body => customers.allowances.fits(entry.size, body)) {
      return at
    }
  }

  none
}

fn good_size_in(gap: Region, group: [Figure], allowances: Allowances) -> Scored? {
  in_reach = in_reach_of(gap, group, allowances)
  var best = try best_of(thinned(in_reach.map(body => gap.closest_to(body))), in_reach, allowances)
  while best_of(stretches(best.size, in_reach, allowances), in_reach, allowances) is some(next)
      and next.fitted > best.fitted {
    best = next
  }

  best
}

fn best_of(sizes: [Figure], group: [Figure], allowances: Allowances) -> Scored? {
  var best: Scored? = none
  for size in Set.of(sizes) {
    fitted = group.count(body => allowances.fits(size, body))
    if best is some(leader) and (fitted, room(size)) <= (leader.fitted, room(leader.size)) {
      continue
    }

    best = Scored { size, fitted }
  }

  best
}

fn room(size: Figure) -> Int { Measure.all.sum(measure => Int(size.at(measure))) }

fn unfitted(sizes: [Figure], customers: Customers) -> List<Figure> {
  customers.bodies.filter(body => not sizes.any(size => customers.allowances.fits(size, body)))
}

fn in_reach_of(gap: Region, group: [Figure], allowances: Allowances) -> List<Figure> {
  group.filter(body => allowances.fits(gap.closest_to(body), body))
}

fn stretches(size: Figure, group: [Figure], allowances: Allowances) -> List<Figure> {
  thinned(group.filter_map(body => {
    stretched = figure(
      try stretch(size.bust, body.bust, allowances.bust),
      try stretch(size.waist, body.waist, allowances.waist),
      try stretch(size.hip, body.hip, allowances.hip),
      try stretch(size.back, body.back, allowances.back),
    )

    if stretched == size { none } else { stretched }
  }))
}

fn stretch(size: Length, body: Length, allowance: Allowance) -> Length? {
  stretched = size.clamp(body - allowance.tight, body + allowance.loose)
  if (stretched - size).abs() > allowance.tight + allowance.loose { none } else { stretched }
}

fn thinned(take sizes: List<Figure>) -> List<Figure> {
  if sizes.size <= 4096 { return sizes }
  var rng = random.new(0)
  rng.sample(sizes, 4096)
}
