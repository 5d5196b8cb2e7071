// Chooses a graded chart.
import ../chart { Chart }
import ../choice { Choice, OneMore }
import ../crowd { Crowd }
import ../fit { Customers, Figure, longest }
import ../region { every_figure }
import ./annealing
import ./ends
import ./locking
import ./one_size
import ./placing
import ./rules
import ./runs { Run, Terms, fitted }
import ./sliding
import ./steps { Grade }

part proofs/choosing

// A chart, with the steps that are printed for it.
pub data Graded { choice: Choice, grade: Grade }

pub fn choose(through_locks: [Run], terms: Terms, customers: Customers) -> Graded {
  proved require terms.budget >= 1, locking.are_starts(through_locks, terms)
  spec chosen = result.choice.chart
  claim chosen.entries.size <= terms.budget and every lock in terms.locks { chosen.has_lock(lock) }
  claim rules.are_kept(chosen, result.grade, result.choice.one_more, terms, customers)

  run = if locking.leaves_few_charts(terms) {
    locking.very_best_run(through_locks, terms, customers)
  } else {
    grown(through_locks.first() else starting_run(terms.grade, customers), terms, customers)
  }

  proof if locking.leaves_few_charts(terms) { full_has_no_room(run, terms, customers) }
  one_more = if ends.offer(run, terms.grade, customers) is some(offered) {
    OneMore.helps(offered)
  } else {
    OneMore.fits_nobody
  }

  chart = chart_of(run, terms)
  proof if run.needs_ends(terms.locks, customers) {
    needed_in_chart(run, run.count - 1, chart, terms.locks, customers)
  }

  Graded { choice: Choice { chart, one_more }, grade: run.printed_grade(terms.grade) }
}

fn chart_of(run: Run, terms: Terms) -> Chart {
  proved require terms.allow(run)
  claim result.sizes() == run.sizes() and every lock in terms.locks { result.has_lock(lock) }
  claim every entry in result.entries { entry.is_locked == terms.locks.has(entry.size) }
  claim rules.keeps_steps(run.sizes(), run.printed_grade(terms.grade), terms.grade)
  claim rules.repeats_no_size(run.sizes())

  sizes = run.sizes()
  prove every later in 0..sizes.size {
    every earlier in 0..later { sizes[earlier] != sizes[later] }
  }

  Chart.of_sizes(sizes, terms.locks)
}

// With no lock to start from, a chart grows from one size that fits many.
fn starting_run(grade: Grade, customers: Customers) -> Run {
  claim result.count == 1 and grade.allows(result.steps) and fitted(result, customers) > 0

  size = one_size.best_within_effort(every_figure, customers)
    else panic("a survey has a body, and a size is found for her")
  Run.single(size, grade)
}

spec fn has_purpose(run: Run, terms: Terms, customers: Customers) -> Bool {
  not terms.locks.is_empty() or fitted(run, customers) > 0
}

// The budget only says when to stop. So a larger one passes through this chart and then takes its
// offer, which is how one more size gains at least what was promised.
fn grown(start: Run, terms: Terms, customers: Customers) -> Run {
  proved require terms.allow(start), start.count == 1, has_purpose(start, terms, customers)
  claim terms.allow(result) and result.needs_ends(terms.locks, customers)
  claim not rules.has_room(
    result.sizes(),
    result.printed_grade(terms.grade),
    terms.budget - result.count,
    customers,
  )

  crowd = Crowd.of(customers)
  var run = slid_and_placed(start, Terms { ..terms, budget: 1 }, customers), next_search = 1
  loop {
    invariant terms.allow(run) and run.count <= next_search
    decreases (2 * longest - next_search, customers.bodies.size - fitted(run, customers))

    limit = min(terms.budget, next_search)
    if run.count < limit
        and ends.continued(run, terms.grade, customers) is some(longer)
        and longer.count <= limit {
      run = slid_and_placed(longer, Terms { ..terms, budget: longer.count }, customers)
      continue
    }

    is_everybody_fitted = customers.bodies.all(body => run.fits(body, customers.allowances))
    if is_everybody_fitted or next_search > min(terms.budget, longest) { return run }

    so_far = Terms { ..terms, budget: next_search }
    run = slid_and_placed(annealing.improved(run, so_far, crowd), so_far, customers)
    next_search += 1 + next_search / searched_closely
  }
}

// There's a search for each number of sizes up to this, and then for fewer and fewer.
const searched_closely = 32

// Placing a run can change who wears what, so it's done again. It stops after a round or two.
const max_placing_rounds = 20

fn slid_and_placed(start: Run, terms: Terms, customers: Customers) -> Run {
  proved require terms.allow(start), has_purpose(start, terms, customers)
  claim terms.allow(result) and result.needs_ends(terms.locks, customers)
  claim fitted(result, customers) >= fitted(start, customers)

  var run = sliding.best_run(start, terms, customers)
  for _ in 0..max_placing_rounds {
    invariant fitted(run, customers) >= fitted(start, customers)

    placed = placing.comfiest(run, terms, customers)
    if placed == run { break }

    run = sliding.best_run(placed, terms, customers)
  }

  run
}
