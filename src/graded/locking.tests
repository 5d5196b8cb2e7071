import random
import ../fit { Allowances }
import ../samples { allowing, any_allowances, figure, narrow_region, plain_coverage }
import ./drawn

const small = figure(920, 740, 1000, 410)
const medium = figure(960, 790, 1040, 412)
const large = figure(1040, 890, 1120, 416)

fn runs_for(grade: Str, locks: [Figure], budget: Int) -> List<Run> {
  runs_through_locks(Terms { grade: Grade.read(grade) else never, locks, budget })
}

test "each way to divide the locks' difference is a run" {
  expect runs_for("any", [large, small], 8).map(run => run.count) == [2, 3, 4, 7]
  expect runs_for("any", [large, small, medium], 8).map(run => run.count) == [4, 7]
  expect runs_for("any,any,20,any", [large, small], 8).map(run => run.count) == [7]
}

test "a refusal of graded locks says why" {
  expect runs_for("any", [small, small], 8) fails :unordered(:repeated(_))
  expect runs_for("any", [small, figure(961, 790, 1040, 412), large], 8) fails :uneven
  expect runs_for("40,40,40,any", [small, large], 8) fails :off_grade(_)
  expect runs_for("any", [small, medium, large], 3) fails :over_budget(4, 3)
}

test "of graded charts with equal last sizes, the one with larger sizes below wins" {
  // With three gaps, a chart of four fits the second body, and with two gaps it fits the first.
  locks = [figure(900, 700, 1000, 400), figure(960, 700, 1000, 400)]
  bodies = [figure(870, 700, 1000, 400), figure(920, 700, 1000, 400)]
  terms = Terms { grade: any_grade, locks, budget: 4 }
  best = very_best_run(runs_through_locks(terms), terms, Customers {
    bodies,
    allowances: allowing(0, 0),
  })

  expect best.sizes().map(size => Int(size.bust)) == [900, 920, 940, 960]
}

// The plain version of "Graded charts" in README.md. It lists every chart that has the first lock
// and either the given steps or steps that lead to the second lock.
fn every_chart(terms: Terms) -> List<List<Figure>> {
  anchor = terms.locks[0]
  var choices = List<List<Int>>()
  if terms.locks.size == 1 {
    choices.push(Measure.all.map(measure => terms.grade.at(measure) else never))
  } else {
    for apart in -terms.budget..terms.budget {
      if apart == 0 { continue }
      choices.push(Measure.all.map(measure => {
        (terms.locks[1].at(measure) - anchor.at(measure)) / apart
      }))
    }
  }

  var charts = List<List<Figure>>()
  for step in choices {
    if step[..3].any(rise => rise < 0) or step.all(change => change == 0) { continue }
    if Measure.all.any(at => terms.grade.at(at) is some(given) and given != step[Int(at)]) {
      continue
    }

    for low in -terms.budget..=0 {
      var sizes = List<Figure>()
      for place in low..low + terms.budget {
        lengths = Measure.all.map(measure => anchor.at(measure) + place * step[Int(measure)])
        if lengths.any(length => length < 1 or length > 65_535) { break }
        sizes.push(Figure.filled_by(measure => lengths[Int(measure)]))
        if terms.locks.all(lock => sizes.has(lock)) { charts.push(sizes) }
      }
    }
  }

  charts
}

fn plain_best(terms: Terms, bodies: [Figure], allowances: Allowances) -> List<Figure>? {
  charts = every_chart(terms)
  copy try charts.max_by(sizes => {
    lengths = sizes.reversed().flat_map(size => Measure.all.map(measure => size.at(measure)))
    (plain_coverage(sizes, bodies, allowances), -sizes.size, lengths)
  })
}

test "locks get the very best graded chart, and are refused only if there's none" (seed: u32) {
  var rng = random.new(seed)
  for _ in 0..20 {
    run = drawn.run_from(edit rng, narrow_region(edit rng, 9))
    bodies = drawn.bodies_along(edit rng, run, 1 + rng.below(8))
    allowances = any_allowances(edit rng, 3)
    var locks = rng.sample(run.sizes(), min(run.count, 1 + rng.below(3)))
    if rng.below(5) == 0 { locks += drawn.bodies_along(edit rng, run, 1) }

    wanted = if rng.below(5) == 0 { drawn.small_steps(edit rng) } else { run.steps }
    grade = if locks.size == 1 { Grade.exactly(wanted) } else { drawn.grade_for(edit rng, wanted) }
    terms = Terms { grade, locks, budget: 1 + rng.below(9) }
    expect leaves_few_charts(terms)

    is_repeated = locks.any(lock => locks.count(other => other == lock) > 1)
    expected = if is_repeated { none } else { plain_best(terms, bodies, allowances) }
    through_locks = runs_through_locks(terms) catch _ {
      expect expected is none
      continue
    }

    expect very_best_run(through_locks, terms, Customers { bodies, allowances }).sizes() == expected
  }
}
