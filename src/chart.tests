import ./samples { figure }

const small = figure(800, 600, 900, 420)
const large = figure(1000, 800, 1100, 390)

test "locks are put in order, and the back may shrink" {
  expect Chart.of_locks([large, small]).sizes() == [small, large]
}

test "locks with equal girths may differ in the back" {
  tall = Figure { ..small, back: 460 }
  expect Chart.of_locks([tall, small]).sizes() == [small, tall]
}

test "locks that no order suits are refused" {
  other = each(figure(810, 599, 910, 420), figure(810, 610, 899, 420))
  expect Chart.of_locks([other, small]) fails LockConflict.crossed(small, other)
  expect Chart.of_locks([small, large, small]) fails LockConflict.repeated(small)
}

test "a gap keeps girths between its neighbors, and leaves the back free" {
  chart = Chart.of_locks([small, large])
  wanted = figure(700, 700, 1200, 500)
  expect chart.gap(0).closest_to(wanted) == figure(700, 600, 900, 500)
  expect chart.gap(1).closest_to(wanted) == figure(800, 700, 1100, 500)
  expect chart.gap(2).closest_to(wanted) == figure(1000, 800, 1200, 500)
}

test "a size is inserted and removed between locks" {
  middle = figure(900, 700, 1000, 400)
  var chart = Chart.of_locks([small, large])
  chart.insert(1, middle)
  expect chart.sizes() == [small, middle, large]
  chart.remove(1)
  expect chart == Chart.of_locks([small, large])
}

test "pushing sizes aside moves only the girths that are in the way, on both sides" {
  var chart = Chart.of_locks([])
  for at, size in [small, figure(900, 700, 1000, 400), large] { chart.insert(at, size) }
  chart.push_aside(2, figure(950, 590, 1150, 500))
  expect chart.sizes()
    == [figure(800, 590, 900, 420), figure(900, 590, 1000, 400), figure(1000, 800, 1150, 390)]
}
