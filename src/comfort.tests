import random
import ./fit { discomfort }
import ./samples { allowing, any_allowances, figure, plain_fits, scattered }

test "a size leans toward its larger wearers, as far as the smallest allows" {
  wearers = [figure(900, 700, 1000, 400), figure(920, 740, 1000, 400)]
  expect best_size(wearers, allowing(30, 30)) == figure(920, 730, 1000, 400)
}

test "no size that fits the same wearers is more comfortable" (seed: u32) {
  var rng = random.new(seed)
  allowances = any_allowances(edit rng, 8)
  rivals = scattered(edit rng, 200, 700, 705)
  wearers =
    scattered(edit rng, 30, 700, 705).filter(body => plain_fits(rivals[0], body, allowances))
  if wearers.is_empty() { return }

  best = best_size(wearers, allowances)
  expect wearers.all(body => plain_fits(best, body, allowances))
  for rival in rivals.filter(size => wearers.all(body => plain_fits(size, body, allowances))) {
    expect wearers.sum(body => discomfort(best, body))
      <= wearers.sum(body => discomfort(rival, body))
  }
}
