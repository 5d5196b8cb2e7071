part of comfort

// At each measure, a longer or a shorter size would lose a wearer, or cost as much as it relieved.
pub spec fn is_ideal(size: Figure, wearers: [Figure], allowances: Allowances) -> Bool {
  every measure: Measure {
    is_ideal_at(size.at(measure), wearers, measure, allowances.at(measure))
  }
}

spec fn is_ideal_at(length: Int, wearers: [Figure], measure: Measure, allowed: Allowance) -> Bool {
  (4 * wearers.count(body => body.at(measure) > length) <= wearers.size
      or wearers.any(body => length >= body.at(measure) + allowed.loose))
    and (4 * wearers.count(body => body.at(measure) < length) <= 3 * wearers.size
      or wearers.any(body => length <= body.at(measure) - allowed.tight))
}

spec fn total_at(length: Length, wearers: [Figure], measure: Measure) -> Int {
  wearers.sum(body => discomfort_at(length, body.at(measure)))
}

proof fn growing_costs(ideal: Int, near: Length, far: Length, wearers: [Figure], measure: Measure) {
  require ideal <= near <= far
  claim total_at(far, wearers, measure) - total_at(near, wearers, measure)
    >= (far - near) * (wearers.size - 4 * wearers.count(body => body.at(measure) > ideal))

  if wearers.size > 0 {
    growing_costs(ideal, near, far, wearers[..wearers.size - 1], measure)
  }
}

proof fn shrinking_costs(
  ideal: Int,
  near: Length,
  far: Length,
  wearers: [Figure],
  measure: Measure,
) {
  require ideal >= near >= far
  claim total_at(far, wearers, measure) - total_at(near, wearers, measure)
    >= (near - far) * (3 * wearers.size - 4 * wearers.count(body => body.at(measure) < ideal))

  if wearers.size > 0 {
    shrinking_costs(ideal, near, far, wearers[..wearers.size - 1], measure)
  }
}

proof fn measures_add_up(size: Figure, wearers: [Figure]) {
  claim wearers.sum(body => discomfort(size, body))
    == total_at(size.bust, wearers, :bust)
      + total_at(size.waist, wearers, :waist)
      + total_at(size.hip, wearers, :hip)
      + total_at(size.back, wearers, :back)

  if wearers.size > 0 { measures_add_up(size, wearers[..wearers.size - 1]) }
}

// A size loses no comfort by moving toward the ideal one.
pub proof fn nearer_is_comfier(
  ideal: Figure,
  near: Figure,
  far: Figure,
  wearers: [Figure],
  allowances: Allowances,
) {
  require is_ideal(ideal, wearers, allowances), wearers.all(body => allowances.fits(far, body))
  require every measure: Measure {
    near.at(measure) == far.at(measure)
      or ideal.at(measure) <= near.at(measure) < far.at(measure)
      or ideal.at(measure) >= near.at(measure) > far.at(measure)
  }

  claim wearers.sum(body => discomfort(near, body)) <= wearers.sum(body => discomfort(far, body))

  prove every measure: Measure {
    total_at(near.at(measure), wearers, measure) <= total_at(far.at(measure), wearers, measure)
  } by {
    if near.at(measure) < far.at(measure) {
      growing_costs(ideal.at(measure), near.at(measure), far.at(measure), wearers, measure)
    } else if near.at(measure) > far.at(measure) {
      shrinking_costs(ideal.at(measure), near.at(measure), far.at(measure), wearers, measure)
    }
  }

  measures_add_up(near, wearers)
  measures_add_up(far, wearers)
}
