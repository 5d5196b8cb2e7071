part of candidates

// This is why a finding still holds after the other sizes have changed.
proof fn only_nearby_sizes_matter(
  gap: Region,
  sizes: [Figure],
  size: Figure,
  unfitted: People,
  crowd: Crowd,
) {
  require gap.holds(size), crowd.is_left_by(unfitted, sizes)

  spec allowances = crowd.allowances
  spec rivals = gap.reach(allowances).reach(allowances.mirrored())
  spec nearby = sizes.filter(other => rivals.holds(other))
  spec gain = coverage.gain(sizes, size, crowd.customers())
  claim coverage.gain(nearby, size, crowd.customers()) == gain
  claim crowd.is_score(size, unfitted, gain)

  prove every body in crowd.bodies {
    if allowances.fits(size, body) {
      coverage.is_fitted(nearby, body, allowances) == coverage.is_fitted(sizes, body, allowances)
    }
  }

  head_count_is_plain(
    crowd,
    Region.fitted_by(size, allowances),
    unfitted,
    body => not coverage.is_fitted(sizes, body, allowances),
  )
}

proof fn moving_inward_loses_nobody(
  size: Figure,
  gap: Region,
  inner: Region,
  to_beat: Int,
  unfitted: People,
  crowd: Crowd,
) {
  require gap.holds(size), crowd.bodies.size > 0, beats(size, to_beat, unfitted, crowd)
  require inner.low == gap.closest_to(crowd.extent.low),
    inner.high == gap.closest_to(crowd.extent.high)
  claim any moved: Figure {
    inner.holds(moved) and beats(moved, to_beat, unfitted, crowd)
  }

  prove crowd.extent.holds(crowd.bodies[0])

  closest = inner.closest_to(size)

  // Every body is within the extent, so the closest size fits all whom this one does.
  prove every body in crowd.bodies {
    if crowd.allowances.fits(size, body) { crowd.allowances.fits(closest, body) }
  }

  head_count_grows(
    crowd,
    Region.fitted_by(size, crowd.allowances),
    Region.fitted_by(closest, crowd.allowances),
    unfitted,
  )
  prove inner.holds(closest) and beats(closest, to_beat, unfitted, crowd)
}
