// Remembers whom each size fits, since a swap leaves all the other sizes as they were.
import ../chart { Chart }
import ../crowd { Crowd }
import ../fit { Figure }
import ../people { People }

pub type FitCache { by_size: Map<Figure, People> }

pub spec fn FitCache.are_true_of(self, crowd: Crowd) -> Bool {
  every size, group in @by_size {
    crowd.selects(group, body => crowd.allowances.fits(size, body))
  }
}

pub fn FitCache.new() -> FitCache { FitCache { by_size: Map() } }

pub fn FitCache.unfitted(edit self, sizes: [Figure], crowd: Crowd) -> People {
  proved require @are_true_of(crowd)
  claim @are_true_of(crowd) and crowd.is_left_by(result, sizes)

  @without_fitted(crowd.everybody, sizes, crowd)
}

// The people whom entry `at` fits, and no other entry does.
pub fn FitCache.own(edit self, chart: Chart, at: Int, crowd: Crowd) -> People {
  proved require @are_true_of(crowd)
  require 0 <= at < chart.entries.size
  claim @are_true_of(crowd)
  claim crowd.is_gained_by(result, chart.entries[at].size, chart.sizes_without(at))

  var sizes = chart.sizes()
  if @by_size.size > 2 * sizes.size { @by_size.retain((known, _) => sizes.has(known)) }

  size = sizes.remove(at)
  fitted = copy @by_size.get_or_insert_by(size, () => crowd.fitted_by(size))
  @without_fitted(fitted, sizes, crowd)
}

fn FitCache.without_fitted(edit self, take group: People, sizes: [Figure], crowd: Crowd) -> People {
  proved require @are_true_of(crowd)
  claim @are_true_of(crowd)
  claim if crowd.is_left_by(group, []) { crowd.is_left_by(result, sizes) }
  claim every extra: Figure {
    if crowd.is_gained_by(group, extra, []) { crowd.is_gained_by(result, extra, sizes) }
  }

  for done, size in sizes {
    invariant @are_true_of(crowd)
    invariant if crowd.is_left_by(old group, []) { crowd.is_left_by(group, sizes[..done]) }
    invariant every extra: Figure {
      if crowd.is_gained_by(old group, extra, []) {
        crowd.is_gained_by(group, extra, sizes[..done])
      }
    }

    group.remove_all(@by_size.get_or_insert_by(size, () => crowd.fitted_by(size)))
  }

  group
}
