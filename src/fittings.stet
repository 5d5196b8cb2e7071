// Remembers whom each size fits, since a swap leaves all the other sizes as they were.
import ./chart { Chart }
import ./crowd { Crowd }
import ./fit { Figure }
import ./people { People }

// Use it with just one crowd.
pub type Fittings { by_size: Map<Figure, People> }

pub fn Fittings.new() -> Fittings { Fittings { by_size: Map() } }

pub fn Fittings.unfitted(edit self, chart: Chart, crowd: Crowd) -> People {
  @without_fitted(crowd.everybody, chart.sizes(), crowd)
}

// The people whom entry `at` fits, and no other entry does.
pub fn Fittings.own(edit self, chart: Chart, at: Int, crowd: Crowd) -> People {
  var sizes = chart.sizes()
  if @by_size.size > 2 * sizes.size { @by_size.retain((known, _) => sizes.has(known)) }

  size = sizes.remove(at)
  fitted = copy @by_size.get_or_insert_by(size, () => crowd.fitted_by(size))
  @without_fitted(fitted, sizes, crowd)
}

fn Fittings.without_fitted(edit self, take group: People, sizes: [Figure], crowd: Crowd) -> People {
  for size in sizes {
    group.remove_all(@by_size.get_or_insert_by(size, () => crowd.fitted_by(size)))
  }

  group
}
