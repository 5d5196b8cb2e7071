// Groups the people whom no size fits by how they differ from the size that comes closest.
import ./fit { Allowances, Figure, Length, Measure, discomfort, tightness_weight }

// A measure at which a body is outside the allowance: larger if the size is tight there.
pub data Miss { measure: Measure, is_tight: Bool }

pub type Shape = above_chart | below_chart | misses(List<Miss>)

// `typical` has the group's median at each measure.
pub data Group { shape: Shape, count: Size, typical: Figure }

pub fn Shape.description(self) -> Text {
  match self {
    :above_chart => "larger than the largest size"
    :below_chart => "smaller than the smallest size"
    :misses(misses) => misses.map(miss => "{describe(miss.measure, miss.is_tight)}").join(", ")
  }
}

table describe(measure: Measure, is_tight: Bool) -> Str {
  :bust  | true  => "fuller bust"
  :bust  | false => "smaller bust"
  :waist | true  => "fuller waist"
  :waist | false => "narrower waist"
  :hip   | true  => "fuller hip"
  :hip   | false => "narrower hip"
  :back  | true  => "longer back"
  :back  | false => "shorter back"
}

// The largest group comes first. `sizes` is a chart's, in order.
pub fn group(unfitted: [Figure], sizes: [Figure], allowances: Allowances) -> List<Group> {
  require sizes.size > 0

  // Each person is counted under exactly one shape, which is their own.
  claim result.sum(found => found.count) == unfitted.size
  claim result.all_distinct(found => found.shape)
  claim every found in result {
    0 < found.count == unfitted.count(body => shape_of(body, sizes, allowances) == found.shape)
  }

  claim every at in 1..result.size { result[at - 1].count >= result[at].count }

  var by_shape = Map<Shape, List<Figure>>()
  for done, body in unfitted {
    invariant by_shape.values().sum(bodies => bodies.size) == done
    invariant every _, bodies in by_shape { bodies.size > 0 }
    invariant every shape: Shape {
      (by_shape.get(shape)?.size else 0)
        == unfitted[..done].count(other => shape_of(other, sizes, allowances) == shape)
    }

    by_shape.get_or_insert(shape_of(body, sizes, allowances), []).push(body)
  }

  groups = by_shape.map((shape, bodies) => {
    Group { shape, count: bodies.size, typical: medians(bodies) }
  })

  groups.sorted_by(each_group => (-each_group.count, each_group.shape.description()))
}

fn shape_of(body: Figure, sizes: [Figure], allowances: Allowances) -> Shape {
  require sizes.size > 0

  // Nobody whom the chart doesn't fit is left without a description.
  claim if result is :misses(misses) and misses.is_empty() {
    sizes.any(size => allowances.fits(size, body))
  }

  (smallest, largest) = (sizes[0], sizes[sizes.size - 1])
  if is_larger_all_round(body, largest) and misses_a_girth(largest, body, allowances) {
    return :above_chart
  }

  if is_larger_all_round(smallest, body) and misses_a_girth(smallest, body, allowances) {
    return :below_chart
  }

  closest =
    sizes.min_by(size => (shortfall(size, body, allowances), discomfort(size, body))) else never
  :misses(Measure.all.filter_map(measure => {
    beyond = excess(closest, body, measure, allowances)
    if beyond == 0 { none } else { Miss { measure, is_tight: beyond > 0 } }
  }))
}

fn is_larger_all_round(a: Figure, b: Figure) -> Bool {
  a.bust > b.bust and a.waist > b.waist and a.hip > b.hip
}

fn misses_a_girth(size: Figure, body: Figure, allowances: Allowances) -> Bool {
  [Measure.bust, :waist, :hip].any(girth => excess(size, body, girth, allowances) != 0)
}

// How far the body is outside the allowance: positive if the size is tight, negative if it's loose.
fn excess(size: Figure, body: Figure, measure: Measure, allowances: Allowances) -> Int {
  difference = body.at(measure) - size.at(measure)
  allowance = allowances.at(measure)
  difference - difference.clamp(-allowance.loose, allowance.tight)
}

// How far a size is from fitting, with tightness counting for more.
fn shortfall(size: Figure, body: Figure, allowances: Allowances) -> Int {
  Measure.all.sum(measure => {
    beyond = excess(size, body, measure, allowances)
    if beyond > 0 { beyond * tightness_weight } else { -beyond }
  })
}

fn medians(bodies: [Figure]) -> Figure { Figure.filled_by(measure => median(bodies, measure)) }

fn median(bodies: [Figure], measure: Measure) -> Length {
  bodies.map(body => body.at(measure)).sorted()[bodies.size / 2]
}
