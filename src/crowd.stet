// The whole survey, laid out once so that vector code can score sizes against any part of it.
import ./blocks { Block, lanes }
import ./bust_order { BustOrder }
import ./common_bits { common_before, count_common, is_common }
import ./coverage
import ./fit { Allowances, Customers, Figure, Measure }
import ./fit_index { FitIndex, Span }
import ./index_plan
import ./people { People, Strip, strip_bits, strip_words }
import ./region { Region }

part proofs/crowd

// With fewer bodies than this, an index or other cores would cost more than they save.
const min_large_crowd = 1_000

pub type Crowd {
  pub readonly bodies: [Figure],
  pub readonly allowances: Allowances,
  pub readonly extent: Region,  // the smallest that holds every body
  pub readonly everybody: People,
  pub readonly in_file: List<Block>,
  // In order of bust, so the bodies that a size might fit are in one stretch of blocks.
  by_bust: List<Block>,
  // For each length, up to one past the largest bust, how many bodies have a smaller bust.
  smaller_busts: List<Size>,
  waists: FitIndex,
  hips: FitIndex,
  backs: FitIndex,
  sorted: ProofOnly<List<Figure>>,
}
  claim is_permutation(@sorted, @bodies) and bust_order.splits(@smaller_busts, @sorted)
  claim @in_file.size == @by_bust.size == @bodies.size.ceil_div(strip_bits) * strip_words
  claim blocks.store(@in_file, @bodies) and blocks.store(@by_bust, @sorted)
  claim people.select(@everybody.in_file, @bodies, _ => true)
  claim people.select(@everybody.by_bust, @sorted, _ => true)
  claim every body in @bodies { @extent.holds(body) }
  claim @waists.is_exact(@sorted, :waist, @allowances.waist)
  claim @hips.is_exact(@sorted, :hip, @allowances.hip)
  claim @backs.is_exact(@sorted, :back, @allowances.back)

// In both orders, the group has just the bodies that pass the test.
pub spec fn Crowd.selects(self, group: People, is_wanted: fn(Figure) -> Bool) -> Bool {
  people.select(group.in_file, @bodies, is_wanted)
    and people.select(group.by_bust, @sorted, is_wanted)
}

// The group is everybody whom none of the sizes fits.
pub spec fn Crowd.is_left_by(self, group: People, sizes: [Figure]) -> Bool {
  @selects(group, body => not coverage.is_fitted(sizes, body, @allowances))
}

// The group is everybody whom `extra` fits, and none of the sizes does.
pub spec fn Crowd.is_gained_by(self, group: People, extra: Figure, sizes: [Figure]) -> Bool {
  @selects(group, body => {
    not coverage.is_fitted(sizes, body, @allowances) and @allowances.fits(extra, body)
  })
}

spec fn Crowd.is_counted(self, region: Region, among: People, position: Int) -> Bool {
  people.has(among.by_bust, position) and @sorted.get(position) is some(body) and region.holds(body)
}

// How many of these people are in the region, counted one at a time.
pub spec fn Crowd.head_count(self, region: Region, among: People) -> Int {
  range_list(0, @sorted.size).count(position => @is_counted(region, among, position))
}

pub spec fn Crowd.is_score(self, size: Figure, among: People, count: Int) -> Bool {
  opaque
  count == @head_count(Region.fitted_by(size, @allowances), among)
}

pub inline fn Crowd.customers(self) -> Customers {
  Customers { bodies: @bodies, allowances: @allowances }
}

pub fn Crowd.of(customers: Customers) -> Crowd {
  claim result.customers() == customers

  Customers { bodies, allowances } = customers
  BustOrder { sorted, smaller_busts } = bust_order.of(bodies)
  block_count = bodies.size.ceil_div(strip_bits) * strip_words
  in_file = blocks.of(bodies, block_count)
  by_bust = blocks.of(sorted, block_count)
  all = marked(in_file, Region { low: fit.smallest, high: fit.largest }, 0, block_count)
  proof marks_select(
    all,
    in_file,
    bodies,
    Region { low: fit.smallest, high: fit.largest },
    0,
    block_count,
  )
  everybody = People { in_file: all, by_bust: all }
  waists = index(:waist, sorted, by_bust, smaller_busts, allowances)
  hips = index(:hip, sorted, by_bust, smaller_busts, allowances)
  backs = index(:back, sorted, by_bust, smaller_busts, allowances)
  extent = Region.around(bodies)
  Crowd {
    bodies,
    allowances,
    extent,
    everybody,
    in_file,
    by_bust,
    smaller_busts,
    waists,
    hips,
    backs,
    sorted: proof_only(sorted),
  }
}

pub fn Crowd.is_small(self) -> Bool { @bodies.size < min_large_crowd }

fn index(
  measure: Measure,
  sorted: [Figure],
  by_bust: [Block],
  smaller_busts: [Size],
  allowances: Allowances,
) -> FitIndex {
  proved require blocks.store(by_bust, sorted)
  claim result.is_exact(sorted, measure, allowances.at(measure))

  if sorted.size < min_large_crowd { return FitIndex.empty() }

  demands = index_plan.demands(measure, sorted, smaller_busts, allowances.bust)
  FitIndex.of(by_bust, proof_only(sorted), measure, allowances.at(measure), demands)
}

inline fn Crowd.bust_range(self, region: Region) -> (Size, Size) {
  claim result.0 <= @sorted.size and result.1 <= @sorted.size
  claim every at, body in @sorted {
    (at < result.0) == (body.bust < region.low.bust)
      and (at < result.1) == (body.bust <= region.high.bust)
  }

  bust_order.positions(@smaller_busts, region.low.bust, region.high.bust)
}

pub fn Crowd.fitted_by(self, size: Figure) -> People {
  claim @selects(result, body => @allowances.fits(size, body))

  region = Region.fitted_by(size, @allowances)
  (start, end) = @bust_range(region)
  in_file = marked(@in_file, region, 0, @in_file.size)
  by_bust = marked(@by_bust, region, start / lanes, end.ceil_div(lanes))
  proof marks_select(in_file, @in_file, @bodies, region, 0, @in_file.size)
  proof marks_select(by_bust, @by_bust, @sorted, region, start / lanes, end.ceil_div(lanes))
  People { in_file, by_bust }
}

// A bit for each body, which is set for those in blocks `start..end` that are in the region.
simd fn marked(lineup: [Block], region: Region, start: Size, end: Size) -> List<Strip> {
  claim are_marks(result, lineup, region, start, end)

  var strips = List<Strip>.filled(lineup.size / strip_words, [0; strip_words])
  for at in start..end {
    strips[at / strip_words][at % strip_words] = lineup[at].inside(region)
  }

  strips
}

pub simd fn Crowd.count_inside(self, region: Region, among: People) -> Int {
  claim if not region.is_empty() { result == @head_count(region, among) }

  (start, end) = @bust_range(region)
  var count = 0
  proof if not region.is_empty() {
    all_are_in_range(self, region, among, start / lanes * lanes, end.ceil_div(lanes) * lanes)
  }

  for at in start / lanes..end.ceil_div(lanes) {
    invariant if not region.is_empty() { count == @count_before(region, among, at * lanes) }

    wanted = among.by_bust[at / strip_words][at % strip_words]
    proof if not region.is_empty() { block_adds(self, region, among, at) }
    count += (@by_bust[at].inside(region) & wanted).count_ones()
  }

  count
}

// How many of these people the size fits. A size that isn't in the index is compared with them.
pub simd fn Crowd.score(self, size: Figure, among: People) -> Int {
  claim @is_score(size, among, result)

  bust = Int(size.bust)
  (start, end) = bust_order.positions(
    @smaller_busts,
    max(bust - @allowances.bust.loose, 1),
    bust + @allowances.bust.tight,
  )

  // The range decides the bust, so the index only has the other three measures.
  prove every at, body in @sorted {
    (start <= at < end) == @allowances.bust.admits(size.bust, body.bust)
  }

  if start >= end { return 0 }

  span = Span.over(start, end)
  waists = @waists.at(size.waist)
  hips = @hips.at(size.hip)
  backs = @backs.at(size.back)
  if not (waists.covers(span) and hips.covers(span) and backs.covers(span)) {
    return @count_inside(Region.fitted_by(size, @allowances), among)
  }

  wanted = among.by_bust[span.start..span.end]
  proof index_counts(self, size, among, start, end)
  count_common(
    waists.within(span),
    hips.within(span),
    backs.within(span),
    wanted,
    start % strip_bits,
    (end - 1) % strip_bits + 1,
  )
}

pub spec fn Crowd.members(self, group: People) -> [Figure] {
  people.picked(group.in_file, @bodies, group.in_file.size * strip_bits)
}

pub fn Crowd.bodies_of(self, group: People) -> List<Figure> {
  claim result == @members(group)

  group.pick_from(@bodies)
}

// The smallest region that holds all of a group, which mustn't be empty.
pub fn Crowd.hull(self, group: People) -> Region {
  claim every body in @members(group) { result.holds(body) }

  Region.around(@bodies_of(group))
}
