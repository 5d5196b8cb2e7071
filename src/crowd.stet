// The whole survey, laid out once so that vector code can score sizes against any part of it.
import ./blocks { Block, lanes }
import ./bust_order { BustOrder }
import ./coverage
import ./fit { Allowances, Customers, Figure, Measure }
import ./fit_index { Demand, FitIndex, Span }
import ./people { People, Strip, strip_bits, strip_words }
import ./region { Region }

part proofs/crowd

// With fewer bodies than this, an index or other cores would cost more than they save.
const min_large_crowd = 1_000

pub type Crowd {
  pub readonly bodies: [Figure],
  pub readonly allowances: Allowances,
  pub readonly extent: Region,  // the smallest that holds every body
  pub readonly everybody: People,
  pub readonly in_file: List<Block>,
  // In order of bust, so the bodies that a size might fit are in one stretch of blocks.
  by_bust: List<Block>,
  // For each length, up to one past the largest bust, how many bodies have a smaller bust.
  smaller_busts: List<Size>,
  waists: FitIndex,
  hips: FitIndex,
  backs: FitIndex,
  sorted: ProofOnly<List<Figure>>,
}
  claim is_permutation(@sorted, @bodies) and bust_order.splits(@smaller_busts, @sorted)
  claim @in_file.size == @by_bust.size == @bodies.size.ceil_div(strip_bits) * strip_words
  claim blocks.store(@in_file, @bodies) and blocks.store(@by_bust, @sorted)
  claim people.select(@everybody.in_file, @bodies, _ => true)
  claim people.select(@everybody.by_bust, @sorted, _ => true)
  claim every body in @bodies { @extent.holds(body) }
  claim @waists.is_exact(@sorted, :waist, @allowances.waist)
  claim @hips.is_exact(@sorted, :hip, @allowances.hip)
  claim @backs.is_exact(@sorted, :back, @allowances.back)

// In both orders, the group has just the bodies that pass the test.
pub spec fn Crowd.selects(self, group: People, is_wanted: fn(Figure) -> Bool) -> Bool {
  people.select(group.in_file, @bodies, is_wanted)
    and people.select(group.by_bust, @sorted, is_wanted)
}

// The group is everybody whom none of the sizes fits.
pub spec fn Crowd.is_left_by(self, group: People, sizes: [Figure]) -> Bool {
  @selects(group, body => not coverage.is_fitted(sizes, body, @allowances))
}

// The group is everybody whom `extra` fits, and none of the sizes does.
pub spec fn Crowd.is_gained_by(self, group: People, extra: Figure, sizes: [Figure]) -> Bool {
  @selects(group, body => {
    not coverage.is_fitted(sizes, body, @allowances) and @allowances.fits(extra, body)
  })
}

spec fn Crowd.is_counted(self, region: Region, among: People, position: Int) -> Bool {
  people.has(among.by_bust, position) and @sorted.get(position) is some(body) and region.holds(body)
}

// How many of these people are in the region, counted one at a time.
pub spec fn Crowd.head_count(self, region: Region, among: People) -> Int {
  range_list(0, @sorted.size).count(position => @is_counted(region, among, position))
}

pub spec fn Crowd.is_score(self, size: Figure, among: People, count: Int) -> Bool {
  opaque
  count == @head_count(Region.fitted_by(size, @allowances), among)
}

pub inline fn Crowd.customers(self) -> Customers {
  Customers { bodies: @bodies, allowances: @allowances }
}

pub fn Crowd.of(customers: Customers) -> Crowd {
  claim result.customers() == customers

  Customers { bodies, allowances } = customers
  BustOrder { sorted, smaller_busts } = bust_order.of(bodies)
  block_count = bodies.size.ceil_div(strip_bits) * strip_words
  in_file = blocks.of(bodies, block_count)
  by_bust = blocks.of(sorted, block_count)
  all = marked(in_file, Region { low: fit.smallest, high: fit.largest }, 0, block_count)
  proof marks_select(
    all,
    in_file,
    bodies,
    Region { low: fit.smallest, high: fit.largest },
    0,
    block_count,
  )
  everybody = People { in_file: all, by_bust: all }
  waists = index(:waist, sorted, by_bust, smaller_busts, allowances)
  hips = index(:hip, sorted, by_bust, smaller_busts, allowances)
  backs = index(:back, sorted, by_bust, smaller_busts, allowances)
  extent = Region.around(bodies)
  Crowd {
    bodies,
    allowances,
    extent,
    everybody,
    in_file,
    by_bust,
    smaller_busts,
    waists,
    hips,
    backs,
    sorted: proof_only(sorted),
  }
}

pub fn Crowd.is_small(self) -> Bool { @bodies.size < min_large_crowd }

// Candidates resemble bodies, so a length is indexed just for the busts that it's found with.
fn index(
  measure: Measure,
  sorted: [Figure],
  by_bust: [Block],
  smaller_busts: [Size],
  allowances: Allowances,
) -> FitIndex {
  proved require blocks.store(by_bust, sorted)
  claim result.is_exact(sorted, measure, allowances.at(measure))

  if sorted.size < min_large_crowd { return FitIndex.empty() }

  var seen = List<Sightings>()
  for body in sorted {
    length = body.at(measure)
    if length >= seen.size { seen.grow_to(length + 1, Sightings {}) }
    edit found = seen[length]
    found = Sightings {
      count: found.count + 1,
      least_bust: min(found.least_bust, body.bust),
      most_bust: body.bust,
    }
  }

  demands = seen.map(found => {
    low = max(Int(found.least_bust) - allowances.bust.loose, 1)
    (start, end) = positions(smaller_busts, low, Int(found.most_bust) + allowances.bust.tight)
    Demand { bodies: found.count, span: strips_of(start, end) }
  })

  FitIndex.of(by_bust, proof_only(sorted), measure, allowances.at(measure), demands)
}

// The bodies that have one length.
type Sightings { count: Size = 0, least_bust: u16 = fit.longest, most_bust: u16 = 0 }

inline fn strips_of(start: Size, end: Size) -> Span {
  Span { start: start / strip_bits, end: (end + strip_bits - 1) / strip_bits }
}

// Where the bodies with busts from `low` to `high` start and end, in order of bust.
inline fn positions(smaller_busts: [Size], low: Int, high: Int) -> (Size, Size) {
  last = smaller_busts.size - 1
  (smaller_busts[min(low, last)], smaller_busts[min(high + 1, last)])
}

inline fn Crowd.bust_range(self, region: Region) -> (Size, Size) {
  claim result.0 <= @sorted.size and result.1 <= @sorted.size
  claim every at, body in @sorted {
    (at < result.0) == (body.bust < region.low.bust)
      and (at < result.1) == (body.bust <= region.high.bust)
  }

  positions(@smaller_busts, region.low.bust, region.high.bust)
}

pub fn Crowd.fitted_by(self, size: Figure) -> People {
  claim @selects(result, body => @allowances.fits(size, body))

  region = Region.fitted_by(size, @allowances)
  (start, end) = @bust_range(region)
  in_file = marked(@in_file, region, 0, @in_file.size)
  by_bust = marked(@by_bust, region, start / lanes, end.ceil_div(lanes))
  proof marks_select(in_file, @in_file, @bodies, region, 0, @in_file.size)
  proof marks_select(by_bust, @by_bust, @sorted, region, start / lanes, end.ceil_div(lanes))
  People { in_file, by_bust }
}

// A bit for each body, which is set for those in blocks `start..end` that are in the region.
simd fn marked(lineup: [Block], region: Region, start: Size, end: Size) -> List<Strip> {
  claim are_marks(result, lineup, region, start, end)

  var strips = List<Strip>.filled(lineup.size / strip_words, [0; strip_words])
  for at in start..end {
    strips[at / strip_words][at % strip_words] = lineup[at].inside(region)
  }

  strips
}

pub simd fn Crowd.count_inside(self, region: Region, among: People) -> Int {
  claim if not region.is_empty() { result == @head_count(region, among) }

  (start, end) = @bust_range(region)
  var count = 0
  proof if not region.is_empty() {
    all_are_in_range(self, region, among, start / lanes * lanes, end.ceil_div(lanes) * lanes)
  }

  for at in start / lanes..end.ceil_div(lanes) {
    invariant if not region.is_empty() { count == @count_before(region, among, at * lanes) }

    wanted = among.by_bust[at / strip_words][at % strip_words]
    proof if not region.is_empty() { block_adds(self, region, among, at) }
    count += (@by_bust[at].inside(region) & wanted).count_ones()
  }

  count
}

// How many of these people the size fits. A size that isn't in the index is compared with them.
pub simd fn Crowd.score(self, size: Figure, among: People) -> Int {
  claim @is_score(size, among, result)

  bust = Int(size.bust)
  (start, end) =
    positions(@smaller_busts, max(bust - @allowances.bust.loose, 1), bust + @allowances.bust.tight)

  // The range settles the bust, so the index only has the other three measures.
  prove every at, body in @sorted {
    (start <= at < end) == @allowances.bust.admits(size.bust, body.bust)
  }

  if start >= end { return 0 }

  span = strips_of(start, end)
  waists = @waists.at(size.waist)
  hips = @hips.at(size.hip)
  backs = @backs.at(size.back)
  if not (waists.covers(span) and hips.covers(span) and backs.covers(span)) {
    return @count_inside(Region.fitted_by(size, @allowances), among)
  }

  wanted = among.by_bust[span.start..span.end]
  proof index_counts(self, size, among, start, end)
  count_common(
    waists.within(span),
    hips.within(span),
    backs.within(span),
    wanted,
    start % strip_bits,
    (end - 1) % strip_bits + 1,
  )
}

// For each count, a strip with that many of its first bits set.
const first_bits: List<Strip> = List.filled_by(strip_bits + 1, count => strip_with_first(count))

fn strip_with_first(count: Int) -> Strip {
  var strip: Strip = [0; strip_words]
  for bit in 0..count { strip[bit / lanes] |= u64(1) << (bit % lanes) }
  strip
}

// Counts the bits that are set in all four, from bit `start` of the first strip up to bit `end` of
// the last.
inline fn count_common(
  a: [Strip],
  b: [Strip],
  c: [Strip],
  d: [Strip],
  start: Int,
  end: Int,
) -> Int {
  require a.size > 0, b.size == a.size, c.size == a.size, d.size == a.size
  proved require end >= 0
  spec last = (a.size - 1) * strip_bits + end
  claim result == common_before(a, b, c, d, start, last, a.size * strip_bits)

  var counts: Strip = [0; strip_words], common: Strip = [0; strip_words]
  skipped = first_bits[start]
  proof first_bits_are_exact(start)
  for k in 0..strip_words {
    common[k] = a[0][k] & b[0][k] & c[0][k] & d[0][k] & ~skipped[k]
  }

  for at in 1..a.size {
    invariant counts.sum() == common_before(a, b, c, d, start, last, (at - 1) * strip_bits)
    invariant is_common_strip(common, a, b, c, d, start, a.size * strip_bits, at - 1)

    proof common_adds(common, a, b, c, d, start, last, at - 1)
    people.add_counts(edit counts, common)
    for k in 0..strip_words { common[k] = a[at][k] & b[at][k] & c[at][k] & d[at][k] }
  }

  kept = first_bits[end]
  proof first_bits_are_exact(end)
  for k in 0..strip_words { common[k] &= kept[k] }
  proof common_adds(common, a, b, c, d, start, last, a.size - 1)
  people.add_counts(edit counts, common)
  people.total(counts)
}

pub spec fn Crowd.members(self, group: People) -> [Figure] {
  people.picked(group.in_file, @bodies, group.in_file.size * strip_bits)
}

pub fn Crowd.bodies_of(self, group: People) -> List<Figure> {
  claim result == @members(group)

  group.pick_from(@bodies)
}

// The smallest region that holds all of a group, which mustn't be empty.
pub fn Crowd.hull(self, group: People) -> Region {
  claim every body in @members(group) { result.holds(body) }

  Region.around(@bodies_of(group))
}
