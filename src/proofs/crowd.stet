part of crowd

spec fn are_marks(strips: [Strip], lineup: [Block], region: Region, start: Int, end: Int) -> Bool {
  strips.size == lineup.size / strip_words and every at in 0..strips.size * strip_words {
    strips[at / strip_words][at % strip_words]
      == if start <= at < end { lineup[at].inside(region) } else { 0 }
  }
}

proof fn marks_select(
  strips: [Strip],
  lineup: [Block],
  bodies: [Figure],
  region: Region,
  start: Int,
  end: Int,
) {
  require blocks.store(lineup, bodies),
    lineup.size == bodies.size.ceil_div(strip_bits) * strip_words
  require are_marks(strips, lineup, region, start, end), not region.is_empty()
  require every at, body in bodies {
    if region.holds(body) { start * lanes <= at < end * lanes }
  }

  claim people.select(strips, bodies, body => region.holds(body))
}

spec fn Crowd.count_before(self, region: Region, among: People, end: Int) -> Int {
  range_list(0, end).count(position => @is_counted(region, among, position))
}

// Passing over the bodies whose busts are out of range loses nobody.
proof fn all_are_in_range(crowd: Crowd, region: Region, among: People, start: Int, end: Int) {
  require not region.is_empty()
  require 0 <= start <= crowd.bust_range(region).0, crowd.bust_range(region).1 <= end
  claim crowd.bust_range(region).0 <= crowd.bust_range(region).1
  claim crowd.count_before(region, among, start) == 0
  claim crowd.count_before(region, among, end) == crowd.head_count(region, among)

  last = crowd.bust_range(region).1
  prove every later in last..max(end, crowd.sorted.size) + 1 {
    crowd.count_before(region, among, later) == crowd.count_before(region, among, last)
  }
}

proof fn block_adds(crowd: Crowd, region: Region, among: People, at: Int) {
  require not region.is_empty(), 0 <= at < crowd.by_bust.size, at / strip_words < among.by_bust.size

  spec word = crowd.by_bust[at].inside(region) & among.by_bust[at / strip_words][at % strip_words]
  claim crowd.count_before(region, among, (at + 1) * lanes)
    == crowd.count_before(region, among, at * lanes) + word.count_ones()

  people.word_counts_block(word, at, position => crowd.is_counted(region, among, position))
}

// A score is the count from checking each body in the file by hand.
pub proof fn score_is_plain(
  crowd: Crowd,
  size: Figure,
  among: People,
  is_wanted: fn(Figure) -> Bool,
) {
  require crowd.selects(among, is_wanted)
  claim every count: Int {
    if crowd.is_score(size, among, count) {
      count == crowd.bodies.count(body => is_wanted(body) and crowd.allowances.fits(size, body))
    }
  }

  head_count_is_plain(crowd, Region.fitted_by(size, crowd.allowances), among, is_wanted)
}

// A group's count is that of the bodies that a plain filter keeps.
pub proof fn count_is_plain(crowd: Crowd, group: People, is_wanted: fn(Figure) -> Bool) {
  require crowd.selects(group, is_wanted)
  claim group.count() == crowd.bodies.count(is_wanted)

  prove every end in 0..group.in_file.size * strip_bits + 1 {
    range_list(0, end).count(position => people.has(group.in_file, position))
      == crowd.bodies[..min(end, crowd.bodies.size)].count(is_wanted)
  }
}

// A group's bodies are those that a plain filter keeps.
pub proof fn members_are_plain(crowd: Crowd, group: People, is_wanted: fn(Figure) -> Bool) {
  require crowd.selects(group, is_wanted)
  claim crowd.members(group) == crowd.bodies.filter(is_wanted)

  prove every end in 0..group.in_file.size * strip_bits + 1 {
    people.picked(group.in_file, crowd.bodies, end)
      == crowd.bodies[..min(end, crowd.bodies.size)].filter(is_wanted)
  }
}

// A head count is the plain count of the file's bodies.
pub proof fn head_count_is_plain(
  crowd: Crowd,
  region: Region,
  among: People,
  is_wanted: fn(Figure) -> Bool,
) {
  require crowd.selects(among, is_wanted)
  claim crowd.head_count(region, among)
    == crowd.bodies.count(body => is_wanted(body) and region.holds(body))

  prove every end in 0..crowd.sorted.size + 1 {
    crowd.count_before(region, among, end)
      == crowd.sorted[..end].count(body => is_wanted(body) and region.holds(body))
  }
}

// Within the range of busts, the bits that the three entries share are the bodies that the size
// fits.
proof fn index_counts(crowd: Crowd, size: Figure, among: People, start: Size, end: Size) {
  spec span = Span.over(start, end)
  spec waists = crowd.waists.at(size.waist)
  spec hips = crowd.hips.at(size.hip)
  spec backs = crowd.backs.at(size.back)

  require start < end <= crowd.sorted.size, span.end <= among.by_bust.size
  require every at, body in crowd.sorted {
    (start <= at < end) == crowd.allowances.bust.admits(size.bust, body.bust)
  }

  require waists.covers(span), hips.covers(span), backs.covers(span)

  spec first = span.start * strip_bits
  spec bits = (span.end - span.start) * strip_bits
  spec region = Region.fitted_by(size, crowd.allowances)
  spec a = waists.within(span)
  spec b = hips.within(span)
  spec c = backs.within(span)
  spec d = among.by_bust[span.start..span.end]
  claim common_before(a, b, c, d, start - first, end - first, bits)
    == crowd.head_count(region, among)

  prove waists.is_exact(size.waist, crowd.sorted, :waist, crowd.allowances.waist)
  prove hips.is_exact(size.hip, crowd.sorted, :hip, crowd.allowances.hip)
  prove backs.is_exact(size.back, crowd.sorted, :back, crowd.allowances.back)
  prove every bit in 0..bits {
    is_common(a, b, c, d, start - first, end - first, bit)
      == crowd.is_counted(region, among, first + bit)
  } by {
    people.slice_has(waists.strips, span.start - waists.start, span.end - waists.start, bit)
    people.slice_has(hips.strips, span.start - hips.start, span.end - hips.start, bit)
    people.slice_has(backs.strips, span.start - backs.start, span.end - backs.start, bit)
    people.slice_has(among.by_bust, span.start, span.end, bit)
  }

  prove crowd.count_before(region, among, first) == 0
  prove every done in 0..bits + 1 {
    common_before(a, b, c, d, start - first, end - first, done)
      == crowd.count_before(region, among, first + done)
  }

  prove every later in end..max(first + bits, crowd.sorted.size) + 1 {
    crowd.count_before(region, among, later) == crowd.count_before(region, among, end)
  }
}

pub proof fn head_count_grows(crowd: Crowd, inner: Region, outer: Region, among: People) {
  require every body in crowd.bodies {
    if inner.holds(body) { outer.holds(body) }
  }

  claim crowd.head_count(inner, among) <= crowd.head_count(outer, among)

  permutation_all(crowd.sorted, crowd.bodies, body => not inner.holds(body) or outer.holds(body))
}

pub proof fn gained_are_plain(crowd: Crowd, group: People, extra: Figure, sizes: [Figure]) {
  require crowd.is_gained_by(group, extra, sizes)

  spec allowances = crowd.allowances
  claim group.count() == coverage.gain(sizes, extra, crowd.customers())
  claim every body in crowd.members(group) { allowances.fits(extra, body) }
  claim every body in crowd.bodies {
    if not coverage.is_fitted(sizes, body, allowances) and allowances.fits(extra, body) {
      crowd.members(group).has(body)
    }
  }

  count_is_plain(
    crowd,
    group,
    body => not coverage.is_fitted(sizes, body, allowances) and allowances.fits(extra, body),
  )
  members_are_plain(
    crowd,
    group,
    body => not coverage.is_fitted(sizes, body, allowances) and allowances.fits(extra, body),
  )
}
