part of crowd

spec fn are_marks(strips: [Strip], lineup: [Block], region: Region, start: Int, end: Int) -> Bool {
  strips.size == lineup.size / strip_words and every at in 0..strips.size * strip_words {
    strips[at / strip_words][at % strip_words]
      == if start <= at < end { lineup[at].inside(region) } else { 0 }
  }
}

proof fn marks_select(
  strips: [Strip],
  lineup: [Block],
  bodies: [Figure],
  region: Region,
  start: Int,
  end: Int,
) {
  require blocks.store(lineup, bodies),
    lineup.size == bodies.size.ceil_div(strip_bits) * strip_words
  require are_marks(strips, lineup, region, start, end), not region.is_empty()
  require every at, body in bodies {
    if region.holds(body) { start * lanes <= at < end * lanes }
  }

  claim people.select(strips, bodies, body => region.holds(body))

  prove every position in 0..strips.size * strip_bits {
    people.has(strips, position) == (position < bodies.size and region.holds(bodies[position]))
  } by {
    blocks.inside_is_exact(lineup, bodies, region, position / lanes)
  }
}

spec fn Crowd.count_before(self, region: Region, among: People, end: Int) -> Int {
  range_list(0, end).count(position => @is_counted(region, among, position))
}

// Passing over the bodies whose busts are out of range loses nobody.
proof fn all_are_in_range(crowd: Crowd, region: Region, among: People, start: Int, end: Int) {
  require not region.is_empty()
  require 0 <= start <= crowd.bust_range(region).0, crowd.bust_range(region).1 <= end
  claim crowd.bust_range(region).0 <= crowd.bust_range(region).1
  claim crowd.count_before(region, among, start) == 0
  claim crowd.count_before(region, among, end) == crowd.head_count(region, among)

  last = crowd.bust_range(region).1
  prove if last < crowd.sorted.size { crowd.sorted[last].bust > region.high.bust }
  prove every later in last..max(end, crowd.sorted.size) + 1 {
    crowd.count_before(region, among, later) == crowd.count_before(region, among, last)
  }
}

proof fn block_adds(crowd: Crowd, region: Region, among: People, at: Int) {
  require not region.is_empty(), 0 <= at < crowd.by_bust.size, at / strip_words < among.by_bust.size

  spec word = crowd.by_bust[at].inside(region) & among.by_bust[at / strip_words][at % strip_words]
  claim crowd.count_before(region, among, (at + 1) * lanes)
    == crowd.count_before(region, among, at * lanes) + word.count_ones()

  blocks.inside_is_exact(crowd.by_bust, crowd.sorted, region, at)
  people.word_counts_block(word, at, position => crowd.is_counted(region, among, position))
}

// A head count is the plain count of the file's bodies.
pub proof fn head_count_is_plain(
  crowd: Crowd,
  region: Region,
  among: People,
  is_wanted: fn(Figure) -> Bool,
) {
  require crowd.selects(among, is_wanted)
  claim crowd.head_count(region, among)
    == crowd.bodies.count(body => is_wanted(body) and region.holds(body))

  prove every end in 0..crowd.sorted.size + 1 {
    crowd.count_before(region, among, end)
      == crowd.sorted[..end].count(body => is_wanted(body) and region.holds(body))
  }

  permutation_filter(crowd.sorted, crowd.bodies, body => is_wanted(body) and region.holds(body))
}
