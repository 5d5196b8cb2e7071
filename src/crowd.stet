// The whole survey, laid out once so that vector code can score sizes against any part of it.
import ./blocks { Block, lanes }
import ./fit { Allowances, Figure }
import ./people { People, Strip, strip_bits, strip_words }
import ./region { Region }

pub type Crowd {
  pub readonly bodies: [Figure],
  pub readonly allowances: Allowances,
  pub readonly everybody: People,
  pub readonly in_file: List<Block>,
  // In order of bust, so the bodies that a size might fit are in one stretch of blocks.
  by_bust: List<Block>,
  // For each length, up to one past the largest bust, how many bodies have a smaller bust.
  smaller_busts: List<Size>,
}

pub fn Crowd.of(bodies: [Figure], allowances: Allowances) -> Crowd {
  var smaller_busts = List<Size>.filled(Int(bodies.max_by(body => body.bust)?.bust else 0) + 2, 0)
  for body in bodies { smaller_busts[body.bust] += 1 }
  for bust in 1..smaller_busts.size { smaller_busts[bust] += smaller_busts[bust - 1] }

  var sorted = copy bodies
  for body in bodies {
    smaller_busts[body.bust] -= 1
    sorted[smaller_busts[body.bust]] = body
  }

  block_count = bodies.size.ceil_div(strip_bits) * strip_words
  in_file = blocks.of(bodies, block_count)
  by_bust = blocks.of(sorted, block_count)
  all = marked(in_file, Region { low: fit.smallest, high: fit.largest }, 0, block_count)
  everybody = People { in_file: all, by_bust: all }
  Crowd { bodies, allowances, everybody, in_file, by_bust, smaller_busts }
}

// Where the bodies with the region's busts start and end, in order of bust.
inline fn Crowd.bust_range(self, region: Region) -> (Size, Size) {
  last = @smaller_busts.size - 1
  (@smaller_busts[min(region.low.bust, last)], @smaller_busts[min(Int(region.high.bust) + 1, last)])
}

pub fn Crowd.fitted_by(self, size: Figure) -> People {
  region = Region.fitted_by(size, @allowances)
  (start, end) = @bust_range(region)
  People {
    in_file: marked(@in_file, region, 0, @in_file.size),
    by_bust: marked(@by_bust, region, start / lanes, end.ceil_div(lanes)),
  }
}

// A bit for each body, which is set for those in blocks `start..end` that are in the region.
simd fn marked(lineup: [Block], region: Region, start: Size, end: Size) -> List<Strip> {
  var strips = List<Strip>.filled(lineup.size / strip_words, [0; strip_words])
  for at in start..end {
    strips[at / strip_words][at % strip_words] = lineup[at].inside(region)
  }

  strips
}

pub simd fn Crowd.count_inside(self, region: Region, among: People) -> Int {
  (start, end) = @bust_range(region)
  var count = 0
  for at in start / lanes..end.ceil_div(lanes) {
    wanted = among.by_bust[at / strip_words][at % strip_words]
    count += (@by_bust[at].inside(region) & wanted).count_ones()
  }

  count
}

// How many of these people the size fits.
pub fn Crowd.score(self, size: Figure, among: People) -> Int {
  @count_inside(Region.fitted_by(size, @allowances), among)
}

pub fn Crowd.bodies_of(self, group: People) -> List<Figure> {
  var found = List<Figure>()
  found.reserve(group.count())
  group.each(position => found.push(@bodies[position]))
  found
}
