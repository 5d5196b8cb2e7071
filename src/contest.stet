// One step of the search: bodies each propose a size, and the one that fits the most people wins.
import masks
import ./blocks { Block, Row, lanes }
import ./crowd { Crowd }
import ./fit { Allowance, Figure, Measure, roominess }
import ./people { People, strip_words }
import ./region { Region }
import ./sampling

// The proposals are dealt into heats by their lengths, so that each core can take a heat, and equal
// proposals meet in one and are scored once.
const heat_count = 4

pub data Scored { size: Figure, fitted: Int }

// What a body proposes: its own figure, or the least change to a size that takes the body in.
pub type Proposing = own_figure | stretch_of(Figure)

// The bodies of `among` that are in reach of the gap propose sizes in it. Only those in `allowed`
// are scored.
pub data Contest { proposing: Proposing, gap: Region, allowed: Region }

// At one measure, a body proposes the length closest to `anchor` that's from `below` under its own
// to `above` over it, and then moves that to be from `low` to `high`.
type Pull { anchor: u16, below: u16, above: u16, low: u16, high: u16 }

spec fn Pull.allows(self, length: u16) -> Bool { min(@low, @high) <= length <= @high }

inline fn Pull.toward(self, body: u16) -> u16 {
  claim @allows(result)

  // These stop at the ends of 16 bits, so neither wraps.
  least = max(body, @below) -% @below
  most = min(body, ~@above) +% @above
  near = min(max(@anchor, least), most)
  min(max(near, @low), @high)
}

// The bodies in `pool` propose, apart from those whom the size being stretched already fits.
type Plan { pool: Region, fitted: Region?, bust: Pull, waist: Pull, hip: Pull, back: Pull }

spec fn Plan.allows(self, size: Figure) -> Bool {
  @bust.allows(size.bust)
    and @waist.allows(size.waist)
    and @hip.allows(size.hip)
    and @back.allows(size.back)
}

type Proposer { position: Int, turn: u16 }
type Proposal { size: Figure, turn: u16 }
type Finalist { size: Figure, fitted: Int, turn: Int }

// A size that lost one contest would lose the next among the same people, so each heat remembers
// the sizes that it has scored, in a hash table.
pub type Heats { all: List<Heat> }
  claim @all.size == heat_count

type Heat { seen: List<u64>, finalists: List<Finalist> = [] }

pub fn Heats.new(crowd: Crowd) -> Heats {
  slots = min(crowd.bodies.size + 1, sampling.max_candidates)
  Heats { all: List.filled_by(heat_count, _ => Heat { seen: List<u64>.filled(slots, 0) }) }
}

// The best of the sizes that are new to the heats. A tie goes to the roomier size, since looseness
// is the lesser fault, and then to the earlier.
pub fn Contest.winner(self, edit heats: Heats, among: People, crowd: Crowd) -> Scored? {
  claim if result is some(best) {
    crowd.is_score(best.size, among, best.fitted) and @allowed.holds(best.size)
  }

  claim if result is some(best) and not @gap.is_empty() { @gap.holds(best.size) }

  plan = try @plan(crowd)
  var marks = List.filled(crowd.in_file.size, Marks {})
  if crowd.is_small() {
    mark(edit marks, 0, plan, among, crowd.in_file)
    for at in 0..heat_count {
      invariant every done in 0..at { @is_fair(heats.all[done].finalists, among, crowd) }

      heats.all[at].run(proposals(plan, marks, at, crowd.bodies), @allowed, among, crowd)
    }
  } else {
    marks.parallel_chunks(marks.size.ceil_div(heat_count), (start, edit chunk) => {
      mark(edit chunk, start, plan, among, crowd.in_file)
    })

    heats.all.parallel_each((at, edit heat) => {
      invariant every done in 0..at { @is_fair(heats.all[done].finalists, among, crowd) }

      heat.run(proposals(plan, marks, at, crowd.bodies), @allowed, among, crowd)
    })
  }

  finalists = heats.all.flat_map(heat => heat.finalists)
  best = try finalists.max_by(found => (found.fitted, roominess(found.size), -found.turn))
  Scored { size: best.size, fitted: best.fitted }
}

spec fn Contest.is_fair(self, finalists: [Finalist], among: People, crowd: Crowd) -> Bool {
  every found in finalists {
    crowd.is_score(found.size, among, found.fitted)
      and @allowed.holds(found.size)
      and (@gap.is_empty() or @gap.holds(found.size))
  }
}

fn Contest.plan(self, crowd: Crowd) -> Plan? {
  claim if result is some(plan) and not @gap.is_empty() {
    every size: Figure { plan.allows(size) == @gap.holds(size) }
  }

  var pool = @gap.reach(crowd.allowances), fitted: Region? = none
  if @proposing is :stretch_of(size) {
    // A change too large to keep anybody is left out.
    wearers = Region.fitted_by(size, crowd.allowances)
    near = wearers.reach(crowd.allowances.mirrored()).reach(crowd.allowances)
    pool = try pool.overlap(near)
    fitted = wearers
  }

  Plan {
    pool,
    fitted,
    bust: @pull(:bust, crowd.allowances.bust),
    waist: @pull(:waist, crowd.allowances.waist),
    hip: @pull(:hip, crowd.allowances.hip),
    back: @pull(:back, crowd.allowances.back),
  }
}

fn Contest.pull(self, measure: Measure, allowance: Allowance) -> Pull {
  (low, high) = (u16(@gap.low.at(measure)), u16(@gap.high.at(measure)))
  match @proposing {
    :own_figure => Pull { anchor: low, below: 0, above: 0, low, high }
    :stretch_of(size) => {
      (below, above) = (u16(allowance.tight), u16(allowance.loose))
      Pull { anchor: u16(size.at(measure)), below, above, low, high }
    }
  }
}

// For one block, a bit for each lane whose body proposes a size, and the two bits of its heat.
type Marks { pool: u64 = 0, ones: u64 = 0, twos: u64 = 0 }

inline fn Marks.in_heat(self, heat: Int) -> u64 {
  @pool
    & (if heat & 1 == 0 { ~@ones } else { @ones })
    & (if heat & 2 == 0 { ~@twos } else { @twos })
}

// Marks the blocks from `start` on.
simd fn mark(edit marks: [Marks], start: Size, plan: Plan, among: People, lineup: [Block]) {
  fitted = plan.fitted else plan.pool
  excluded = if plan.fitted is none { u64(0) } else { u64.max_value() }
  for offset, block in lineup[start..start + marks.size] {
    var hashes: Row = [0; lanes], ones: u64 = 0, twos: u64 = 0
    for lane in 0..lanes { hashes[lane] = plan.bust.toward(block.bust[lane]) }
    for lane in 0..lanes { hashes[lane] ^= plan.waist.toward(block.waist[lane]) }
    for lane in 0..lanes { hashes[lane] ^= plan.hip.toward(block.hip[lane]) }
    for lane in 0..lanes { hashes[lane] ^= plan.back.toward(block.back[lane]) }
    for lane in 0..lanes {
      ones |= if hashes[lane] & 1 != 0 { u64(1) << lane } else { 0 }
    }

    for lane in 0..lanes {
      twos |= if hashes[lane] & 2 != 0 { u64(1) << lane } else { 0 }
    }

    at = start + offset
    wanted = among.in_file[at / strip_words][at % strip_words]
    pool = block.inside(plan.pool) & ~(block.inside(fitted) & excluded) & wanted
    marks[offset] = Marks { pool, ones, twos }
  }
}

// The sampled proposers that are dealt to one heat.
simd fn proposers(marks: [Marks], heat: Int) -> List<Proposer> {
  pool_size = marks.sum(marked => marked.pool.count_ones())
  dealt_size = marks.sum(marked => marked.in_heat(heat).count_ones())

  // A body that isn't drawn is overwritten by the next, which saves an unpredictable branch.
  turns = sampling.turns(pool_size)
  var drawn =
    List.filled(min(dealt_size, sampling.max_candidates + 1), Proposer { position: 0, turn: 0 })
  var count = 0, earlier = 0
  for at, marked in marks {
    var left = marked.in_heat(heat)
    while left != 0 {
      turn = turns[earlier + (marked.pool & (left - 1) & ~left).count_ones()]
      drawn[count] = Proposer { position: at * lanes + masks.first_set_bit(left), turn }
      count += Int(turn != 0)
      left = masks.clear_first_set_bit(left)
    }

    earlier += marked.pool.count_ones()
  }

  drawn.truncate(count)
  drawn
}

// The bodies are fetched in a loop of their own, so that the cache misses overlap.
simd fn proposals(plan: Plan, marks: [Marks], heat: Int, bodies: [Figure]) -> List<Proposal> {
  claim every proposal in result { plan.allows(proposal.size) }

  var drawn =
    proposers(marks, heat).map(found => Proposal { size: bodies[found.position], turn: found.turn })
  var bust: Row = [0; lanes], waist: Row = [0; lanes], hip: Row = [0; lanes], back: Row = [0; lanes]
  for at in 0..drawn.size.ceil_div(lanes) {
    edit group = drawn.chunk_up_to(at, lanes)
    for lane, proposal in group {
      body = proposal.size
      (bust[lane], waist[lane], hip[lane], back[lane]) =
        (body.bust, body.waist, body.hip, body.back)
    }

    for lane in 0..lanes { bust[lane] = plan.bust.toward(bust[lane]) }
    for lane in 0..lanes { waist[lane] = plan.waist.toward(waist[lane]) }
    for lane in 0..lanes { hip[lane] = plan.hip.toward(hip[lane]) }
    for lane in 0..lanes { back[lane] = plan.back.toward(back[lane]) }
    for lane in 0..group.size {
      group[lane].size = Figure(bust[lane], waist[lane], hip[lane], back[lane])
    }
  }

  drawn
}

// The finalists are the proposals that tie for the most people and the most room.
fn Heat.run(edit self, entered: [Proposal], allowed: Region, among: People, crowd: Crowd) {
  claim every found in @finalists {
    crowd.is_score(found.size, among, found.fitted)
      and allowed.holds(found.size)
      and any proposal in entered { proposal.size == found.size }
  }

  var leaders = List<Figure>(), lead = (0, 0)
  for size in @new_sizes(entered) {
    invariant every leader in leaders {
      crowd.is_score(leader, among, lead.0) and allowed.holds(leader)
    }

    if not allowed.holds(size) { continue }
    fitted = crowd.score(size, among)
    if fitted < lead.0 { continue }

    merit = (fitted, roominess(size))
    if merit > lead {
      lead = merit
      leaders.clear()
    }

    if merit == lead { leaders.push(size) }
  }

  @finalists = entered
    .filter(proposal => roominess(proposal.size) == lead.1 and leaders.has(proposal.size))
    .map(proposal => Finalist { size: proposal.size, fitted: lead.0, turn: proposal.turn })
}

// Each slot of a hash table remembers just its latest size. A repeat that it misses only costs
// time.
fn Heat.new_sizes(edit self, entered: [Proposal]) -> List<Figure> {
  edit seen = @seen[..]
  var sizes = List.filled(entered.size, fit.smallest), count = 0
  for proposal in entered {
    size = proposal.size
    key = u64(size.bust) | (u64(size.waist) << 16) | (u64(size.hip) << 32) | (u64(size.back) << 48)
    slot = Int((key *% 0x9e37_79b9_7f4a_7c15).mul_high(u64(seen.size)))
    sizes[count] = size
    count += Int(seen[slot] != key)
    seen[slot] = key
  }

  sizes.truncate(count)
  sizes
}
