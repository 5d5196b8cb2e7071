// The vector code, which counts the bodies that a size fits, 32 at a time.
import parallel
import ./fit { Allowance, Allowances, Figure, Length, longest }

const lanes = 32

// A lane counts in 16 bits, and gains at most one from each block.
const max_blocks_per_run = 65_535

// Below this many pairs of a block and a size, waking other cores costs more than it saves.
const min_parallel_work = 20_000

type Row = [u16; lanes]

// Each lane is a body. Spare lanes hold 0, which is outside every Window.
type Block { bust: Row, waist: Row, hip: Row, back: Row }

// The bodies are in order of bust, so those that a size might fit are in one stretch of blocks.
pub type Crowd {
  blocks: List<Block>,
  least_busts: List<u16>,  // for each block
}

// The lengths from `low` to `low + span`. A length below `low` wraps around to more than `span`
// when `low` is subtracted, so one comparison tests both ends.
type Window { low: u16, span: u16 }

type Windows { bust: Window, waist: Window, hip: Window, back: Window }

fn window(size: Length, allowance: Allowance) -> Window {
  // No body is outside 1 to `longest`, so cutting the window there loses nobody.
  low = max(size - allowance.loose, 1)
  high = min(size + allowance.tight, longest)
  Window { low: u16(low), span: u16(high - low) }
}

inline fn Window.has(self, length: u16) -> Bool { length -% @low <= @span }

// One lane's test is exactly the allowance, and a spare lane never passes it.
pub proof fn window_is_allowance(size: Length, allowance: Allowance, body: Length) {
  claim window(size, allowance).has(u16(body)) == allowance.admits(size, body)
  claim not window(size, allowance).has(0)
}

pub fn Crowd.of(bodies: [Figure]) -> Crowd {
  var by_bust = copy bodies
  by_bust.sort_by_int(body => body.bust)

  empty: Row = [0; lanes]
  var blocks = List<Block>()
  for group in by_bust.chunks(lanes) {
    var block = Block { bust: empty, waist: empty, hip: empty, back: empty }
    for lane, body in group {
      block.bust[lane] = body.bust
      block.waist[lane] = body.waist
      block.hip[lane] = body.hip
      block.back[lane] = body.back
    }

    blocks.push(block)
  }

  least_busts = blocks.map(block => block.bust[0])
  Crowd { blocks, least_busts }
}

simd fn count_inside(blocks: [Block], windows: Windows) -> Int {
  require blocks.size <= max_blocks_per_run

  var counts: Row = [0; lanes]
  for block in blocks {
    for lane in 0..lanes {
      is_inside = windows.bust.has(block.bust[lane])
        & windows.waist.has(block.waist[lane])
        & windows.hip.has(block.hip[lane])
        & windows.back.has(block.back[lane])
      counts[lane] = counts[lane] +% (if is_inside { 1 } else { 0 })
    }
  }

  var total: u32 = 0
  for lane in 0..lanes { total += u32(counts[lane]) }
  total
}

fn Crowd.count_fitted(self, size: Figure, allowances: Allowances) -> Int {
  windows = Windows {
    bust: window(size.bust, allowances.bust),
    waist: window(size.waist, allowances.waist),
    hip: window(size.hip, allowances.hip),
    back: window(size.back, allowances.back),
  }

  // The last block that starts below the window may reach into it.
  low = windows.bust.low
  start = max(@least_busts.partition_point(bust => bust < low) - 1, 0)
  end = @least_busts.partition_point(bust => bust <= low + windows.bust.span)

  var total = 0
  for run in @blocks[start..end].chunks(max_blocks_per_run) { total += count_inside(run, windows) }
  total
}

// For each size, how many of the bodies it fits.
pub fn Crowd.score(self, sizes: [Figure], allowances: Allowances) -> List<Int> {
  if sizes.size * @blocks.size < min_parallel_work {
    return sizes.map(size => @count_fitted(size, allowances))
  }

  parallel.map(sizes, size => @count_fitted(size, allowances))
}
