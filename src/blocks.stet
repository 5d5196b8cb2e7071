// Bodies laid out for vector code, with one in each lane.
import ./fit { Figure, Measure }
import ./region { Region }

pub const lanes = 64

pub type Lane = Int where 0 <= it < lanes
pub type Row = [u16; lanes]

// Spare lanes hold 0, which is outside every Region.
pub data Block { bust: Row, waist: Row, hip: Row, back: Row }

pub spec fn Block.stores(self, lane: Lane, stored: Figure?) -> Bool {
  lengths = (@bust[lane], @waist[lane], @hip[lane], @back[lane])
  body = stored else return lengths == (0, 0, 0, 0)
  lengths == (body.bust, body.waist, body.hip, body.back)
}

pub spec fn Block.row(self, measure: Measure) -> Row {
  match measure {
    :bust => @bust
    :waist => @waist
    :hip => @hip
    :back => @back
  }
}

pub spec fn store(lineup: [Block], bodies: [Figure]) -> Bool {
  bodies.size <= lineup.size * lanes and every at, block in lineup {
    every lane in 0..lanes { block.stores(lane, bodies.get(at * lanes + lane)) }
  }
}

// The bodies in order, followed by enough spare lanes to make `count` blocks.
pub fn of(bodies: [Figure], count: Size) -> List<Block> {
  require bodies.size <= count * lanes
  claim result.size == count and store(result, bodies)

  empty: Row = [0; lanes]
  var blocks = List.filled(count, Block { bust: empty, waist: empty, hip: empty, back: empty })
  for at in 0..bodies.size.ceil_div(lanes) {
    invariant every i, other in blocks {
      every k in 0..lanes {
        other.stores(k, if i < at { bodies.get(i * lanes + k) } else { none })
      }
    }

    edit block = blocks[at]
    for lane, body in bodies.chunk_up_to(at, lanes) {
      invariant every k in 0..lanes {
        block.stores(k, if k < lane { bodies.get(at * lanes + k) } else { none })
      }

      block.bust[lane] = body.bust
      block.waist[lane] = body.waist
      block.hip[lane] = body.hip
      block.back[lane] = body.back
    }
  }

  blocks
}

// A length below `low` wraps around when `low` is subtracted, so one comparison tests both ends.
pub inline fn is_between(length: u16, low: u16, high: u16) -> Bool { length -% low <= high -% low }

inline fn is_inside(region: Region, bust: u16, waist: u16, hip: u16, back: u16) -> Bool {
  is_between(bust, region.low.bust, region.high.bust)
    & is_between(waist, region.low.waist, region.high.waist)
    & is_between(hip, region.low.hip, region.high.hip)
    & is_between(back, region.low.back, region.high.back)
}

// A lane's bit is set just if its body is in the region, so a spare lane's never is. For the region
// that a size fits, that's exactly the fit.
pub proof fn inside_is_exact(lineup: [Block], bodies: [Figure], region: Region, at: Int) {
  require store(lineup, bodies), 0 <= at < lineup.size, not region.is_empty()
  claim every lane in 0..lanes {
    has_bit(lineup[at].inside(region), lane)
      == (bodies.get(at * lanes + lane) is some(body) and region.holds(body))
  }
}

// A bit for each lane whose body is in the region.
pub inline fn Block.inside(self, region: Region) -> u64 {
  claim every k in 0..lanes {
    has_bit(result, k) == is_inside(region, @bust[k], @waist[k], @hip[k], @back[k])
  }

  var found: u64 = 0
  for lane in 0..lanes {
    is_found = is_inside(region, @bust[lane], @waist[lane], @hip[lane], @back[lane])
    found |= if is_found { u64(1) << lane } else { 0 }
  }

  found
}
