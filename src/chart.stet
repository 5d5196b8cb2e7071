// A size chart. Only this module can change one, so it keeps the rules about order and locks.
import ./fit { Figure, largest, smallest }
import ./region { Region }

pub data Entry { size: Figure, is_locked: Bool }

pub type Chart { pub readonly entries: List<Entry> = [] }
  // Girths never shrink from one size to the next.
  claim every at in 1..@entries.size {
    @entries[at - 1].size.bust <= @entries[at].size.bust
      and @entries[at - 1].size.waist <= @entries[at].size.waist
      and @entries[at - 1].size.hip <= @entries[at].size.hip
  }

// Two locked sizes that can't be in one chart.
pub type LockConflict = repeated(Figure) | crossed(Figure, Figure)

pub fn LockConflict.message(self) -> Text {
  match self {
    :repeated(size) => "the size {size} is locked twice"
    :crossed(a, b) => "the locked sizes {a} and {b} can't be put in order without a girth shrinking"
  }
}

// A chart of just these sizes, all locked. They may be given in any order.
pub fn Chart.of_locks(locks: [Figure]) -> Chart {
  claim if succeeds { result.entries.size == locks.size }
  claim if succeeds { result.entries.all(entry => entry.is_locked) }
  claim if succeeds { result.entries.all(entry => locks.has(entry.size)) }
  claim if succeeds {
    every size in locks { result.has_lock(size) }
  }

  // Locks are refused only if two of them really conflict.
  claim if fails :repeated(size) { locks.count_of(size) > 1 }
  claim if fails :crossed(a, b) {
    locks.has(a) and locks.has(b) and not may_precede(a, b) and not may_precede(b, a)
  }

  var entries = List<Entry>()
  for size in locks.sorted_by(size => (size.bust, size.waist, size.hip, size.back)) {
    if entries.last() is some(last) {
      if last.size == size { fail LockConflict.repeated(size) }
      if last.size.bust > size.bust or last.size.waist > size.waist or last.size.hip > size.hip {
        fail LockConflict.crossed(last.size, size)
      }
    }

    entries.push(Entry { size, is_locked: true })
  }

  Chart { entries }
}

// A chart of sizes that are already in order, in which those among `locks` are locked.
pub fn Chart.of_sizes(sizes: [Figure], locks: [Figure]) -> Chart {
  proved require every at in 1..sizes.size { may_precede(sizes[at - 1], sizes[at]) }
  claim result.sizes() == sizes
  claim every entry in result.entries { entry.is_locked == locks.has(entry.size) }
  claim every lock in locks {
    if sizes.has(lock) { result.has_lock(lock) }
  }

  Chart { entries: sizes.map(size => Entry { size, is_locked: locks.has(size) }) }
}

pub spec fn may_precede(a: Figure, b: Figure) -> Bool {
  a.bust <= b.bust and a.waist <= b.waist and a.hip <= b.hip
}

pub spec fn Chart.has_lock(self, size: Figure) -> Bool {
  @entries.has(Entry { size, is_locked: true })
}

pub spec fn Chart.locks(self) -> [Entry] { @entries.filter(entry => entry.is_locked) }

pub fn Chart.sizes(self) -> List<Figure> { @entries.map(entry => entry.size) }

pub spec fn Chart.sizes_without(self, at: Int) -> [Figure] {
  if 0 <= at < @entries.size { @sizes()[..at] + @sizes()[at + 1..] } else { @sizes() }
}

// The sizes that may go just before entry `at`, or after the last one.
pub fn Chart.gap(self, at: Int) -> Region {
  require 0 <= at <= @entries.size
  claim not result.is_empty()

  below = if at == 0 { smallest } else { @entries[at - 1].size }
  above = if at == @entries.size { largest } else { @entries[at].size }
  Region.between(below, above)
}

pub fn Chart.gaps(self) -> List<Region> { List.filled_by(@entries.size + 1, at => @gap(at)) }

// A gap has just the sizes whose girths are in order there with those of the whole chart.
pub proof fn gap_keeps_order(chart: Chart, at: Int, size: Figure) {
  require 0 <= at <= chart.entries.size
  claim chart.gap(at).holds(size) == every other, entry in chart.entries {
    if other < at { may_precede(entry.size, size) } else { may_precede(size, entry.size) }
  }
}

// Here and in `remove`, callers have to prove the condition. It's still checked, for tests' sake.
pub fn Chart.insert(edit self, at: Int, size: Figure) {
  require 0 <= at <= @entries.size, @gap(at).holds(size)
  proved require 0 <= at <= @entries.size, @gap(at).holds(size)
  claim @entries.size == old @entries.size + 1
  claim @entries[at].size == size and @sizes_without(at) == (old self).sizes()
  claim @locks() == (old self).locks()

  @entries.insert(at, Entry { size, is_locked: false })
}

// The least change to the size at `position` that lets `size` go just before entry `at`.
pub fn pushed_aside(entry: Entry, position: Int, at: Int, size: Figure) -> Figure {
  side = if position < at { Region.between(smallest, size) } else { Region.between(size, largest) }
  side.closest_to(entry.size)
}

// Moves the sizes just enough for gap `at` to hold `size`. No locked size may be in the way.
pub fn Chart.push_aside(edit self, at: Int, size: Figure) {
  require 0 <= at <= @entries.size
  proved require every position, entry in @entries {
    if entry.is_locked { pushed_aside(entry, position, at, size) == entry.size }
  }

  claim @entries.size == old @entries.size and @gap(at).holds(size)
  claim @locks() == (old self).locks()
  claim every position, entry in old @entries {
    @entries[position].size == pushed_aside(entry, position, at, size)
  }

  @entries = List.filled_by(@entries.size, position => {
    Entry { ..@entries[position], size: pushed_aside(@entries[position], position, at, size) }
  })
}

pub fn Chart.remove(edit self, at: Int) {
  require 0 <= at < @entries.size, not @entries[at].is_locked
  proved require 0 <= at < @entries.size, not @entries[at].is_locked
  claim @entries.size == old @entries.size - 1
  claim @sizes() == (old self).sizes_without(at)
  claim @locks() == (old self).locks()

  _ = @entries.remove(at)
}
