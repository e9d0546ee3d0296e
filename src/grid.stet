// Numbers the lines and the holds that best play has to tell apart.
//
// Stops of a reel that fit the same prizes are of one kind. A held reel can't be nudged, so only
// its kind matters. A cell is a number with a digit for each reel: 0 if it spins, and otherwise one
// more than its kind. So a hold is a cell, and so is a line, in which no reel is left to spin.
//
// A reel with only one kind has no digit, since holding it gains nothing.
import parallel
import ./paytable { Mask, Paytable, Rank }

pub type Cell = Int
pub type Kind = Int

pub const no_hold: Cell = 0

pub type Axis {
  pub readonly kinds: List<Kind>,  // by stop
  first_stops: List<Int>,          // by kind
  stride: Int,                     // the place value of its digit, or 0 if it has none
}

pub fn Axis.kind_count(self) -> Size { @first_stops.size }

// Returns what showing this kind adds to a cell in which the reel spins.
pub fn Axis.offset(self, kind: Kind) -> Cell { (kind + 1) * @stride }

fn Axis.digit(self, cell: Cell) -> Int {
  if @stride == 0 { 0 } else { cell / @stride % (@kind_count() + 1) }
}

pub fn Axis.is_held_in(self, hold: Cell) -> Bool { @digit(hold) != 0 }

pub type Grid {
  pub readonly axes: List<Axis>,  // by reel
  winners: List<u32>,             // by cell
}

const no_prize = u32.max_value()

pub fn Grid.new(table: Paytable) -> Grid {
  var axes = List<Axis>(), size = 1
  for reel in 0..table.sieve.stop_counts.size {
    axis = Axis(table.masks(reel), size)
    size += axis.kind_count() * axis.stride
    axes.push(axis)
  }

  Grid { winners: parallel.filled_by(size, cell => find_winner(table, axes, cell)), axes }
}

fn Axis.new(masks: [Mask], stride: Int) -> Axis {
  var by_mask = Map<Mask, Kind>(), kinds = List<Kind>(), first_stops = List<Int>()
  for stop, mask in masks {
    kind = by_mask.get_or_insert(mask, first_stops.size)
    if kind == first_stops.size { first_stops.push(stop) }
    kinds.push(kind)
  }

  Axis { kinds, stride: if first_stops.size > 1 { stride } else { 0 }, first_stops }
}

fn find_winner(table: Paytable, axes: [Axis], cell: Cell) -> u32 {
  if axes.any(axis => axis.stride > 0 and axis.digit(cell) == 0) { return no_prize }
  winner = table.sieve.first_fit(reel => {
    axis = axes[reel]
    if axis.stride == 0 { 0 } else { axis.first_stops[axis.digit(cell) - 1] }
  })

  if winner is some(rank) { u32(rank) } else { no_prize }
}

pub fn Grid.size(self) -> Size { @winners.size }

// Returns the prize that pays, if the cell is a winning line.
pub fn Grid.winner(self, cell: Cell) -> Rank? {
  if @winners[cell] == no_prize { none } else { Int(@winners[cell]) }
}

pub fn Grid.line_at(self, stops: [Int]) -> Cell {
  var line = 0
  for reel, axis in @axes { line += axis.offset(axis.kinds[stops[reel]]) }
  line
}

// Lists the lines that a hold can lead to. The first spinning reel's kind changes fastest.
pub fn Grid.lines_from(self, hold: Cell) -> List<Cell> {
  var lines: List<Cell> = [hold]
  for axis in @axes {
    if not axis.is_held_in(hold) { lines = axis.with_each_kind(lines) }
  }

  lines
}

fn Axis.with_each_kind(self, cells: [Cell]) -> List<Cell> {
  var all = List<Cell>()
  all.reserve(cells.size * @kind_count())
  for kind in 0..@kind_count() {
    for cell in cells { all.push(cell + @offset(kind)) }
  }

  all
}

// Lists the holds of up to this many reels: the fewest reels first, and then the leftmost.
pub fn Grid.holds(self, most: Int) -> List<Cell> {
  var holds = List<Cell>()
  for count in 0..=most { @add_holds([no_hold], 0, count, edit holds) }
  holds
}

// Adds each way to hold `count` more reels than these cells do, from the reel `first` on.
fn Grid.add_holds(self, cells: [Cell], first: Int, count: Int, edit holds: List<Cell>) {
  if count == 0 {
    holds.extend(cells)
    return
  }

  for reel in first..@axes.size {
    axis = @axes[reel]
    if axis.stride > 0 {
      @add_holds(axis.with_each_kind(cells), reel + 1, count - 1, edit holds)
    }
  }
}

// Gives each cell the least number of any hold that's a part of it, or all of it.
pub fn Grid.spread_from_holds(self, edit numbers: [u32]) {
  for axis in @axes {
    axis.for_each_kind(edit numbers, (_, edit spinning, edit showing) => {
      for at, edit number in showing { number = min(number, spinning[at]) }
    })
  }
}

// Gives each cell the least number of any line that it can lead to.
pub fn Grid.gather_from_lines(self, edit numbers: [u32]) {
  for axis in @axes {
    axis.for_each_kind(edit numbers, (kind, edit spinning, edit showing) => {
      for at, edit number in spinning {
        number = if kind == 0 { showing[at] } else { min(number, showing[at]) }
      }
    })
  }
}

// Visits each run of cells in which the reel spins, with the run in which it shows each kind.
fn Axis.for_each_kind(self, edit numbers: [u32], visit: fn(Kind, edit [u32], edit [u32])) {
  if @stride == 0 { return }
  for start in 0..numbers.size by @stride * (@kind_count() + 1) {
    for kind in 0..@kind_count() {
      shown = start + @offset(kind)
      visit(kind, edit numbers[..shown][start..start + @stride], edit numbers[shown..][..@stride])
    }
  }
}
