// One player's threads, and the cords that bind them.
import arrays
import ./color { Color, Dye, mix }

pub const thread_count = 6
pub const thread_length = 16
pub const cord_count = 5

pub type Thread = Int where 0 <= it < thread_count
pub type Cell = Int where 0 <= it < thread_length
pub type Cord = Int where 0 <= it < cord_count

// One cord binds the same stretch of a bundle of neighboring threads. Both ranges are inclusive.
pub data Tie { top: Thread, bottom: Thread, left: Cell, right: Cell }
  where top <= bottom and left <= right

pub type Warp {
  pub readonly threads: [[Color; thread_length]; thread_count],
  pub readonly cords: [Tie?; cord_count],  // A spare cord is none.
}

pub table WarpRefusal | advice: Str {
  no_spare_cord       | "All your cords are in use. Free one with: untie CORD"
  cord_not_tied       | "That cord isn't tied."
}

pub fn Warp.new() -> Warp {
  Warp { threads: [[Color.white; thread_length]; thread_count], cords: [none; cord_count] }
}

// Uses the first spare cord. Ties may overlap.
pub fn Warp.tie(edit self, tie: Tie) {
  claim fails == every cord in old @cords { cord is not none }
  claim if fails { self == old self }
  claim @threads == old @threads
  claim if succeeds {
    every thread: Thread, cell: Cell {
      is_under_cord(self, thread, cell)
        == (is_under_cord(old self, thread, cell) or is_inside(tie, thread, cell))
    }
  }

  spare = @cords.find_where(cord => cord is none) else fail WarpRefusal.no_spare_cord
  @cords[spare] = tie
}

pub fn Warp.untie(edit self, cord: Cord) {
  claim fails == (old @cords[cord] is none)
  claim @threads == old @threads
  claim @cords[cord] is none
  claim every other: Cord {
    if other != cord { @cords[other] == old @cords[other] }
  }

  if @cords[cord] is none { fail WarpRefusal.cord_not_tied }
  @cords[cord] = none
}

pub fn Warp.is_bound(self, thread: Thread, cell: Cell) -> Bool {
  claim result == is_under_cord(self, thread, cell)

  @cords.any(cord => cord is some(tie) and tie.covers(thread, cell))
}

fn Tie.covers(self, thread: Thread, cell: Cell) -> Bool {
  @top <= thread <= @bottom and @left <= cell <= @right
}

pub fn Warp.dip(edit self, dye: Dye) {
  claim is_dipped(old self, self, dye)
  claim @cords == old @cords

  @threads = arrays.filled_by(thread => arrays.filled_by(cell => {
    color = @threads[thread][cell]
    if @is_bound(thread, cell) { color } else { mix(color, dye) }
  }))
}

spec fn is_inside(tie: Tie, thread: Int, cell: Int) -> Bool {
  thread >= tie.top and thread <= tie.bottom and cell >= tie.left and cell <= tie.right
}

spec fn is_under_cord(warp: Warp, thread: Int, cell: Int) -> Bool {
  any cord in warp.cords { cord is some(tie) and is_inside(tie, thread, cell) }
}

// A bound stretch keeps its color, and every exposed stretch changes by the mixing table.
pub spec fn is_dipped(before: Warp, after: Warp, dye: Dye) -> Bool {
  every thread: Thread, cell: Cell {
    color = before.threads[thread][cell]
    after.threads[thread][cell]
      == if is_under_cord(before, thread, cell) { color } else { mix(color, dye) }
  }
}
