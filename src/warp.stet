// One player's threads: the cords that bind them, how far each has slid, and the cloth they make.
import ./color { Color, Dye, mix }

pub const thread_count = 6
pub const thread_length = 16
pub const cord_count = 5
pub const slide_count = 3

// A thread is longer than the cloth is wide, by this much at each end, so that it can slide.
pub const slack = 2
pub const cloth_width = thread_length - 2 * slack

pub type Thread = Int where 0 <= it < thread_count
pub type Cell = Int where 0 <= it < thread_length
pub type Cord = Int where 0 <= it < cord_count
pub type Column = Int where 0 <= it < cloth_width
pub type Offset = Int where -slack <= it <= slack  // This is positive to the right.
pub type Colors = [Color; thread_length]
pub type Cloth = [[Color; cloth_width]; thread_count]

// One cord binds the same stretch of a bundle of neighboring threads. Both ranges are inclusive.
pub data Tie { top: Thread, bottom: Thread, left: Cell, right: Cell }
  where top <= bottom and left <= right

pub type Warp {
  pub readonly threads: [Colors; thread_count],
  pub readonly cords: [Tie?; cord_count],  // A spare cord is none.
  pub readonly offsets: [Offset; thread_count] = [0; thread_count],
  pub readonly slides_left: Size = slide_count,
}

pub table WarpRefusal | advice: Str {
  no_spare_cord       | "All your cords are in use. Free one with: untie CORD"
  cord_not_tied       | "That cord isn't tied."
  no_slides_left      | "You have no slides left."
  not_enough_slack    | "That thread hasn't enough slack to slide so far."
}

pub fn Warp.new() -> Warp {
  Warp { threads: [[Color.white; thread_length]; thread_count], cords: [none; cord_count] }
}

// Uses the first spare cord. Ties may overlap.
pub fn Warp.tie(edit self, tie: Tie) {
  claim fails == every cord in old @cords { cord is not none }
  claim if fails { self == old self }
  claim if succeeds { is_tied(old self, self, tie) }

  spare = @cords.find_where(cord => cord is none) else fail WarpRefusal.no_spare_cord
  @cords[spare] = tie
}

pub fn Warp.untie(edit self, cord: Cord) {
  claim fails == (old @cords[cord] is none)
  claim is_untied(old self, self, cord)

  if @cords[cord] is none { fail WarpRefusal.cord_not_tied }
  @cords[cord] = none
}

pub fn Warp.is_bound(self, thread: Thread, cell: Cell) -> Bool {
  claim result == is_under_cord(self, thread, cell)

  @cords.any(cord => cord is some(tie) and tie.covers(thread, cell))
}

fn Tie.covers(self, thread: Thread, cell: Cell) -> Bool {
  @top <= thread <= @bottom and @left <= cell <= @right
}

pub fn Warp.dip(edit self, dye: Dye) {
  claim is_dipped(old self, self, dye)
  claim self == Warp { ..old self, threads: @threads }

  for thread in 0..thread_count { @threads[thread] = @dipped_thread(thread, dye) }
}

fn Warp.dipped_thread(self, thread: Thread, dye: Dye) -> Colors {
  claim is_thread_dipped(self, result, thread, dye)

  var colors = @threads[thread]
  for cell, color in @threads[thread] {
    if not @is_bound(thread, cell) { colors[cell] = mix(color, dye) }
  }

  colors
}

pub fn Warp.cut_cords(edit self) {
  claim @threads == old @threads

  @cords = [none; cord_count]
}

// Moves one thread `distance` cells to the right, or to the left if that's negative.
pub fn Warp.slide(edit self, thread: Thread, distance: Int) {
  claim fails == (old @slides_left == 0 or (old @offsets[thread] + distance).abs() > slack)
  claim if fails { self == old self }
  claim if succeeds { is_slid(old self, self, thread, distance) }

  if @slides_left == 0 { fail WarpRefusal.no_slides_left }
  offset = @offsets[thread]
  if not (-slack - offset <= distance <= slack - offset) { fail WarpRefusal.not_enough_slack }
  @offsets[thread] = offset + distance
  @slides_left -= 1
}

pub fn Warp.weave(self) -> Cloth {
  // Each row of the cloth is an unbroken run of its thread, in the order that it was dyed.
  claim every thread: Thread, column: Column {
    result[thread][column] == @threads[thread][slack - @offsets[thread] + column]
  }

  var cloth = [[Color.white; cloth_width]; thread_count]
  for thread in 0..thread_count {
    cloth[thread] = woven_part(@threads[thread], @offsets[thread])
  }

  cloth
}

fn woven_part(colors: Colors, offset: Offset) -> [Color; cloth_width] {
  var row = [Color.white; cloth_width]
  for column in 0..cloth_width { row[column] = colors[slack - offset + column] }
  row
}

spec fn is_inside(tie: Tie, thread: Int, cell: Int) -> Bool {
  thread >= tie.top and thread <= tie.bottom and cell >= tie.left and cell <= tie.right
}

spec fn is_under_cord(warp: Warp, thread: Int, cell: Int) -> Bool {
  any cord in warp.cords { cord is some(tie) and is_inside(tie, thread, cell) }
}

// The first spare cord now holds the tie, and nothing else has changed.
pub spec fn is_tied(before: Warp, after: Warp, tie: Tie) -> Bool {
  before.cords.find_where(cord => cord is none) is some(spare)
    and after.cords[spare] == tie
    and differs_only_in_cord(before, after, spare)
}

pub spec fn is_untied(before: Warp, after: Warp, cord: Cord) -> Bool {
  after.cords[cord] is none and differs_only_in_cord(before, after, cord)
}

spec fn differs_only_in_cord(before: Warp, after: Warp, cord: Cord) -> Bool {
  after == Warp { ..before, cords: after.cords } and every other: Cord {
    if other != cord { after.cords[other] == before.cords[other] }
  }
}

// One thread has moved by `distance`, at the cost of one slide, and nothing else has changed.
pub spec fn is_slid(before: Warp, after: Warp, thread: Thread, distance: Int) -> Bool {
  after == Warp { ..before, offsets: after.offsets, slides_left: after.slides_left }
    and after.slides_left == before.slides_left - 1
    and every each: Thread {
      after.offsets[each] == before.offsets[each] + if each == thread { distance } else { 0 }
    }
}

// White threads that lie level, with every cord spare and every slide still to use.
pub spec fn is_fresh(warp: Warp) -> Bool {
  warp.slides_left == slide_count
    and (every cord in warp.cords { cord is none })
    and (every thread: Thread { warp.offsets[thread] == 0 })
    and every thread: Thread, cell: Cell { warp.threads[thread][cell] is :white }
}

// A bound stretch keeps its color, and every exposed stretch changes by the mixing table.
pub spec fn is_dipped(before: Warp, after: Warp, dye: Dye) -> Bool {
  every thread: Thread { is_thread_dipped(before, after.threads[thread], thread, dye) }
}

spec fn is_thread_dipped(before: Warp, after: Colors, thread: Thread, dye: Dye) -> Bool {
  every cell: Cell {
    color = before.threads[thread][cell]
    after[cell] == if is_under_cord(before, thread, cell) { color } else { mix(color, dye) }
  }
}
