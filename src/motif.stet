// The motifs that a game can offer, and where they show in a cloth.
import random { Rng }
import ./color { Color }
import ./warp { Cloth, cloth_width, thread_count }

const offer_size = 5
const prized_colors: [Color] = [:red, :yellow, :blue, :orange, :green, :purple]

// In a picture, `x` is the figure and `-` is the ground. The points follow the cords and slides
// that a shape takes.
pub table Shape | points: u8 | width: u8 | height: u8 | picture: Str {
  reed          | 2          | 3         | 3          | "-x- -x- -x-"
  chevron       | 3          | 3         | 3          | "xx- -xx xx-"
  stairs        | 4          | 3         | 3          | "x-- -x- --x"
  serpent       | 4          | 2         | 4          | "x- -x x- -x"
  cross         | 4          | 3         | 3          | "-x- xxx -x-"
  eye           | 5          | 3         | 3          | "-x- x-x -x-"
  hourglass     | 5          | 3         | 3          | "xxx -x- xxx"
  hook          | 5          | 3         | 3          | "xxx --x x-x"
  arrow         | 6          | 3         | 5          | "x-- -x- --x -x- x--"
  diamond       | 7          | 5         | 5          | "--x-- -xxx- xxxxx -xxx- --x--"
}

pub fn Shape.rows(self) -> List<Str> {
  claim result.size == @height
  claim every row, marks in result {
    marks.size == @width
      and every column in 0..marks.size { (marks[column] == 'x') == is_figure(self, row, column) }
  } by {
    cases self
  }

  @picture.words().list()
}

pub data Motif { shape: Shape, prized: Color }

// A motif that shows in a cloth. It takes up its whole rectangle, ground and all.
pub data Find { motif: Motif, top: u8, left: u8, color: Color }

pub fn Find.points(self) -> Size {
  claim result == @motif.shape.points * if @color == @motif.prized { 2 } else { 1 }

  points = Int(@motif.shape.points)
  if @color == @motif.prized { 2 * points } else { points }
}

// Deals the motifs for one game. No two have the same shape or prize the same color.
pub fn deal(edit rng: Rng) -> List<Motif> {
  shapes = rng.sample(Shape.all, offer_size).sorted_by(shape => Int(shape))
  colors = rng.sample(prized_colors, offer_size)
  List.filled_by(offer_size, i => Motif { shape: shapes[i], prized: colors[i] })
}

// Returns every place where one of the motifs shows. They may overlap.
pub fn find_all(cloth: Cloth, motifs: [Motif]) -> List<Find> {
  claim every find in result { motifs.has(find.motif) and shows(cloth, find) }
  claim has_all_of(result, cloth, motifs)

  var finds = List<Find>()
  for at, motif in motifs {
    invariant has_all_of(finds, cloth, motifs[..at])

    for top in 0..thread_count - Int(motif.shape.height) + 1 {
      for left in 0..cloth_width - Int(motif.shape.width) + 1 {
        invariant has_all_of(finds, cloth, motifs[..at])
          and has_all_before(finds, cloth, motif, top, left)

        color = figure_color(cloth, motif.shape, top, left) else continue
        finds.push(Find { motif, top: u8(top), left: u8(left), color })
      }
    }
  }

  finds
}

// A shape shows if its figure is all one color, and none of its ground is that color.
fn figure_color(cloth: Cloth, shape: Shape, top: Int, left: Int) -> Color? {
  require 0 <= top <= thread_count - Int(shape.height), 0 <= left <= cloth_width - Int(shape.width)
  claim every color: Color {
    (result == color) == is_pictured(cloth, shape, top, left, color)
  }

  first = shape.picture.find('x') else panic("every shape has a figure in its first row")
  color = cloth[top][left + first]
  for row, marks in shape.rows() {
    for column, mark in marks.bytes {
      if (cloth[top + row][left + column] == color) != (mark == 'x') { return none }
    }
  }

  color
}

// A motif shows where it fits in the cloth, if its figure is in one color that its ground lacks.
pub spec fn shows(cloth: Cloth, find: Find) -> Bool {
  is_pictured(cloth, find.motif.shape, find.top, find.left, find.color)
}

spec fn is_pictured(cloth: Cloth, shape: Shape, top: Int, left: Int, color: Color) -> Bool {
  0 <= top
    and top + shape.height <= thread_count
    and 0 <= left
    and left + shape.width <= cloth_width
    and every row in 0..shape.height, column in 0..shape.width {
      cell = cloth[top + row][left + column]
      if is_figure(shape, row, column) { cell == color } else { cell != color }
    }
}

// No place where one of these motifs shows is missing from `finds`.
spec fn has_all_of(finds: [Find], cloth: Cloth, motifs: [Motif]) -> Bool {
  every find: Find {
    if motifs.has(find.motif) and shows(cloth, find) { finds.has(find) }
  }
}

// The same for one motif, and the places that come before this one in reading order.
spec fn has_all_before(finds: [Find], cloth: Cloth, motif: Motif, top: Int, left: Int) -> Bool {
  every find: Find {
    is_earlier = find.top < top or (find.top == top and find.left < left)
    if find.motif == motif and is_earlier and shows(cloth, find) { finds.has(find) }
  }
}

// A space follows each row of a picture.
spec fn is_figure(shape: Shape, row: Int, column: Int) -> Bool {
  shape.picture.bytes.get(row * (shape.width + 1) + column) == 'x'
}
