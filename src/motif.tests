import ./helpers { cloth_of }

const cross = Motif { shape: :cross, prized: :red }

test "a picture has the size that its shape gives" {
  shape = each(Shape.all)
  rows = shape.rows()
  expect rows.size == shape.height and rows.all(row => row.size == shape.width)
}

test "every shape is found in each corner of the cloth" {
  shape = each(Shape.all)
  top = each(0, 6 - Int(shape.height))
  left = each(0, 12 - Int(shape.width))
  var cloth = cloth_of([])
  for row, marks in shape.rows() {
    for column, mark in marks.bytes {
      if mark == 'x' { cloth[top + row][left + column] = :green }
    }
  }

  motif = Motif { shape, prized: :red }
  expect find_all(cloth, [motif]).has(Find { motif, top: u8(top), left: u8(left), color: :green })
}

test "a figure needs one color, and a ground of any others" {
  expect find_all(cloth_of(["BRG", "RRR", ".R#"]), [cross]).size == 1
  expect find_all(cloth_of([".R.", "RBR", ".R."]), [cross]).is_empty()
  expect find_all(cloth_of([".R.", "RRR", ".RR"]), [cross]).is_empty()
}

test "a plain cloth shows nothing" {
  expect find_all(cloth_of([]), [Motif { shape: each(Shape.all), prized: :red }]).is_empty()
}

test "a motif is worth double in its prized color" {
  finds = find_all(cloth_of([".R...B.", "RRR.BBB", ".R...B."]), [cross])
  expect finds.map(find => find.points()) == [8, 4]
}

test "an offer has five shapes and five colors" (seed: Int) {
  var rng = random.new(seed)
  motifs = deal(edit rng)
  expect Set.of(motifs.map(motif => motif.shape)).size == 5
  expect Set.of(motifs.map(motif => motif.prized)).size == 5
}

// Written from the words of the rule, to check `find_all` against.
fn model_shows(cloth: Cloth, shape: Shape, top: Int, left: Int, color: Color) -> Bool {
  var figure = List<Color>(), ground = List<Color>()
  for row, marks in shape.picture.split(' ').list() {
    for column, mark in marks.bytes {
      cell = cloth.get(top + row)?.get(left + column) else return false
      if mark == 'x' { figure.push(cell) } else { ground.push(cell) }
    }
  }

  figure.all(cell => cell == color) and not ground.has(color)
}

test "the finds are just those that a plain search gives" (seed: Int) {
  // With few colors, most cloths show a motif or two by chance.
  var rng = random.new(seed), cloth = cloth_of([])
  colors: [Color] = [:white, :white, :white, :red, :red, :red, :blue]
  for edit row in cloth {
    for edit cell in row { cell = colors[rng.below(colors.size)] }
  }

  motifs = Shape.all.map(shape => Motif { shape, prized: :red })
  var expected = List<Find>()
  for motif in motifs {
    for place in 0..6 * 12 {
      (top, left) = (place / 12, place % 12)
      for color in [Color.white, :red, :blue] {
        if model_shows(cloth, motif.shape, top, left, color) {
          expected.push(Find { motif, top: u8(top), left: u8(left), color })
        }
      }
    }
  }

  expect find_all(cloth, motifs) == expected
}
