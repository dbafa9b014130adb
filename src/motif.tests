import ./helpers { cloth_of }

const cross = Motif { shape: :cross, prized: :red }

test "a picture has the size that its shape gives" {
  shape = each(Shape.all)
  rows = shape.rows()
  expect rows.size == shape.height and rows.all(row => row.size == shape.width)
}

test "every shape is found in each corner of the cloth" {
  shape = each(Shape.all)
  top = each(0, 6 - Int(shape.height))
  left = each(0, 12 - Int(shape.width))
  var cloth = cloth_of([])
  for row, marks in shape.rows() {
    for column, mark in marks.bytes {
      if mark == 'x' { cloth[top + row][left + column] = :green }
    }
  }

  motif = Motif { shape, prized: :red }
  expect find_all(cloth, [motif]).has(Find { motif, top: u8(top), left: u8(left), color: :green })
}

test "a figure needs one color, and a ground of any others" {
  expect find_all(cloth_of(["BRG", "RRR", ".R#"]), [cross]).size == 1
  expect find_all(cloth_of([".R.", "RBR", ".R."]), [cross]).is_empty()
  expect find_all(cloth_of([".R.", "RRR", ".RR"]), [cross]).is_empty()
}

test "a plain cloth shows nothing" {
  expect find_all(cloth_of([]), [Motif { shape: each(Shape.all), prized: :red }]).is_empty()
}

test "a motif is worth double in its prized color" {
  finds = find_all(cloth_of([".R...B.", "RRR.BBB", ".R...B."]), [cross])
  expect finds.map(find => find.points()) == [8, 4]
}

test "an offer has five shapes and five colors" (seed: Int) {
  var rng = random.new(seed)
  motifs = deal(edit rng)
  expect Set.of(motifs.map(motif => motif.shape)).size == 5
  expect Set.of(motifs.map(motif => motif.prized)).size == 5
}
