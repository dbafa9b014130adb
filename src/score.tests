import ./helpers { cloth_of }
import ./motif { Shape }

fn shapes_scored(rows: [Str], shapes: [Shape]) -> List<Shape> {
  motifs = shapes.map(shape => Motif { shape, prized: :purple })
  score(cloth_of(rows), motifs).map(find => find.motif.shape)
}

test "a motif that shows twice counts once, where it's worth more" {
  finds = score(cloth_of([".R..P.", ".R..P.", ".R..P."]), [Motif { shape: :reed, prized: :purple }])
  expect finds.map(find => find.left) == [3]
  expect total(finds) == 4
}

test "motifs may touch, but may not share even their ground" {
  expect shapes_scored([".R..B.", ".R.BBB", ".R..B."], [:reed, :cross]) == [:reed, :cross]
  expect shapes_scored([".R.B.", ".RBBB", ".R.B."], [:reed, :cross]) == [:cross]
}

test "two small motifs beat a larger one that overlaps both" {
  rows = ["YYBBBG.", ".YYBGGG", "YYBBBG."]
  expect shapes_scored(rows, [:hourglass, :chevron]) == [:hourglass]
  expect shapes_scored(rows, [:hourglass, :chevron, :cross]) == [:chevron, :cross]
}

expect total(score(cloth_of([]), [])) == 0

// A search for the cloth with the most ways to combine motifs found this one, which has 4,641.
test "a cloth that's crowded with motifs is scored" {
  rows = [
    "YYY.Y.Y.YB.Y", "RBYY.Y.Y.B.R", "YRY.Y.Y.YB.Y", ".YRY.Y.Y.B.Y", "Y.YRY.Y.YB.R", "RY.YRY.Y.B.B",
  ]
  shapes: [Shape] = [:reed, :stairs, :serpent, :eye, :hook]
  expect shapes_scored(rows, shapes) == shapes
}
