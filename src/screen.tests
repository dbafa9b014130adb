import ./helpers { cloth_of }
import ./motif { Motif }

const reed = Motif { shape: :reed, prized: :red }

test "an overview lists the cords, the score so far and the dyers to come" {
  var board = Board(["ann", "bob"], [reed]), warp = Warp()
  warp.tie(Tie { top: 0, bottom: 2, left: 4, right: 4 })
  warp.tie(Tie { top: 5, bottom: 5, left: 9, right: 15 })
  for position in 0..2 { board.mark_ready(position) }
  expect prompt(board, 0) == "> Your turn to choose the bath: dye red, yellow or blue"
  expect prompt(board, 1) == "Waiting for ann to choose the bath."

  board.choose_bath(0, :blue)
  warp.dip(:blue)
  expect overview(board, 0, warp).lines().last_items(5).join("\n") == """
    Cords: (1) a-c 5  (2) f 10-16  (3) spare  (4) spare  (5) spare
    As it stands you'd score 2: white reed 2.
    Baths: blue (bob) (ann) (bob)
    bob will choose red or yellow for bath 2 of 4.
    > Bind in secret (tie a-c 5-6, untie 1), and then type: ready
    """

  board.mark_ready(0)
  expect prompt(board, 0) == "Waiting for bob."
}

// The results don't show the warp, so any will do.
fn piece_of(weaver: Str, rows: [Str]) -> Piece {
  Piece { weaver, warp: Warp(), cloth: cloth_of(rows), finds: score(cloth_of(rows), [reed]) }
}

test "the results say where each motif is, and who won" {
  pieces = [piece_of("ann", []), piece_of("bob", ["", "", "", ".R", ".R", ".R"])]
  text = results(pieces)
  expect text.contains("ann's cloth scores 0:\n{draw.woven(pieces[0].cloth)}\n")
  expect text.contains("bob's cloth scores 4:\n{draw.woven(pieces[1].cloth)}\n")
  expect text.contains("\n   4 for the red reed at d-f 3-5, in the prized color\n")
  expect text.ends_with("Scores: ann 0, bob 4. bob wins!")
  expect results([piece_of("ann", []), piece_of("bob", [])]).ends_with("ann and bob share the win!")
}
