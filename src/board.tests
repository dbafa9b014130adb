fn board_for(count: Int) -> Board { Board(List.filled_by(count, i => "p{i}"), []) }

fn Board.mark_all_ready(edit self) {
  for position in 0..@players.size { @mark_ready(position) }
}

test "the players choose the baths in turn, and then slide" {
  (count, expected) = each(
    (2, "p0 p1 p0 p1 "),
    (3, "p0 p1 p2 p0 p1 p2 "),
    (4, "p0 p1 p2 p3 "),
    (5, "p0 p1 p2 p3 p4 "),
  )

  var board = board_for(count), dyers = ""
  while board.phase is :tying {
    board.mark_all_ready()
    dyers.add("{board.players[board.dyer].name} ")
    board.choose_bath(board.dyer, board.open_vats()[0])
  }

  expect dyers == expected
  expect board.phase is :sliding
  board.check_may_slide(0)
  expect board.check_may_tie(0) fails :not_tying
  board.mark_all_ready()
  expect board.phase is :woven
}

test "acting out of turn is refused" {
  var board = board_for(2)
  expect board.check_may_slide(0) fails :not_sliding
  board.mark_ready(0)
  expect board.mark_ready(0) fails :already_ready
  expect board.check_may_tie(0) fails :already_ready
  expect board.choose_bath(0, :red) fails :not_dyeing

  board.mark_ready(1)
  expect board.choose_bath(1, :red) fails :not_the_dyer
  board.choose_bath(0, :red)
  board.mark_all_ready()
  expect board.choose_bath(1, :red) fails :vat_is_resting
}

test "the game doesn't wait for a player who has left" {
  var board = board_for(3)
  board.mark_ready(0)
  board.mark_ready(1)
  board.remove(2)
  expect board.phase is :dyeing and board.is_waiting_for(0)

  board.remove(0)
  expect board.players[board.dyer].name == "p1"
  expect board.bath_count == 6
}
