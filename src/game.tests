import ./board { TurnRefusal }
import ./color { Color }
import ./helpers { cloth_of }

const chevron = Motif { shape: :chevron, prized: :red }

fn Game.bathe(edit self, dye: Dye) {
  for position in 0..@warps.size { @play(position, :ready) }
  @play(@board.dyer, :dye(dye))
}

test "a red block and one slide make a prized chevron" {
  var game = Game(["ann", "bob"], [chevron])
  block = Tie { top: 0, bottom: 2, left: 2, right: 3 }
  game.play(1, :tie(block))
  game.bathe(:red)
  game.play(0, :tie(block))
  for dye in [Dye.blue, :red, :blue] { game.bathe(dye) }

  expect game.warp_of(0).cords.all(cord => cord is none)
  for position in 0..2 {
    game.play(position, :slide(1, 1))
    expect game.pieces() is none
    game.play(position, :ready)
  }

  pieces = game.pieces() else panic("the game is over")
  plain = "PPPPPPPPPPPP"
  expect pieces[0].cloth
    == cloth_of(["RRPPPPPPPPPP", "PRRPPPPPPPPP", "RRPPPPPPPPPP", plain, plain, plain])
  expect pieces.map(piece => total(piece.finds)) == [6, 3]
  expect winners(pieces) == ["ann"]
}

test "a thread slides only after the last bath, and before its owner is ready" {
  var game = Game(["ann", "bob"], [])
  for dye in [Dye.red, :blue, :red, :blue] {
    expect game.play(0, :slide(1, 1)) fails TurnRefusal.not_sliding
    for position in 0..2 { game.play(position, :ready) }
    expect game.play(0, :slide(1, 1)) fails TurnRefusal.not_sliding
    game.play(game.board.dyer, :dye(dye))
  }

  game.play(0, :slide(1, 1))
  game.play(0, :ready)
  expect game.play(0, :slide(1, 1)) fails TurnRefusal.already_ready
  expect game.warp_of(0).offsets == [0, 1, 0, 0, 0, 0]
  expect game.play(1, :slide(1, 1)) succeeds
}

test "equal scores share the win" {
  var game = Game(["ann", "bob"], [chevron])
  for dye in [Dye.red, :blue, :red, :blue] { game.bathe(dye) }
  for position in 0..2 { game.play(position, :ready) }
  expect winners(game.pieces() else []) == ["ann", "bob"]
}

test "the highest scores win, wherever they sit" {
  (points, expected) =
    each(([6, 3, 0], "p0"), ([0, 3, 6], "p2"), ([3, 6, 3], "p1"), ([6, 3, 6], "p0 p2"))

  pieces = List.filled_by(3, position => {
    color: Color = if points[position] == 6 { :red } else { :blue }
    finds: List<Find> = if points[position] == 0 {
      []
    } else {
      [Find { motif: chevron, top: 0, left: 0, color }]
    }

    Piece { weaver: "p{position}", warp: Warp(), cloth: cloth_of([]), finds }
  })

  expect winners(pieces).join(" ") == expected
}

test "a player keeps their own warp when another leaves" {
  var game = Game(["ann", "bob", "cy"], [])
  tie = Tie { top: 1, bottom: 1, left: 4, right: 4 }
  game.play(2, :tie(tie))
  game.remove(0)
  expect game.warp_of(game.board.position_of("cy")).cords[0] == tie
  expect game.warp_of(game.board.position_of("bob")) == Warp()
}
