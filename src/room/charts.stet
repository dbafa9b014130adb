// Whose threads `look NAME` may show.
part of room

fn Room.piece_to_show(self, weaver: Str, reader: Str) -> Piece {
  // During a game, a player is shown their own threads and nobody else's.
  claim if @game is some(game) {
    succeeds == (weaver == reader and has_seat(@seats, weaver))
      and if succeeds { result.warp == game.warp_of(game.board.position_of(reader)) }
  }

  // Between games, anyone is shown the piece that's kept with the seat.
  spec kept = @seats.first_where(each => each.name == weaver)?.last_piece
  claim if @game is none {
    if kept is some(piece) { succeeds and result == piece.value } else { fails }
  }

  seat = @seats.first_where(each => each.name == weaver) else fail TableRefusal.not_at_table
  game = @game else {
    last_piece = seat.last_piece else fail TableRefusal.no_chart
    return last_piece.value
  }

  if weaver != reader { fail TableRefusal.still_secret }
  game.piece_of(game.board.position_of(weaver))
}
