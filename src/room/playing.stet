// Takes a game from its start, move by move, to the results.
part of room

// What a game is waiting for. The players are prompted whenever this changes.
data Step { phase: Phase, chooser: Text? }

fn step_of(game: Game) -> Step {
  board = game.board
  Step {
    phase: board.phase,
    chooser: if board.phase is :dyeing { board.players[board.dyer].name } else { none },
  }
}

fn Room.start(edit self, name: Str, now: MonotonicTime, edit rng: Rng) -> List<Seat> {
  if @game is not none { fail TableRefusal.already_started }
  if @seats.size < min_players { fail TableRefusal.too_few_players }
  if not @has_enough_players() { fail TableRefusal.too_few_present }

  leavers = @remove_away_seats()
  @game = Game(@seats.map(seat => seat.name), motif.deal(edit rng))
  @deadline = now + @turn_time
  @warned = []
  @marks = []
  @announce((room, reader) => room.start_news(name, reader.name, reader.key))
  leavers
}

fn Room.has_enough_players(self) -> Bool { @seats.count(seat => not seat.is_away()) >= min_players }

fn Room.play(edit self, name: Str, move: Move, now: MonotonicTime) {
  edit game = @game else fail TableRefusal.not_started
  position = game.board.position_of(name)
  before = step_of(game)
  game.play(position, move)

  match move {
    // These are secret, so the others don't even hear that a move was made.
    :tie(_) | :untie(_) | :slide(_, _) => {
      return @tell(name, screen.threads(game.board, game.warp_of(position)))
    }
    :ready => @tell_everyone(ready_news(name))
    :dye(dye) => @tell_everyone(bath_news(name, dye))
  }

  @warned.retain(other => other != name)
  @announce_progress(before, now)
}

// Tells the players where the game has got to, after a move or a departure that they all saw.
fn Room.announce_progress(edit self, before: Step, now: MonotonicTime) {
  claim if old @game is some(game) and game.board.phase is not :woven {
    self == Room { ..old self, seats: @seats, deadline: @deadline }
      and @deadline == (if step_of(game) == before { old @deadline } else { now + @turn_time })
      and @seats.size == old @seats.size
      and every at, seat in @seats {
        is_told(old @seats[at], seat, progress_news(game, before, seat.name))
      }
  }

  game = @game else panic("only a game makes progress")
  if game.pieces() is some(pieces) { return @finish(game.board, pieces, now) }
  if step_of(game) != before { @deadline = now + @turn_time }
  @tell_each(@seats.map(seat => progress_news(game, before, seat.name)))
}

fn Room.finish(edit self, board: Board, pieces: [Piece], now: MonotonicTime) {
  claim self == Room { ..old self, seats: @seats, game: none }
  claim every seat in @seats { seat.silent_since == now }

  // Each seat keeps its own piece, out of those that the results are written from.
  claim every seat in @seats {
    seat.last_piece is some(piece) and piece.value == pieces[board.position_of(seat.name)]
  }

  @game = none
  results = Frozen.of(screen.results(pieces))
  for edit seat in @seats {
    seat.silent_since = now
    seat.last_results = results
    seat.last_piece = Frozen.of(pieces[board.position_of(seat.name)])
  }

  // Someone else chooses the first bath next time.
  if @seats.find_where(seat => seat.name == board.first_dyer) is some(position) {
    @seats.push(@seats.remove(position))
  }

  @tell_everyone("{results}\n{@invitation()}")
}
