// What happens when a step runs out of time, and to a `ready` that comes just afterward.
part of room

// The clock marked this player ready.
data Mark { name: Text, time: MonotonicTime }

pub fn Room.is_overdue(self, now: MonotonicTime) -> Bool {
  @game is not none and @deadline is some(deadline) and now >= deadline
}

// Ends a step that's out of time, and returns the players who lose their seats.
pub fn Room.hurry(edit self, now: MonotonicTime, edit rng: Rng) -> List<Seat> {
  // Nobody is hurried early, and the clock never ties, unties or slides for anyone.
  claim if not (old @deadline is some(deadline) and now >= deadline) { self == old self }
  claim before Game.play(_, _, move) { move is :ready | :dye(_) }
  claim gives_full_time(old self, self, now)

  // It takes a seat only from someone who was warned, and is now late again.
  claim before Room.leave(_, name, _) { (old @warned).has(name) and is_awaited(old self, name) }
  claim before Room.dismiss(_, name, _) { (old @warned).has(name) and is_awaited(old self, name) }
  claim never uses Room.remove_seat except [Room.leave]

  // It warns, and moves for, only those who were late.
  claim every name in @warned {
    (old @warned).has(name) or (is_awaited(old self, name) and Room.warn(name: name) returned _)
  }

  claim before Room.time_out(_, name, _, _) { is_awaited(old self, name) }

  if not @is_overdue(now) { return [] }
  board = (@game else panic("only a game is overdue")).board
  var unseated = List<Seat>(), excused = List<Text>()
  for position, player in board.players {
    invariant every name in @warned { (old @warned).has(name) }
    invariant every name in excused { is_awaited(old self, name) }

    if not board.is_waiting_for(position) { continue }
    if @warned.has(player.name) {
      unseated.push(@dismiss(player.name, now))
    } else {
      @time_out(player.name, late_move(board, edit rng), now)
      excused.push(player.name)
    }
  }

  // Only now is it known whether the game goes on.
  if @game is not none {
    for name in excused { @warn(name) }
  }

  unseated
}

// Whoever is late keeps their warp as it stands, and a late dyer's bath is drawn by lot.
fn late_move(board: Board, edit rng: Rng) -> Move {
  if board.phase is not :dyeing { return :ready }
  :dye(rng.choice(board.open_vats()) else panic("only one vat rests"))
}

fn Room.time_out(edit self, name: Str, move: Move, now: MonotonicTime) {
  claim keeps_time(old self, self, now)
  claim every other in @warned { (old @warned).has(other) }
  claim @marks == old @marks + if move is :ready { [Mark { name, time: now }] } else { [] }

  if move is :ready { @marks.push(Mark { name, time: now }) }
  @tell_everyone(lateness_news(name))
  @play(name, move, now) catch _ { panic("the game was waiting for this move") }
}

fn Room.warn(edit self, name: Str) {
  claim @warned == old @warned + [name]
  claim Room.tell(name: name, message: warning) returned _

  @warned.push(name)
  @tell(name, warning)
}

// Takes the seat of a player who is late again, and returns it.
fn Room.dismiss(edit self, name: Str, now: MonotonicTime) -> Seat {
  claim keeps_time(old self, self, now)
  claim @warned == old @warned

  @announce_dismissal(name)
  @leave(name, now) else panic("a late player has a seat")
}

fn Room.announce_dismissal(edit self, name: Str) {
  @seat(name).outbox.close(late_notice)
  @tell_everyone(lateness_news(name))
}

// A player's own `ready` uses up the clock's mark on them, even if it's refused.
fn Room.say_ready(edit self, name: Str, now: MonotonicTime) {
  is_too_late = @has_missed_step(name, now)
  @marks.retain(mark => mark.name != name)
  if is_too_late { fail TableRefusal.missed_step }
  @play(name, :ready, now)
}

// Whether a `ready` from this player would end a later step than the one it was likely meant for.
// While they're still ready, the game refuses it anyway.
fn Room.has_missed_step(self, name: Str, now: MonotonicTime) -> Bool {
  game = @game else return false
  @marks.any(mark => mark.name == name and now - mark.time <= timing.late_ready_window)
    and not game.board.players[game.board.position_of(name)].is_ready
}
