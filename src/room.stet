// One table: who sits there, the game that they're playing, and what each of them is told.
part room/away, room/output, room/seating, room/secrecy, room/specs, room/wording

import random { Rng }
import rate_limit { Window }
import ./board { Board, Phase, TurnRefusal, max_players, min_players }
import ./color { Dye }
import ./game { Game, Move, Piece }
import ./motif
import ./outbox { Outbox, is_added }
import ./screen
import ./seat_key { SeatKey }
import ./timing
import ./warp { WarpRefusal }

pub type Action = start | look | look_at(name: Text) | play(Move)

// A name can pass to someone else, but an id belongs to one connection and is never used again.
pub type ConnectionId = distinct Int

// A seat answers to one connection, or to none while its player is away. `drop` counts the drops at
// this table, since two can come at the same time.
pub type Link = connected(ConnectionId) | away(kept_until: MonotonicTime, drop: Int)

pub type Seat {
  pub readonly link: Link,
  pub readonly key: SeatKey,
  name: Text,
  silent_since: MonotonicTime,         // only matters between games
  last_results: Frozen<Text>? = none,  // of the last game that wove this seat's cloth
  last_piece: Frozen<Piece>? = none,   // this seat's part in those results
  pub readonly outbox: Outbox = Outbox(),
}

fn Seat.is_away(self) -> Bool { @link is :away(_, _) }

// While there's a game, its players are exactly those in the seats.
pub type Room {
  name: Text,
  turn_time: Duration,  // how long a game waits at each step
  seats: List<Seat> = [],
  game: Game? = none,
  deadline: MonotonicTime? = none,  // when the game's current step runs out of time
  warned: List<Text> = [],  // who was late for the last step of this game that waited for them
  marks: List<Mark> = [],  // from this game, each until its player next types `ready`
  drop_count: Int = 0,
  arrivals: Window = Window.new(),  // of those who lately sat down or came back
}

// The clock marked this player ready.
data Mark { name: Text, time: MonotonicTime }

// What a game is waiting for. The players are prompted whenever this changes.
data Step { phase: Phase, chooser: Text? }

pub fn Room.new(name: Str, turn_time: Duration) -> Room { Room { name, turn_time } }

pub fn Room.is_empty(self) -> Bool { @seats.is_empty() }

pub fn Room.is_playing(self) -> Bool { @game is not none }

pub fn Room.is_seated(self, name: Str, id: ConnectionId) -> Bool {
  claim if result {
    any seat in @seats { seat.name == name and seat.link == :connected(id) }
  }

  @seats.first_where(seat => seat.name == name)?.link == Link.connected(id)
}

pub fn Room.holder_of(self, key: SeatKey) -> Text? {
  claim (result is not none) == any seat in @seats { seat.key == key }
  claim if result is some(name) {
    any seat in @seats { seat.name == name and seat.key == key }
  }

  @seats.first_where(seat => seat.key == key)?.name
}

// Does what a player asks, or tells them why not. Returns the seats of the away players who left
// because a game started.
pub fn Room.act(
  edit self,
  name: Str,
  action: Action,
  now: MonotonicTime,
  edit rng: Rng,
) -> ignorable List<Seat> {
  claim keeps_time(old self, self, now)
  claim if action is :look | :look_at(_) { tells_only(old self, self, name) and rng == old rng }

  // A move is played as it was asked for, and nothing else changes a game or deals it afresh.
  claim before Game.play(game, position, move) {
    action == :play(move) and is_position_of(game, position, name)
  }

  claim if old @game is not none and action is not :play(_) { @game == old @game }

  // Every move is put to the game, except the first `ready` within five seconds of the clock's.
  claim if action is :play(:ready) { not is_marked(self, name) }
  claim if action is :play(:ready) and is_just_marked(old self, name, now) {
    @game == old @game and @warned == old @warned
  } else {
    Game.play.calls.size == if action is :play(_) and old @game is not none { 1 } else { 0 }
  }

  // Only an accepted `start` takes anyone's seat.
  claim if old @game is none and @game is not none {
    starts_afresh(old self, self, result)
  } else {
    result.is_empty() and if action is :start { names_of(@seats) == names_of(old @seats) }
  }

  // During a game, only a player's own accepted `ready` or `dye` takes back their warning.
  claim if old @game is not none {
    is_forgiven = action is :play(:ready | :dye(_)) and Game.play returned _
    keeps_warnings(old self, self, name, is_forgiven)
  }

  @try_to_act(name, action, now, edit rng) catch refusal {
    advice = match refusal {
      TableRefusal(room) => room.advice
      TurnRefusal(turn) => turn.advice
      WarpRefusal(warp) => warp.advice
    }

    @tell(name, "! {advice}")
    []
  }
}

fn Room.try_to_act(
  edit self,
  name: Str,
  action: Action,
  now: MonotonicTime,
  edit rng: Rng,
) -> List<Seat> {
  match action {
    :start => return @start(name, now, edit rng)
    :look => @tell(name, @overview(name))
    :look_at(weaver) => @tell(name, screen.scored_chart(@piece_to_show(weaver, name)))
    :play(:ready) => @say_ready(name, now)
    :play(move) => @play(name, move, now)
  }

  []
}

// A player's own `ready` uses up the clock's mark on them, even if it's refused.
fn Room.say_ready(edit self, name: Str, now: MonotonicTime) {
  is_too_late = @has_missed_step(name, now)
  @marks.retain(mark => mark.name != name)
  if is_too_late { fail TableRefusal.missed_step }
  @play(name, :ready, now)
}

// Whether a `ready` from this player would end a later step than the one it was likely meant for.
// While they're still ready, the game refuses it anyway.
fn Room.has_missed_step(self, name: Str, now: MonotonicTime) -> Bool {
  game = @game else return false
  @marks.any(mark => mark.name == name and now - mark.time <= timing.late_ready_window)
    and not game.board.players[game.board.position_of(name)].is_ready
}

fn Room.start(edit self, name: Str, now: MonotonicTime, edit rng: Rng) -> List<Seat> {
  if @game is not none { fail TableRefusal.already_started }
  if @seats.size < min_players { fail TableRefusal.too_few_players }
  if not @has_enough_players() { fail TableRefusal.too_few_present }

  leavers = @remove_away_seats()
  @game = Game(@seats.map(seat => seat.name), motif.deal(edit rng))
  @deadline = now + @turn_time
  @warned = []
  @marks = []
  @announce((room, reader) => room.start_news(name, reader.name, reader.key))
  leavers
}

fn Room.has_enough_players(self) -> Bool { @seats.count(seat => not seat.is_away()) >= min_players }

fn Room.play(edit self, name: Str, move: Move, now: MonotonicTime) {
  edit game = @game else fail TableRefusal.not_started
  position = game.board.position_of(name)
  before = step_of(game)
  game.play(position, move)

  match move {
    // These are secret, so the others don't even hear that a move was made.
    :tie(_) | :untie(_) | :slide(_, _) => {
      return @tell(name, screen.threads(game.board, game.warp_of(position)))
    }
    :ready => @tell_everyone(ready_news(name))
    :dye(dye) => @tell_everyone(bath_news(name, dye))
  }

  @warned.retain(other => other != name)
  @announce_progress(before, now)
}

pub fn Room.is_overdue(self, now: MonotonicTime) -> Bool {
  @game is not none and @deadline is some(deadline) and now >= deadline
}

// Ends a step that's out of time, and returns the players who lose their seats.
pub fn Room.hurry(edit self, now: MonotonicTime, edit rng: Rng) -> List<Seat> {
  // Nobody is hurried early, and the clock never ties, unties or slides for anyone.
  claim if not (old @deadline is some(deadline) and now >= deadline) { self == old self }
  claim before Game.play(_, _, move) { move is :ready | :dye(_) }
  claim gives_full_time(old self, self, now)

  // It takes a seat only from someone who was warned, and is now late again.
  claim before Room.leave(_, name, _) { (old @warned).has(name) and is_awaited(old self, name) }
  claim before Room.dismiss(_, name, _) { (old @warned).has(name) and is_awaited(old self, name) }
  claim never uses Room.remove_seat except [Room.leave]

  // It warns, and moves for, only those who were late.
  claim every name in @warned {
    (old @warned).has(name) or (is_awaited(old self, name) and Room.warn(name: name) returned _)
  }

  claim before Room.time_out(_, name, _, _) { is_awaited(old self, name) }

  if not @is_overdue(now) { return [] }
  board = (@game else panic("only a game is overdue")).board
  var unseated = List<Seat>(), excused = List<Text>()
  for position, player in board.players {
    invariant every name in @warned { (old @warned).has(name) }
    invariant every name in excused { is_awaited(old self, name) }

    if not board.is_waiting_for(position) { continue }
    if @warned.has(player.name) {
      unseated.push(@dismiss(player.name, now))
    } else {
      @time_out(player.name, late_move(board, edit rng), now)
      excused.push(player.name)
    }
  }

  // Only now is it known whether the game goes on.
  if @game is not none {
    for name in excused { @warn(name) }
  }

  unseated
}

// Whoever is late keeps their warp as it stands, and a late dyer's bath is drawn by lot.
fn late_move(board: Board, edit rng: Rng) -> Move {
  if board.phase is not :dyeing { return :ready }
  :dye(rng.choice(board.open_vats()) else panic("only one vat rests"))
}

fn Room.warn(edit self, name: Str) {
  claim @warned == old @warned + [name]
  claim Room.tell(name: name, message: warning) returned _

  @warned.push(name)
  @tell(name, warning)
}

// Takes the seat of a player who is late again, and returns it.
fn Room.dismiss(edit self, name: Str, now: MonotonicTime) -> Seat {
  claim keeps_time(old self, self, now)
  claim @warned == old @warned

  @announce_dismissal(name)
  @leave(name, now) else panic("a late player has a seat")
}

fn Room.announce_dismissal(edit self, name: Str) {
  @seat(name).outbox.close(late_notice)
  @tell_everyone(lateness_news(name))
}

fn Room.time_out(edit self, name: Str, move: Move, now: MonotonicTime) {
  claim keeps_time(old self, self, now)
  claim every other in @warned { (old @warned).has(other) }
  claim @marks == old @marks + if move is :ready { [Mark { name, time: now }] } else { [] }

  if move is :ready { @marks.push(Mark { name, time: now }) }
  @tell_everyone(lateness_news(name))
  @play(name, move, now) catch _ { panic("the game was waiting for this move") }
}

fn step_of(game: Game) -> Step {
  board = game.board
  Step {
    phase: board.phase,
    chooser: if board.phase is :dyeing { board.players[board.dyer].name } else { none },
  }
}

// Tells the players where the game has got to, after a move or a departure that they all saw.
fn Room.announce_progress(edit self, before: Step, now: MonotonicTime) {
  claim if old @game is some(game) and game.board.phase is not :woven {
    self == Room { ..old self, seats: @seats, deadline: @deadline }
      and @deadline == (if step_of(game) == before { old @deadline } else { now + @turn_time })
      and @seats.size == old @seats.size
      and every at, seat in @seats {
        is_told(old @seats[at], seat, progress_news(game, before, seat.name))
      }
  }

  game = @game else panic("only a game makes progress")
  if game.pieces() is some(pieces) { return @finish(game.board, pieces, now) }
  if step_of(game) != before { @deadline = now + @turn_time }
  @tell_each(@seats.map(seat => progress_news(game, before, seat.name)))
}

fn Room.finish(edit self, board: Board, pieces: [Piece], now: MonotonicTime) {
  claim self == Room { ..old self, seats: @seats, game: none }
  claim every seat in @seats { seat.silent_since == now }

  // Each seat keeps its own piece, out of those that the results are written from.
  claim every seat in @seats {
    seat.last_piece is some(piece) and piece.value == pieces[board.position_of(seat.name)]
  }

  @game = none
  results = Frozen.of(screen.results(pieces))
  for edit seat in @seats {
    seat.silent_since = now
    seat.last_results = results
    seat.last_piece = Frozen.of(pieces[board.position_of(seat.name)])
  }

  // Someone else chooses the first bath next time.
  if @seats.find_where(seat => seat.name == board.first_dyer) is some(position) {
    @seats.push(@seats.remove(position))
  }

  @tell_everyone("{results}\n{@invitation()}")
}

fn Room.piece_to_show(self, weaver: Str, reader: Str) -> Piece {
  // During a game, a player is shown their own threads and nobody else's.
  claim if @game is some(game) {
    succeeds == (weaver == reader and has_seat(@seats, weaver))
      and if succeeds { result.warp == game.warp_of(game.board.position_of(reader)) }
  }

  // Between games, anyone is shown the piece that's kept with the seat.
  spec kept = @seats.first_where(each => each.name == weaver)?.last_piece
  claim if @game is none {
    if kept is some(piece) { succeeds and result == piece.value } else { fails }
  }

  seat = @seats.first_where(each => each.name == weaver) else fail TableRefusal.not_at_table
  game = @game else {
    last_piece = seat.last_piece else fail TableRefusal.no_chart
    return last_piece.value
  }

  if weaver != reader { fail TableRefusal.still_secret }
  game.piece_of(game.board.position_of(weaver))
}

fn Room.seat(self, name: Str) -> edit Seat {
  @seats.first_where(seat => seat.name == name) else panic("only a seated player acts")
}
