// One table: who sits there, the game that they're playing, and what each of them is told.
// This file has its state, and the way in for a player's commands. Each part has one kind of rule.
part room/away
part room/charts
part room/lateness
part room/output
part room/playing
part room/seating
part room/secrecy
part room/specs
part room/wording

import random { Rng }
import rate_limit { Window }
import ./board { Board, Phase, TurnRefusal, max_players, min_players }
import ./color { Dye }
import ./game { Game, Move, Piece }
import ./motif
import ./outbox { Outbox, is_added }
import ./screen
import ./seat_key { SeatKey }
import ./timing
import ./warp { WarpRefusal }

pub type Action = start | look | look_at(name: Text) | play(Move)

// A name can pass to someone else, but an id belongs to one connection and is never used again.
pub type ConnectionId = distinct Int

// A seat answers to one connection, or to none while its player is away. `drop` counts the drops at
// this table, since two can come at the same time.
pub type Link = connected(ConnectionId) | away(kept_until: MonotonicTime, drop: Int)

// A player's place at the table, which can outlast any one connection.
pub type Seat {
  pub readonly link: Link,
  pub readonly key: SeatKey,
  name: Text,
  silent_since: MonotonicTime,         // only matters between games
  last_results: Frozen<Text>? = none,  // of the last game that wove this seat's cloth
  last_piece: Frozen<Piece>? = none,   // this seat's part in those results
  pub readonly outbox: Outbox = Outbox(),
}

fn Seat.is_away(self) -> Bool { @link is :away(_, _) }

// While there's a game, its players are exactly those in the seats.
pub type Room {
  name: Text,
  turn_time: Duration,  // how long a game waits at each step
  seats: List<Seat> = [],
  game: Game? = none,
  deadline: MonotonicTime? = none,  // when the game's current step runs out of time
  warned: List<Text> = [],  // who was late for the last step of this game that waited for them
  marks: List<Mark> = [],  // from this game, each until its player next types `ready`
  drop_count: Int = 0,
  arrivals: Window = Window.new(),  // of those who lately sat down or came back
}

pub fn Room.new(name: Str, turn_time: Duration) -> Room { Room { name, turn_time } }

pub fn Room.is_empty(self) -> Bool { @seats.is_empty() }

pub fn Room.is_playing(self) -> Bool { @game is not none }

pub fn Room.is_seated(self, name: Str, id: ConnectionId) -> Bool {
  claim if result {
    any seat in @seats { seat.name == name and seat.link == :connected(id) }
  }

  @seats.first_where(seat => seat.name == name)?.link == Link.connected(id)
}

pub fn Room.owner_of(self, key: SeatKey) -> Text? {
  claim (result is not none) == any seat in @seats { seat.key == key }
  claim if result is some(name) {
    any seat in @seats { seat.name == name and seat.key == key }
  }

  @seats.first_where(seat => seat.key == key)?.name
}

fn Room.seat(self, name: Str) -> edit Seat {
  @seats.first_where(seat => seat.name == name) else panic("only a seated player acts")
}

// Does what a player asks, or tells them why not. Returns the seats of the away players who left
// because a game started.
pub fn Room.act(
  edit self,
  name: Str,
  action: Action,
  now: MonotonicTime,
  edit rng: Rng,
) -> ignorable List<Seat> {
  claim keeps_time(old self, self, now)
  claim if action is :look | :look_at(_) { tells_only(old self, self, name) and rng == old rng }

  // A move is played as it was asked for, and nothing else changes a game or deals it afresh.
  claim before Game.play(game, position, move) {
    action == :play(move) and is_position_of(game, position, name)
  }

  claim if old @game is not none and action is not :play(_) { @game == old @game }

  // Every move is put to the game, except the first `ready` within five seconds of the clock's.
  claim if action is :play(:ready) { not is_marked(self, name) }
  claim if action is :play(:ready) and is_just_marked(old self, name, now) {
    @game == old @game and @warned == old @warned
  } else {
    Game.play.calls.size == if action is :play(_) and old @game is not none { 1 } else { 0 }
  }

  // Only an accepted `start` takes anyone's seat.
  claim if old @game is none and @game is not none {
    starts_afresh(old self, self, result)
  } else {
    result.is_empty() and if action is :start { names_of(@seats) == names_of(old @seats) }
  }

  // During a game, only a player's own accepted `ready` or `dye` takes back their warning.
  claim if old @game is not none {
    is_forgiven = action is :play(:ready | :dye(_)) and Game.play returned _
    keeps_warnings(old self, self, name, is_forgiven)
  }

  @try_to_act(name, action, now, edit rng) catch refusal {
    advice = match refusal {
      TableRefusal(room) => room.advice
      TurnRefusal(turn) => turn.advice
      WarpRefusal(warp) => warp.advice
    }

    @tell(name, "! {advice}")
    []
  }
}

fn Room.try_to_act(
  edit self,
  name: Str,
  action: Action,
  now: MonotonicTime,
  edit rng: Rng,
) -> List<Seat> {
  match action {
    :start => return @start(name, now, edit rng)
    :look => @tell(name, @overview(name))
    :look_at(weaver) => @tell(name, screen.scored_chart(@piece_to_show(weaver, name)))
    :play(:ready) => @say_ready(name, now)
    :play(move) => @play(name, move, now)
  }

  []
}
