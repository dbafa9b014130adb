// One table: who sits there, the game that they're playing, and what each of them is told.
part secrecy

import random { Rng }
import rate_limit { Window, WindowLimit }
import ./board { Board, Phase, TurnRefusal, max_players, min_players }
import ./game { Game, Move, Piece }
import ./motif
import ./outbox { Outbox, is_added }
import ./screen
import ./seat_key { SeatKey }
import ./warp { WarpRefusal }

const warning = "If you run out of time twice in a row, you'll lose your seat."
const late_notice = "! You've lost your seat, because you ran out of time twice in a row."
const gave_way_notice = "! You've been silent for a long time, and a visitor needed your seat."
const replaced_notice = "! Another connection has taken over your seat, with your key."
const missed_step_refusal = "! Your ready came too late. Typing it again will count for this step."
const calm_arrivals = WindowLimit { n: 20, per: 5s }

pub type Action = start | look | look_at(name: Text) | play(Move)

// A name can pass to someone else, but an id belongs to one connection and is never used again.
pub type GuestId = distinct Int

// A seat answers to one connection, or to none while its player is away. `drop` counts the drops at
// this table, since two can come at the same time.
pub type Link = connected(GuestId) | away(kept_until: MonotonicTime, drop: Int)

pub type Guest {
  pub readonly link: Link,
  pub readonly key: SeatKey,
  name: Text,
  silent_since: MonotonicTime,         // only matters between games
  last_results: Frozen<Text>? = none,  // of the last game that wove this seat's cloth
  last_piece: Frozen<Piece>? = none,   // this seat's part in those results
  pub readonly outbox: Outbox = Outbox(),
}

fn Guest.is_away(self) -> Bool { @link is :away(_, _) }

// While there's a game, its players are exactly the guests.
pub type Room {
  name: Text,
  turn_time: Duration,  // how long a game waits at each step
  guests: List<Guest> = [],
  game: Game? = none,
  deadline: MonotonicTime? = none,  // when the game's current step runs out of time
  warned: List<Text> = [],  // who was late for the last step of this game that waited for them
  marks: List<Mark> = [],  // from this game, each until its player next types `ready`
  drop_count: Int = 0,
  arrivals: Window = Window.new(),  // of those who lately sat down or came back
}

// The clock marked this player ready.
data Mark { name: Text, time: MonotonicTime }

// What a game is waiting for. The players are prompted whenever this changes.
data Step { phase: Phase, chooser: Text? }

pub table JoinRefusal | advice: Str {
  name_is_you         | "You can't be called \"you\", since the others would think it meant them."
  name_taken          | "Someone at that table has that name. If it's you, rejoin with your key."
  table_full          | "That table is full. Try another: join NAME TABLE"
  game_under_way      | "That table is in the middle of a game. If you're in it, rejoin with your key, or else try another: join NAME TABLE"
}

table LookRefusal | advice: Str {
  not_at_table    | "Nobody at this table has that name."
  no_chart        | "That player has no chart to show. They haven't played since they sat down."
  still_secret    | "Other players' threads are secret until the cloths are woven."
}

pub fn Room.new(name: Str, turn_time: Duration) -> Room { Room { name, turn_time } }

pub fn Room.is_empty(self) -> Bool { @guests.is_empty() }

pub fn Room.is_playing(self) -> Bool { @game is not none }

pub fn Room.is_seated(self, name: Str, id: GuestId) -> Bool {
  claim if result {
    any guest in @guests { guest.name == name and guest.link == :connected(id) }
  }

  @guests.first_where(guest => guest.name == name)?.link == Link.connected(id)
}

pub fn Room.holder_of(self, key: SeatKey) -> Text? {
  claim (result is not none) == any guest in @guests { guest.key == key }
  claim if result is some(name) {
    any guest in @guests { guest.name == name and guest.key == key }
  }

  @guests.first_where(guest => guest.key == key)?.name
}

// Returns the player who lost their seat to make room, if any.
pub fn Room.join(edit self, name: Str, id: GuestId, key: SeatKey, now: MonotonicTime) -> Guest? {
  claim if old @game is not none { fails and self == old self }
  claim if fails { self == old self }
  claim succeeds
    == (name != "you"
      and not has_guest(old @guests, name)
      and old @game is none
      and (old @guests.size < 5
        or any guest in old @guests { has_walked_away(old self, guest, now) }))

  // Nobody loses their seat while there's room, or before they've been silent for long enough.
  claim every guest in old @guests {
    if old @guests.size < 5 or not has_walked_away(old self, guest, now) {
      has_guest(@guests, guest.name)
    }
  }

  claim if succeeds {
    @guests.last() is some(last) and last.name == name and last.silent_since == now
  }

  if name == "you" { fail JoinRefusal.name_is_you }
  if @guests.any(guest => guest.name == name) { fail JoinRefusal.name_taken }
  if @game is not none { fail JoinRefusal.game_under_way }
  unseated: Guest? = if @guests.size >= max_players { @make_room(now) } else { none }
  @guests.push(Guest { link: :connected(id), key, name, silent_since: now })
  @announce_arrival(name)
  unseated
}

fn Room.announce_arrival(edit self, name: Str) {
  claim self == Room { ..old self, guests: @guests } and @guests.size == old @guests.size
  claim every at, guest in @guests {
    is_told(old @guests[at], guest, (old self).arrival_news(name, old @guests[at]))
  }

  @tell_each(@guests.map(guest => @arrival_news(name, guest)))
}

fn Room.arrival_news(self, name: Str, reader: Guest) -> Text {
  reminder = if reader.name == name { "{reader.key.reminder()}\n" } else { "" }
  "{name} sits down. {@roll_call()}\n{reminder}{@invitation()}"
}

spec fn has_guest(guests: [Guest], name: Str) -> Bool {
  any guest in guests { guest.name == name }
}

spec fn names_of(guests: [Guest]) -> [Text] { guests.map(guest => guest.name) }

spec fn has_walked_away(room: Room, guest: Guest, now: MonotonicTime) -> Bool {
  now - guest.silent_since >= room.turn_time + room.turn_time
}

fn Room.make_room(edit self, now: MonotonicTime) -> Guest {
  // It's whoever has been silent longest, and of those the one nearest the front.
  claim before Room.remove_guest(_, chosen) {
    every at, guest in old @guests {
      since = old @guests[chosen].silent_since
      if at < chosen { guest.silent_since > since } else { guest.silent_since >= since }
    }
  }

  position = @guests.find_min_by(guest => guest.silent_since) else panic("the table is full")
  if now - @guests[position].silent_since < @turn_time * 2 { fail JoinRefusal.table_full }
  @guests[position].outbox.close(gave_way_notice)
  @remove_guest(position)
}

// Counts someone who has sat down or come back. Returns false if the table has had too many lately.
pub fn Room.count_arrival(edit self, now: MonotonicTime) -> Bool {
  @arrivals.try_take(calm_arrivals, now) is :allowed
}

// Keeps the seat of a player whose connection has ended.
pub fn Room.cut_off(edit self, name: Str, now: MonotonicTime) {
  claim self == Room { ..old self, guests: @guests, drop_count: old @drop_count + 1 }
  claim keeps_line(old @guests, @guests, name)
  claim @guest(name).link is :away(kept_until, drop)
    and kept_until == now + @turn_time
    and drop == old @drop_count

  edit guest = @guest(name)
  guest.link = :away(now + @turn_time, @drop_count)
  guest.outbox = Outbox.closed()
  @drop_count += 1
  @tell_everyone("{name} is cut off. Their seat is kept for {@turn_time}.")
}

// Gives a player's seat to a new connection. Returns the guest as their old connection leaves them.
pub fn Room.rejoin(edit self, name: Str, id: GuestId, now: MonotonicTime) -> Guest {
  claim self == Room { ..old self, guests: @guests }
  claim keeps_line(old @guests, @guests, name)

  // The seat now answers to the new connection and no other.
  claim every each: GuestId { @is_seated(name, each) == (each == id) }
  claim @guest(name).silent_since == now
  claim result.link == (old self).guest(name).link and result.outbox.is_closed

  // The others hear nothing, unless the player was away.
  claim if result.link is :connected(_) {
    every at, guest in @guests { guest.name == name or guest == old @guests[at] }
  }

  spec untold = reseated(old self, name, id, now)
  claim every at, guest in @guests {
    if result.is_away() {
      is_told(untold.guests[at], guest, untold.return_news(name, guest.name))
    } else if (old @guests).find_where(each => each.name == name) == at {
      is_told(untold.guests[at], guest, untold.welcome_back(name))
    } else {
      guest == untold.guests[at]
    }
  }

  var former = @guest(name)
  former.outbox.close(replaced_notice)
  @guest(name) = Guest { ..former, link: :connected(id), silent_since: now, outbox: Outbox() }
  prove identical(self, untold)
  if former.is_away() { @announce_return(name) } else { @tell(name, @welcome_back(name)) }
  former
}

// The table once a player has their seat back, and before anyone is told.
spec fn reseated(room: Room, name: Str, id: GuestId, now: MonotonicTime) -> Room {
  at = room.guests.find_where(guest => guest.name == name) else return room
  returner = Guest { ..room.guests[at], link: :connected(id), silent_since: now, outbox: Outbox() }
  Room { ..room, guests: room.guests.with_item_at(at, returner) }
}

fn Room.announce_return(edit self, name: Str) {
  claim self == Room { ..old self, guests: @guests } and @guests.size == old @guests.size
  claim every at, guest in @guests {
    is_told(old @guests[at], guest, (old self).return_news(name, guest.name))
  }

  @tell_each(@guests.map(guest => @return_news(name, guest.name)))
}

// The same players sit in the same order with the same keys and pieces, and only this one's link
// may differ.
spec fn keeps_line(before: [Guest], after: [Guest], name: Str) -> Bool {
  after.size == before.size and every at, guest in after {
    guest.name == before[at].name
      and guest.key == before[at].key
      and guest.last_piece == before[at].last_piece
      and (guest.name == name or guest.link == before[at].link)
  }
}

fn Room.return_news(self, name: Str, reader: Str) -> Text {
  if reader == name { return @welcome_back(name) }

  // Between games, a return may be what lets the others start.
  if @game is none { "{name} is back.\n{@invitation()}" } else { "{name} is back." }
}

fn Room.welcome_back(self, name: Str) -> Text {
  var text = "Welcome back, {name}.\n"
  if @game is none and @guest(name).last_results is some(results) { text.add("{results}\n") }
  text.add(@overview(name))
  if @game is not none and @warned.has(name) { text.add("\n{warning}") }
  text
}

// The player has sent a line that wasn't blank. What's typed during a game is secret, and leaves
// no mark here, since everyone's silence starts again when the game ends.
pub fn Room.hear(edit self, name: Str, now: MonotonicTime) {
  claim if @game is none { @guest(name).silent_since == now }

  if @game is none { @guest(name).silent_since = now }
}

fn Room.remove_guest(edit self, position: Size) -> Guest {
  guest = @guests.remove(position)
  @tell_everyone(departure_news([guest.name], @roll_call()))
  guest
}

// Returns the player who left, if they were here.
pub fn Room.leave(edit self, name: Str, now: MonotonicTime) -> ignorable Guest? {
  claim before Game.remove(game, position) { is_position_of(game, position, name) }
  claim keeps_time(old self, self, now)
  claim @warned == old @warned

  position = @guests.find_where(guest => guest.name == name) else return none
  leaver = @remove_guest(position)
  if @guests.is_empty() { @game = none }

  edit game = @game else return leaver
  before = step_of(game)
  game.remove(game.board.position_of(name))
  @announce_progress(before, now)
  leaver
}

// Returns the away players who left because a game started.
pub fn Room.act(
  edit self,
  name: Str,
  action: Action,
  now: MonotonicTime,
  edit rng: Rng,
) -> ignorable List<Guest> {
  // The move that's played is the one that was asked for, for the player who asked.
  claim before Game.play(game, position, move) {
    action == :play(move) and is_position_of(game, position, name)
  }

  // Every move is put to the game, except the first `ready` within five seconds of the clock's.
  claim if action is :play(:ready) and is_just_marked(old self, name, now) {
    @game == old @game and @warned == old @warned
  } else {
    Game.play.calls.size == if action is :play(_) and old @game is not none { 1 } else { 0 }
  }

  claim if action is :play(:ready) {
    every mark in @marks { mark.name != name }
  }

  claim keeps_time(old self, self, now)

  // Nobody can deal a game afresh, or change it at all, other than by a move.
  claim if old @game is not none and action is not :play(_) { @game == old @game }

  // Looking changes nothing at the table, except what's queued for the one who looks.
  claim if action is :look | :look_at(_) {
    self == Room { ..old self, guests: @guests }
      and rng == old rng
      and @guests.size == old @guests.size
      and every at, guest in @guests {
        guest == Guest { ..old @guests[at], outbox: guest.outbox }
          and (guest.name == name or guest.outbox == old @guests[at].outbox)
      }
  }

  // An accepted `start` takes the seats of just those who are away, and a refused one takes none.
  claim if old @game is none and @game is not none {
    result == (old @guests).filter(guest => guest.is_away())
      and names_of(@guests) == names_of((old @guests).filter(guest => not guest.is_away()))
      and @guests.size >= 2
  } else {
    result.is_empty() and if action is :start { names_of(@guests) == names_of(old @guests) }
  }

  // A game begins with a clean slate. After that, only a player's own accepted `ready` or `dye`
  // takes back their warning.
  claim if old @game is none and @game is not none { @warned.is_empty() }
  claim if old @game is not none {
    is_forgiven = action is :play(:ready | :dye(_)) and Game.play returned _
    every other: Text {
      @warned.has(other) == ((old @warned).has(other) and not (is_forgiven and other == name))
    }
  }

  if action is :play(:ready) {
    is_too_late = @has_missed_step(name, now)
    @marks.retain(mark => mark.name != name)
    if is_too_late {
      @tell(name, missed_step_refusal)
      return []
    }
  }

  match action {
    :start => return @start(name, now, edit rng)
    :look => @tell(name, @overview(name))
    :look_at(weaver) => @tell(name, @chart_reply(weaver, name))
    :play(move) => @play(name, move, now) catch refusal {
      advice = match refusal {
        TurnRefusal(turn) => turn.advice
        WarpRefusal(warp) => warp.advice
      }

      @tell(name, "! {advice}")
    }
  }

  []
}

spec fn is_just_marked(room: Room, name: Str, now: MonotonicTime) -> Bool {
  any mark in room.marks { mark.name == name and now <= mark.time + 5s }
}

// Whether a `ready` from this player would end a later step than the one it was likely meant for.
// While they're still ready, the game refuses it anyway.
fn Room.has_missed_step(self, name: Str, now: MonotonicTime) -> Bool {
  game = @game else return false
  @marks.any(mark => mark.name == name and now - mark.time <= 5s)
    and not game.board.players[game.board.position_of(name)].is_ready
}

fn Room.start(edit self, name: Str, now: MonotonicTime, edit rng: Rng) -> List<Guest> {
  if @refusal_to_start() is some(refusal) {
    @tell(name, refusal)
    return []
  }

  leavers = @remove_away_guests()
  @game = Game(@guests.map(guest => guest.name), motif.deal(edit rng))
  @deadline = now + @turn_time
  @warned = []
  @marks = []
  @announce_start(name)
  leavers
}

fn Room.refusal_to_start(self) -> Text? {
  if @game is not none { return "! The game has already started." }
  if @guests.size < min_players { return "! A game needs at least two players." }
  if not @has_enough_players() {
    return "! A game needs at least two players who aren't away."
  }

  none
}

fn Room.has_enough_players(self) -> Bool {
  @guests.count(guest => not guest.is_away()) >= min_players
}

fn Room.remove_away_guests(edit self) -> List<Guest> {
  claim self == Room { ..old self, guests: @guests }
  claim result == (old @guests).filter(guest => guest.is_away())
  spec stayers = Room { ..old self, guests: (old @guests).filter(guest => not guest.is_away()) }
  claim names_of(@guests) == names_of(stayers.guests)
  claim @guests.size == stayers.guests.size and every at, guest in @guests {
    if result.is_empty() {
      guest == stayers.guests[at]
    } else {
      is_told(
        stayers.guests[at],
        guest,
        departure_news(result.map(leaver => leaver.name), stayers.roll_call()),
      )
    }
  }

  leavers = @guests.filter(guest => guest.is_away())
  if leavers.is_empty() { return [] }
  @guests.retain(guest => not guest.is_away())
  @tell_everyone(departure_news(leavers.map(guest => guest.name), @roll_call()))
  leavers
}

fn departure_news(names: [Text], roll_call: Str) -> Text {
  names.map(name => "{name} has left. {roll_call}").join("\n")
}

fn Room.play(edit self, name: Str, move: Move, now: MonotonicTime) {
  edit game = @game else return @tell(name, "! The game hasn't started.")
  position = game.board.position_of(name)
  before = step_of(game)
  game.play(position, move)

  match move {
    // These are secret, so the others don't even hear that a move was made.
    :tie(_) | :untie(_) | :slide(_, _) => {
      return @tell(name, screen.threads(game.board, game.warp_of(position)))
    }
    :ready => @tell_everyone("{name} is ready.")
    :dye(dye) => @tell_everyone("{name} chooses {dye.name}, and all the threads go into the vat.")
  }

  @warned.retain(other => other != name)
  @announce_progress(before, now)
}

// Returns the away player whose seat is the next to have run out, if any has.
pub fn Room.overstayer(self, now: MonotonicTime) -> Text? {
  claim (result is not none) == any guest in @guests { has_overstayed(guest, now) }
  claim if result is some(name) {
    any guest in @guests {
      guest.name == name and has_overstayed(guest, now) and every other in @guests {
        if has_overstayed(other, now) { not dropped_before(other, guest) }
      }
    }
  }

  overstayers = @guests.filter_map(guest => {
    :away(kept_until, drop) = guest.link else return none
    if now >= kept_until { (drop, guest.name) } else { none }
  })

  overstayers.min()?.1
}

spec fn has_overstayed(guest: Guest, now: MonotonicTime) -> Bool {
  guest.link is :away(kept_until, _) and now >= kept_until
}

spec fn dropped_before(a: Guest, b: Guest) -> Bool {
  a.link is :away(_, first) and b.link is :away(_, second) and first < second
}

// Returns the players whose seats had run out at `due_by`, and who have now left.
pub fn Room.expire_seats(edit self, due_by: MonotonicTime, now: MonotonicTime) -> List<Guest> {
  require due_by <= now
  claim before Room.leave(room, name, _) { room.overstayer(due_by) == name }
  claim never uses Room.remove_guest except [Room.leave]
  claim every guest in @guests { not has_overstayed(guest, due_by) }

  var leavers = List<Guest>()
  while @overstayer(due_by) is some(name) {
    leavers.push(@leave(name, now) else panic("an away player has a seat"))
  }

  leavers
}

pub fn Room.is_overdue(self, now: MonotonicTime) -> Bool {
  @game is not none and @deadline is some(deadline) and now >= deadline
}

// Ends a step that's out of time, and returns the players who lose their seats.
pub fn Room.hurry(edit self, now: MonotonicTime, edit rng: Rng) -> List<Guest> {
  // Nobody is hurried early, and the clock never ties, unties or slides for anyone.
  claim if not (old @deadline is some(deadline) and now >= deadline) { self == old self }
  claim before Game.play(_, _, move) { move is :ready | :dye(_) }
  claim gives_full_time(old self, self, now)

  // It takes a seat only from someone who was warned, and is now late again.
  claim before Room.leave(_, name, _) { (old @warned).has(name) and is_awaited(old self, name) }
  claim before Room.dismiss(_, name) { (old @warned).has(name) and is_awaited(old self, name) }
  claim never uses Room.remove_guest except [Room.leave]

  // It warns, and moves for, only those who were late.
  claim every name in @warned {
    (old @warned).has(name) or (is_awaited(old self, name) and Room.warn(name: name) returned _)
  }

  claim before Room.time_out(_, name, _, _) { is_awaited(old self, name) }

  if not @is_overdue(now) { return [] }
  board = (@game else panic("only a game is overdue")).board
  var unseated = List<Guest>(), excused = List<Text>()
  for position, player in board.players {
    invariant every name in @warned { (old @warned).has(name) }
    invariant every name in excused { is_awaited(old self, name) }

    if not board.is_waiting_for(position) { continue }
    if @warned.has(player.name) {
      unseated.push(@dismiss(player.name))
      @leave(player.name, now)
    } else {
      @time_out(player.name, late_move(board, edit rng), now)
      excused.push(player.name)
    }
  }

  // Only now is it known whether the game goes on.
  if @game is not none {
    for name in excused { @warn(name) }
  }

  unseated
}

// Whoever is late keeps their warp as it stands, and a late dyer's bath is drawn by lot.
fn late_move(board: Board, edit rng: Rng) -> Move {
  if board.phase is not :dyeing { return :ready }
  :dye(rng.choice(board.open_vats()) else panic("only one vat rests"))
}

fn Room.warn(edit self, name: Str) {
  claim @warned == old @warned + [name]
  claim Room.tell(name: name, message: warning) returned _

  @warned.push(name)
  @tell(name, warning)
}

// Tells a player, and the others, why they're about to leave. Returns the guest as they go.
fn Room.dismiss(edit self, name: Str) -> Guest {
  @guest(name).outbox.close(late_notice)
  guest = @guest(name)
  @tell_everyone("{name} has run out of time.")
  guest
}

fn Room.time_out(edit self, name: Str, move: Move, now: MonotonicTime) {
  claim keeps_time(old self, self, now)
  claim every other in @warned { (old @warned).has(other) }
  claim @marks == old @marks + if move is :ready { [Mark { name, time: now }] } else { [] }

  if move is :ready { @marks.push(Mark { name, time: now }) }
  @tell_everyone("{name} has run out of time.")
  @play(name, move, now) catch _ { panic("the game was waiting for this move") }
}

spec fn is_awaited(room: Room, name: Str) -> Bool {
  game = room.game else return false
  board = game.board
  any position, player in board.players {
    player.name == name
      and if board.phase is :dyeing { position == board.dyer } else { not player.is_ready }
  }
}

spec fn is_position_of(game: Game, position: Int, name: Str) -> Bool {
  game.board.players.get(position) is some(player) and player.name == name
}

// Each step gets the full time when it begins, and nothing that's done during it buys any more.
spec fn keeps_time(before: Room, after: Room, now: MonotonicTime) -> Bool {
  game = after.game else return true
  after.turn_time == before.turn_time
    and if before.game is some(earlier) and is_same_step(earlier.board, game.board) {
      after.deadline == before.deadline
    } else {
      after.deadline == now + before.turn_time
    }
}

// If another step has begun, it has the full time from now.
spec fn gives_full_time(before: Room, after: Room, now: MonotonicTime) -> Bool {
  game = after.game else return true
  after.turn_time == before.turn_time
    and (after.deadline == now + before.turn_time
      or (before.game is some(earlier) and is_same_step(earlier.board, game.board)))
}

spec fn is_same_step(a: Board, b: Board) -> Bool {
  a.phase == b.phase
    and a.baths == b.baths
    and if a.phase is :dyeing { a.players[a.dyer].name == b.players[b.dyer].name }
}

fn step_of(game: Game) -> Step {
  board = game.board
  Step {
    phase: board.phase,
    chooser: if board.phase is :dyeing { board.players[board.dyer].name } else { none },
  }
}

// Tells the players where the game has got to, after a move or a departure that they all saw.
fn Room.announce_progress(edit self, before: Step, now: MonotonicTime) {
  claim if old @game is some(game) and game.board.phase is not :woven {
    self == Room { ..old self, guests: @guests, deadline: @deadline }
      and @deadline == (if step_of(game) == before { old @deadline } else { now + @turn_time })
      and @guests.size == old @guests.size
      and every at, guest in @guests {
        is_told(old @guests[at], guest, news(game, before, guest.name))
      }
  }

  game = @game else panic("only a game makes progress")
  if game.pieces() is some(pieces) { return @finish(game.board, pieces, now) }
  if step_of(game) != before { @deadline = now + @turn_time }
  @tell_each(@guests.map(guest => news(game, before, guest.name)))
}

// What one player is told when the game has moved, but isn't over.
fn news(game: Game, before: Step, name: Str) -> Text {
  position = game.board.position_of(name)
  if game.board.phase is :dyeing { return screen.prompt(game.board, position) }
  if step_of(game) == before { return screen.waiting(game.board) }
  screen.overview(game.board, position, game.warp_of(position))
}

fn Room.finish(edit self, board: Board, pieces: [Piece], now: MonotonicTime) {
  claim self == Room { ..old self, guests: @guests, game: none }
  claim every guest in @guests { guest.silent_since == now }

  // Each seat keeps its own piece, out of those that the results are written from.
  claim every guest in @guests {
    guest.last_piece is some(piece) and piece.value == pieces[board.position_of(guest.name)]
  }

  @game = none
  results = Frozen.of(screen.results(pieces))
  for edit guest in @guests {
    guest.silent_since = now
    guest.last_results = results
    guest.last_piece = Frozen.of(pieces[board.position_of(guest.name)])
  }

  // Someone else chooses the first bath next time.
  if @guests.find_where(guest => guest.name == board.first_dyer) is some(position) {
    @guests.push(@guests.remove(position))
  }

  @tell_everyone("{results}\n{@invitation()}")
}

fn Room.announce_start(edit self, name: Str) {
  claim self == Room { ..old self, guests: @guests } and @guests.size == old @guests.size
  claim every at, guest in @guests {
    is_told(old @guests[at], guest, (old self).start_news(name, guest.name, guest.key))
  }

  @tell_each(@guests.map(guest => @start_news(name, guest.name, guest.key)))
}

fn Room.start_news(self, name: Str, reader: Str, key: SeatKey) -> Text {
  """
    {name} starts the game. You have {@turn_time} for each step.
    {key.reminder()}
    {@overview(reader)}
    """
}

fn Room.overview(self, name: Str) -> Text {
  game = @game else return "{@roll_call()}\n{@invitation()}"
  position = game.board.position_of(name)
  screen.overview(game.board, position, game.warp_of(position))
}

fn Room.chart_reply(self, weaver: Str, reader: Str) -> Text {
  screen.scored_chart(@piece_to_show(weaver, reader)) catch refusal { "! {refusal.advice}" }
}

fn Room.piece_to_show(self, weaver: Str, reader: Str) -> Piece {
  // During a game, a player is shown their own threads and nobody else's.
  claim if @game is some(game) {
    succeeds == (weaver == reader and has_guest(@guests, weaver))
      and if succeeds { result.warp == game.warp_of(game.board.position_of(reader)) }
  }

  // Between games, anyone is shown the piece that's kept with the seat.
  spec kept = @guests.first_where(each => each.name == weaver)?.last_piece
  claim if @game is none {
    if kept is some(piece) { succeeds and result == piece.value } else { fails }
  }

  guest = @guests.first_where(each => each.name == weaver) else fail LookRefusal.not_at_table
  game = @game else {
    last_piece = guest.last_piece else fail LookRefusal.no_chart
    return last_piece.value
  }

  if weaver != reader { fail LookRefusal.still_secret }
  game.piece_of(game.board.position_of(weaver))
}

fn Room.invitation(self) -> Text {
  if @has_enough_players() {
    "> When everyone is here, type: start"
  } else {
    "Waiting for another player."
  }
}

fn Room.roll_call(self) -> Text {
  "At table {@name}: {@guests.map(guest => guest.name).join(", ")}."
}

fn Room.guest(self, name: Str) -> edit Guest {
  @guests.first_where(guest => guest.name == name) else panic("only a seated player acts")
}

pub fn Room.tell(edit self, name: Str, message: Str) {
  claim self == Room { ..old self, guests: @guests } and @guests.size == old @guests.size
  claim every at, guest in @guests {
    if (old @guests).find_where(each => each.name == name) == at {
      is_told(old @guests[at], guest, message)
    } else {
      guest == old @guests[at]
    }
  }

  @guest(name).outbox.add(message)
}

fn Room.tell_everyone(edit self, message: Str) {
  claim self == Room { ..old self, guests: @guests } and @guests.size == old @guests.size
  claim every at, guest in @guests { is_told(old @guests[at], guest, message) }

  for edit guest in @guests { guest.outbox.add(message) }
}

// There's one message for each guest, in the order that they sit.
fn Room.tell_each(edit self, messages: [Text]) {
  require messages.size == @guests.size
  claim self == Room { ..old self, guests: @guests } and @guests.size == old @guests.size
  claim every at, guest in @guests { is_told(old @guests[at], guest, messages[at]) }

  for at, edit guest in @guests { guest.outbox.add(messages[at]) }
}

spec fn is_told(before: Guest, after: Guest, message: [u8]) -> Bool {
  after == Guest { ..before, outbox: after.outbox }
    and is_added(before.outbox, after.outbox, message)
}

pub fn Room.has_output(self, name: Str) -> Bool { not @guest(name).outbox.text.is_empty() }

pub fn Room.take_output(edit self, name: Str) -> Outbox {
  replace(edit @guest(name).outbox, Outbox())
}
