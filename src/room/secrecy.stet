// Proves that until the weaving, what a table tells a player doesn't depend on anyone else's warp
// or key. Nothing calls this code. If Room gets another way to change, give Twins a method for it.
//
// Without any one of the steps here, a proof fails or takes a much longer search.
part of room

import ../warp { Cord, Thread, Tie }

// One table in two worlds. Other players make what secret moves they like in each, and all else
// happens in both. Every method has to keep the claims, so they hold after any sequence of them.
pub type Twins { viewer: Text, a: Room, b: Room, rng_a: Rng, rng_b: Rng }
  claim look_alike(@a, @b, @viewer)
  // All tables share the generator, so a draw from it could be noticed too.
  claim @rng_a == @rng_b

pub fn Twins.new(viewer: Str, room: Room, rng: Rng) -> Twins {
  Twins { viewer, a: room, b: room, rng_a: rng, rng_b: rng }
}

pub fn Twins.swap(edit self) {
  self = Twins { viewer: @viewer, a: @b, b: @a, rng_a: @rng_b, rng_b: @rng_a }
}

// This happens in just one world, so the viewer can't tell whether it happened at all.
pub fn Twins.act_in_secret(edit self, name: Str, action: Action, now: MonotonicTime) {
  proved require name != @viewer
  proved require action is :look | :look_at(_) | :play(:tie(_) | :untie(_) | :slide(_, _))

  @a.act(name, action, now, edit @rng_a)
}

// Nor can they tell what another player's connection is told, or when it sends that.
pub fn Twins.tell_in_secret(edit self, name: Str, message: Str) {
  proved require name != @viewer

  @a.tell(name, message)
}

// Between games a line isn't secret, since it keeps its sender's seat from a visitor.
pub fn Twins.hear_in_secret(edit self, name: Str, now: MonotonicTime) {
  proved require @a.game is not none

  @a.hear(name, now)
}

pub fn Twins.take_output_in_secret(edit self, name: Str) {
  proved require name != @viewer

  _ = @a.take_output(name)
}

// Each kind of action has a method of its own, since one proof of them all is too long to find.
pub fn Twins.act(edit self, name: Str, action: Action, now: MonotonicTime) {
  proved require not (action is :play(:ready) and is_last_to_finish(@a, name))

  match action {
    :start => @start(name, now)
    :play(:ready) => @ready(name, now)
    :play(:dye(dye)) => @dye(name, dye, now)
    _ if name != @viewer => {
      @act_in_secret(name, action, now)
      @swap()
      @act_in_secret(name, action, now)
      @swap()
    }
    :look => @look(now)
    :look_at(weaver) => @look_at(weaver, now)
    :play(:tie(tie)) => @tie(tie, now)
    :play(:untie(cord)) => @untie(cord, now)
    :play(:slide(thread, distance)) => @slide(thread, distance, now)
  }
}

fn Twins.start(edit self, name: Str, now: MonotonicTime) {
  // The same players leave in both worlds, and the same ones are enough to start.
  proof filters_are_alike(@a.seats, @b.seats, @viewer)
  proof table_reads_alike(@a, @b, @viewer)
  @a.act(name, :start, now, edit @rng_a)
  @b.act(name, :start, now, edit @rng_b)

  // The generators were the same, so the deals are.
  prove if @a.game is some(x) and @b.game is some(y) { x.board.motifs == y.board.motifs }
}

fn Twins.ready(edit self, name: Str, now: MonotonicTime) {
  proved require not is_last_to_finish(@a, name)

  @a.act(name, :play(:ready), now, edit @rng_a)
  @b.act(name, :play(:ready), now, edit @rng_b)
}

fn Twins.dye(edit self, name: Str, dye: Dye, now: MonotonicTime) {
  @a.act(name, :play(:dye(dye)), now, edit @rng_a)
  @b.act(name, :play(:dye(dye)), now, edit @rng_b)

  // After a bath, the viewer's news is written from their dipped warp.
  prove show_same_game(@a, @b, @viewer)
}

fn Twins.look(edit self, now: MonotonicTime) {
  @a.act(@viewer, :look, now, edit @rng_a)
  @b.act(@viewer, :look, now, edit @rng_b)
}

fn Twins.look_at(edit self, weaver: Str, now: MonotonicTime) {
  @a.act(@viewer, :look_at(weaver), now, edit @rng_a)
  @b.act(@viewer, :look_at(weaver), now, edit @rng_b)
}

fn Twins.tie(edit self, tie: Tie, now: MonotonicTime) {
  @a.act(@viewer, :play(:tie(tie)), now, edit @rng_a)
  @b.act(@viewer, :play(:tie(tie)), now, edit @rng_b)

  // Here and in the next two, this leaves just the viewer's outbox to compare. Without it, the
  // search is much longer.
  prove sit_alike(@a.seats, @b.seats, @viewer)
}

fn Twins.untie(edit self, cord: Cord, now: MonotonicTime) {
  @a.act(@viewer, :play(:untie(cord)), now, edit @rng_a)
  @b.act(@viewer, :play(:untie(cord)), now, edit @rng_b)
  prove sit_alike(@a.seats, @b.seats, @viewer)
}

fn Twins.slide(edit self, thread: Thread, distance: Int, now: MonotonicTime) {
  @a.act(@viewer, :play(:slide(thread, distance)), now, edit @rng_a)
  @b.act(@viewer, :play(:slide(thread, distance)), now, edit @rng_b)
  prove sit_alike(@a.seats, @b.seats, @viewer)
}

// A refusal to join doesn't go through an outbox, and an unseated player's outbox leaves the table,
// so they're compared here.
pub fn Twins.join(
  edit self,
  name: Str,
  id: ConnectionId,
  key_a: SeatKey,
  key_b: SeatKey,
  now: MonotonicTime,
) -> Bool fails nothing {
  proved require if name == @viewer { key_a == key_b }
  claim result

  a = try_to_join(edit @a, name, id, key_a, now, @viewer)
  b = try_to_join(edit @b, name, id, key_b, now, @viewer)

  // The visitor sits down in both worlds or in neither, so the roll call is the same.
  prove (a is :refused(_)) == (b is :refused(_))
  proof table_reads_alike(@a, @b, @viewer)
  a == b
}

type JoinOutcome = refused(JoinRefusal) | seated(Outbox?)

fn try_to_join(
  edit room: Room,
  name: Str,
  id: ConnectionId,
  key: SeatKey,
  now: MonotonicTime,
  viewer: Str,
) -> JoinOutcome {
  unseated = room.join(name, id, key, now) catch refusal { return :refused(refusal) }
  :seated(last_output(unseated, viewer))
}

// What the viewer's connection is left to send, if they're the one who lost their seat.
fn last_output(unseated: Seat?, viewer: Str) -> Outbox? {
  seat = try unseated
  if seat.name == viewer { seat.outbox } else { none }
}

pub fn Twins.count_arrival(edit self, now: MonotonicTime) {
  _ = @a.count_arrival(now)
  _ = @b.count_arrival(now)
}

pub fn Twins.cut_off(edit self, name: Str, now: MonotonicTime) {
  @a.cut_off(name, now)
  @b.cut_off(name, now)
}

pub fn Twins.rejoin(edit self, name: Str, id: ConnectionId, now: MonotonicTime) -> Bool {
  claim result

  // What the viewer is told is written once the player has their seat back.
  spec reseated_a = reseated(@a, name, id, now)
  spec reseated_b = reseated(@b, name, id, now)
  proof welcome_is_alike(reseated_a, reseated_b, @viewer)
  proof table_reads_alike(reseated_a, reseated_b, @viewer)
  a = @a.rejoin(name, id, now)
  b = @b.rejoin(name, id, now)

  // The old connection is left with the same text, and the table with the same seats.
  prove a.link == b.link and a.name == name and b.name == name
  prove if name == @viewer { a.outbox == b.outbox }
  prove sit_alike(@a.seats, @b.seats, @viewer)
  last_output(a, @viewer) == last_output(b, @viewer)
}

pub fn Twins.hear(edit self, name: Str, now: MonotonicTime) {
  @a.hear(name, now)
  @b.hear(name, now)
}

// This is also the step of `Room.expire_seats`, which chooses it from who is away.
pub fn Twins.leave(edit self, name: Str, now: MonotonicTime) {
  proved require not is_last_to_finish(@a, name)

  @a.leave(name, now)
  @b.leave(name, now)
}

// This holds even if the dismissal goes on to end the game. `Room.leave` then returns the seat as
// it stands here, so its connection is sent nothing more.
pub fn Twins.announce_dismissal(edit self, name: Str) {
  @a.announce_dismissal(name)
  @b.announce_dismissal(name)
}

// These four are the steps of `Room.hurry`, which chooses them from the board, the warnings and the
// generator.
pub fn Twins.dismiss(edit self, name: Str, now: MonotonicTime) -> Bool {
  proved require not is_last_to_finish(@a, name)
  claim result

  // Taking its two halves on a copy shows the prover that each keeps secrets, and so both do.
  var in_steps = copy self
  in_steps.announce_dismissal(name)
  in_steps.leave(name, now)
  a = @a.dismiss(name, now)
  b = @b.dismiss(name, now)
  last_output(a, @viewer) == last_output(b, @viewer)
}

pub fn Twins.warn(edit self, name: Str) {
  @a.warn(name)
  @b.warn(name)
}

pub fn Twins.time_out_worker(edit self, name: Str, now: MonotonicTime) {
  proved require not is_last_to_finish(@a, name)

  @a.time_out(name, :ready, now)
  @b.time_out(name, :ready, now)
}

pub fn Twins.time_out_dyer(edit self, name: Str, dye: Dye, now: MonotonicTime) {
  @a.time_out(name, :dye(dye), now)
  @b.time_out(name, :dye(dye), now)

  // After a bath, the viewer's news is written from their dipped warp.
  prove show_same_game(@a, @b, @viewer)
}

pub fn Twins.tell(edit self, name: Str, message: Str) {
  @a.tell(name, message)
  @b.tell(name, message)
}

// The viewer's connection is given the same bytes to send in both worlds.
pub fn Twins.take_output(edit self) -> Bool {
  claim result

  @a.has_output(@viewer) == @b.has_output(@viewer)
    and @a.take_output(@viewer) == @b.take_output(@viewer)
}

// Any game looks the same to the viewer at both tables.
spec fn show_same_game(a: Room, b: Room, viewer: Str) -> Bool {
  if a.game is some(x) and b.game is some(y) { games_look_alike(x, y, viewer) }
}

// The baths are over and everyone else is ready, so the cloths are woven once this player is too.
spec fn is_last_to_finish(room: Room, name: Str) -> Bool {
  room.game is some(game)
    and game.board.baths.size == game.board.bath_count
    and every player in game.board.players { player.is_ready or player.name == name }
}

// The two tables differ at most in other players' warps and keys, and in what they've been told.
spec fn look_alike(a: Room, b: Room, viewer: Str) -> Bool {
  a.name == b.name
    and a.turn_time == b.turn_time
    and a.deadline == b.deadline
    and a.warned == b.warned
    and a.marks == b.marks
    and a.drop_count == b.drop_count
    and seats_look_alike(a.seats, b.seats, viewer)
    and match (a.game, b.game) {
      (some(x), some(y)) => games_look_alike(x, y, viewer)
      (none, none) => true
      else => false
    }
}

spec fn seats_look_alike(a: [Seat], b: [Seat], viewer: Str) -> Bool {
  a.size == b.size and every at in 0..a.size {
    a[at] == Seat { ..b[at], key: a[at].key, outbox: a[at].outbox }
      and if a[at].name == viewer { a[at].key == b[at].key and a[at].outbox == b[at].outbox }
  }
}

spec fn games_look_alike(a: Game, b: Game, viewer: Str) -> Bool {
  a.board == b.board and every position, player in a.board.players {
    if player.name == viewer { a.warp_of(position) == b.warp_of(position) }
  }
}

// No step cites this, since `about` has the prover use it wherever the two are compared.
proof fn progress_news_is_alike(a: Game, b: Game, before: Step, viewer: Str) {
  require games_look_alike(a, b, viewer)

  about games_look_alike(a, b, viewer),
    progress_news(a, before, viewer),
    progress_news(b, before, viewer)
  claim if progress_news(a, before, viewer) returns x
      and progress_news(b, before, viewer) returns y {
    x == y
  }
}

proof fn welcome_is_alike(a: Room, b: Room, viewer: Str) {
  require look_alike(a, b, viewer)

  claim if a.welcome_back(viewer) returns x and b.welcome_back(viewer) returns y { x == y }
}

// The seats look alike, leaving aside what they've been told.
spec fn sit_alike(a: [Seat], b: [Seat], viewer: Str) -> Bool {
  a.size == b.size and every at in 0..a.size {
    a[at] == Seat { ..b[at], key: a[at].key, outbox: a[at].outbox }
      and if a[at].name == viewer { a[at].key == b[at].key }
  }
}

// These are all that the roll call and the invitation depend on.
proof fn table_reads_alike(a: Room, b: Room, viewer: Str) {
  require sit_alike(a.seats, b.seats, viewer)

  claim names_of(a.seats) == names_of(b.seats)
  claim a.has_enough_players() == b.has_enough_players()
}

proof fn filters_are_alike(a: [Seat], b: [Seat], viewer: Str) {
  require seats_look_alike(a, b, viewer)

  spec a_away = a.filter(seat => seat.is_away())
  spec b_away = b.filter(seat => seat.is_away())
  spec a_here = a.filter(seat => not seat.is_away())
  spec b_here = b.filter(seat => not seat.is_away())
  claim seats_look_alike(a_away, b_away, viewer) and names_of(a_away) == names_of(b_away)
  claim seats_look_alike(a_here, b_here, viewer) and names_of(a_here) == names_of(b_here)

  if a.size > 0 { filters_are_alike(a[..a.size - 1], b[..b.size - 1], viewer) }
}
