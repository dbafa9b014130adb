// Sitting down, giving way to a visitor, and leaving.
part of room

// Returns the player who lost their seat to make room, if any.
pub fn Room.join(
  edit self,
  name: Str,
  id: ConnectionId,
  key: SeatKey,
  now: MonotonicTime,
) -> Seat? {
  claim if old @game is not none { fails and self == old self }
  claim if fails { self == old self }
  claim succeeds
    == (name != "you"
      and not has_seat(old @seats, name)
      and old @game is none
      and (old @seats.size < 5 or any seat in old @seats { has_walked_away(old self, seat, now) }))

  // Nobody loses their seat while there's room, or before they've been silent for long enough.
  claim every seat in old @seats {
    if old @seats.size < 5 or not has_walked_away(old self, seat, now) {
      has_seat(@seats, seat.name)
    }
  }

  claim if succeeds {
    @seats.last() is some(last) and last.name == name and last.silent_since == now
  }

  if name == "you" { fail JoinRefusal.name_is_you }
  if @seats.any(seat => seat.name == name) { fail JoinRefusal.name_taken }
  if @game is not none { fail JoinRefusal.game_under_way }
  unseated: Seat? = if @seats.size >= max_players { @make_room(now) } else { none }
  @seats.push(Seat { link: :connected(id), key, name, silent_since: now })
  @announce((room, reader) => room.arrival_news(name, reader))
  unseated
}

fn Room.make_room(edit self, now: MonotonicTime) -> Seat {
  // It's whoever has been silent longest, and of those the one nearest the front.
  claim before Room.remove_seat(_, chosen) {
    every at, seat in old @seats {
      since = old @seats[chosen].silent_since
      if at < chosen { seat.silent_since > since } else { seat.silent_since >= since }
    }
  }

  position = @seats.find_min_by(seat => seat.silent_since) else panic("the table is full")
  if now - @seats[position].silent_since < @turn_time * 2 { fail JoinRefusal.table_full }
  @seats[position].outbox.close(gave_way_notice)
  @remove_seat(position)
}

// The player has sent a line that wasn't blank. What's typed during a game is secret, and leaves
// no mark here, since everyone's silence starts again when the game ends.
pub fn Room.hear(edit self, name: Str, now: MonotonicTime) {
  claim if @game is none { @seat(name).silent_since == now }

  if @game is none { @seat(name).silent_since = now }
}

// Counts someone who has sat down or come back. Returns false if the table has had too many lately.
pub fn Room.count_arrival(edit self, now: MonotonicTime) -> Bool {
  @arrivals.try_take(timing.calm_arrivals, now) is :allowed
}

// Returns the seat of the player who left, if they were here.
pub fn Room.leave(edit self, name: Str, now: MonotonicTime) -> ignorable Seat? {
  claim before Game.remove(game, position) { is_position_of(game, position, name) }
  claim keeps_time(old self, self, now)
  claim @warned == old @warned

  // The seat goes as it stood, so its connection is told nothing of what follows.
  claim result == (old @seats).first_where(seat => seat.name == name)

  position = @seats.find_where(seat => seat.name == name) else return none
  leaver = @remove_seat(position)
  if @seats.is_empty() { @game = none }

  edit game = @game else return leaver
  before = step_of(game)
  game.remove(game.board.position_of(name))
  @announce_progress(before, now)
  leaver
}

fn Room.remove_seat(edit self, position: Size) -> Seat {
  seat = @seats.remove(position)
  @tell_everyone(departure_news([seat.name], @roll_call()))
  seat
}
