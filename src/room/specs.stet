// The terms that a table's claims use. They restate the rules apart from the code, with numbers of
// their own, so that one slip can't change both.
part of room

// Seats

spec fn has_seat(seats: [Seat], name: Str) -> Bool {
  any seat in seats { seat.name == name }
}

spec fn names_of(seats: [Seat]) -> [Text] { seats.map(seat => seat.name) }

spec fn has_walked_away(room: Room, seat: Seat, now: MonotonicTime) -> Bool {
  now - seat.silent_since >= room.turn_time + room.turn_time
}

spec fn is_position_of(game: Game, position: Int, name: Str) -> Bool {
  game.board.players.get(position) is some(player) and player.name == name
}

// Just those who were away have left, and at least two begin the game with a clean slate.
spec fn starts_afresh(before: Room, after: Room, leavers: [Seat]) -> Bool {
  leavers == before.seats.filter(seat => seat.is_away())
    and names_of(after.seats) == names_of(before.seats.filter(seat => not seat.is_away()))
    and after.seats.size >= 2
    and after.warned.is_empty()
}

// What players are told

// There are as many seats as before, and the rest of the table is as it was.
spec fn changes_only_seats(before: Room, after: Room) -> Bool {
  after == Room { ..before, seats: after.seats } and after.seats.size == before.seats.size
}

// Nothing has changed at the table, except what's queued for this player.
spec fn tells_only(before: Room, after: Room, name: Str) -> Bool {
  changes_only_seats(before, after) and every at, seat in after.seats {
    seat == Seat { ..before.seats[at], outbox: seat.outbox }
      and (seat.name == name or seat.outbox == before.seats[at].outbox)
  }
}

spec fn is_told(before: Seat, after: Seat, message: [u8]) -> Bool {
  after == Seat { ..before, outbox: after.outbox }
    and is_added(before.outbox, after.outbox, message)
}

// Being away

// The same players sit in the same order with the same keys and pieces, and only this one's link
// may differ.
spec fn keeps_line(before: [Seat], after: [Seat], name: Str) -> Bool {
  after.size == before.size and every at, seat in after {
    seat.name == before[at].name
      and seat.key == before[at].key
      and seat.last_piece == before[at].last_piece
      and (seat.name == name or seat.link == before[at].link)
  }
}

// The table once a player has their seat back, and before anyone is told.
spec fn reseated(room: Room, name: Str, id: ConnectionId, now: MonotonicTime) -> Room {
  at = room.seats.find_where(seat => seat.name == name) else return room
  returner = Seat { ..room.seats[at], link: :connected(id), silent_since: now, outbox: Outbox() }
  Room { ..room, seats: room.seats.with_item_at(at, returner) }
}

spec fn has_overstayed(seat: Seat, now: MonotonicTime) -> Bool {
  seat.link is :away(kept_until, _) and now >= kept_until
}

spec fn dropped_before(a: Seat, b: Seat) -> Bool {
  a.link is :away(_, first) and b.link is :away(_, second) and first < second
}

// The clock

spec fn is_awaited(room: Room, name: Str) -> Bool {
  game = room.game else return false
  board = game.board
  any position, player in board.players {
    player.name == name
      and if board.phase is :dyeing { position == board.dyer } else { not player.is_ready }
  }
}

// Each step gets the full time when it begins, and nothing that's done during it buys any more.
spec fn keeps_time(before: Room, after: Room, now: MonotonicTime) -> Bool {
  game = after.game else return true
  after.turn_time == before.turn_time
    and if before.game is some(earlier) and is_same_step(earlier.board, game.board) {
      after.deadline == before.deadline
    } else {
      after.deadline == now + before.turn_time
    }
}

// If another step has begun, it has the full time from now.
spec fn gives_full_time(before: Room, after: Room, now: MonotonicTime) -> Bool {
  game = after.game else return true
  after.turn_time == before.turn_time
    and (after.deadline == now + before.turn_time
      or (before.game is some(earlier) and is_same_step(earlier.board, game.board)))
}

spec fn is_same_step(a: Board, b: Board) -> Bool {
  a.phase == b.phase
    and a.baths == b.baths
    and if a.phase is :dyeing { a.players[a.dyer].name == b.players[b.dyer].name }
}

// The same players have warnings, except for this one if they're forgiven.
spec fn keeps_warnings(before: Room, after: Room, name: Str, is_forgiven: Bool) -> Bool {
  every other: Text {
    after.warned.has(other) == (before.warned.has(other) and not (is_forgiven and other == name))
  }
}

spec fn is_marked(room: Room, name: Str) -> Bool {
  any mark in room.marks { mark.name == name }
}

spec fn is_just_marked(room: Room, name: Str, now: MonotonicTime) -> Bool {
  any mark in room.marks { mark.name == name and now <= mark.time + 5s }
}
