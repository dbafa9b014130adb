// Keeping the seat of a player who is cut off, until they come back or it has to go.
part of room

// Keeps the seat of a player whose connection has ended.
pub fn Room.cut_off(edit self, name: Str, now: MonotonicTime) {
  claim self == Room { ..old self, seats: @seats, drop_count: old @drop_count + 1 }
  claim keeps_line(old @seats, @seats, name)
  claim @seat(name).link is :away(kept_until, drop)
    and kept_until == now + @turn_time
    and drop == old @drop_count

  edit seat = @seat(name)
  seat.link = :away(now + @turn_time, @drop_count)
  seat.outbox = Outbox.closed()
  @drop_count += 1
  @tell_everyone(@cut_off_news(name))
}

// Gives a player's seat to a new connection. Returns the seat as its old connection leaves it.
pub fn Room.rejoin(edit self, name: Str, id: ConnectionId, now: MonotonicTime) -> Seat {
  claim changes_only_seats(old self, self)
  claim keeps_line(old @seats, @seats, name)

  // The seat now answers to the new connection and no other.
  claim every each: ConnectionId { @is_seated(name, each) == (each == id) }
  claim @seat(name).silent_since == now
  claim result.link == (old self).seat(name).link and result.outbox.is_closed

  // The others hear nothing, unless the player was away.
  claim if result.link is :connected(_) {
    every at, seat in @seats { seat.name == name or seat == old @seats[at] }
  }

  spec untold = reseated(old self, name, id, now)
  claim every at, seat in @seats {
    if result.is_away() {
      is_told(untold.seats[at], seat, untold.return_news(name, seat.name))
    } else if (old @seats).find_where(each => each.name == name) == at {
      is_told(untold.seats[at], seat, untold.welcome_back(name))
    } else {
      seat == untold.seats[at]
    }
  }

  var former = @seat(name)
  former.outbox.close(replaced_notice)
  @seat(name) = Seat { ..former, link: :connected(id), silent_since: now, outbox: Outbox() }
  prove identical(self, untold)
  if former.is_away() {
    @announce((room, reader) => room.return_news(name, reader.name))
  } else {
    @tell(name, @welcome_back(name))
  }

  former
}

// Returns the away player whose seat is the next to have run out, if any has.
pub fn Room.overstayer(self, now: MonotonicTime) -> Text? {
  claim (result is not none) == any seat in @seats { has_overstayed(seat, now) }
  claim if result is some(name) {
    any seat in @seats {
      seat.name == name and has_overstayed(seat, now) and every other in @seats {
        if has_overstayed(other, now) { not dropped_before(other, seat) }
      }
    }
  }

  overstayers = @seats.filter_map(seat => {
    :away(kept_until, drop) = seat.link else return none
    if now >= kept_until { (drop, seat.name) } else { none }
  })

  overstayers.min()?.1
}

// Returns the players whose seats had run out at `due_by`, and who have now left.
pub fn Room.expire_seats(edit self, due_by: MonotonicTime, now: MonotonicTime) -> List<Seat> {
  require due_by <= now
  claim before Room.leave(room, name, _) { room.overstayer(due_by) == name }
  claim never uses Room.remove_seat except [Room.leave]
  claim every seat in @seats { not has_overstayed(seat, due_by) }

  var leavers = List<Seat>()
  while @overstayer(due_by) is some(name) {
    leavers.push(@leave(name, now) else panic("an away player has a seat"))
  }

  leavers
}

fn Room.remove_away_seats(edit self) -> List<Seat> {
  claim self == Room { ..old self, seats: @seats }
  claim result == (old @seats).filter(seat => seat.is_away())
  spec stayers = Room { ..old self, seats: (old @seats).filter(seat => not seat.is_away()) }
  claim names_of(@seats) == names_of(stayers.seats)
  claim @seats.size == stayers.seats.size and every at, seat in @seats {
    if result.is_empty() {
      seat == stayers.seats[at]
    } else {
      is_told(
        stayers.seats[at],
        seat,
        departure_news(result.map(leaver => leaver.name), stayers.roll_call()),
      )
    }
  }

  leavers = @seats.filter(seat => seat.is_away())
  if leavers.is_empty() { return [] }
  @seats.retain(seat => not seat.is_away())
  @tell_everyone(departure_news(leavers.map(seat => seat.name), @roll_call()))
  leavers
}
