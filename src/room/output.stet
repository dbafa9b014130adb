// Queues text for the players. Each seat's own connection takes it from there.
part of room

pub fn Room.tell(edit self, name: Str, message: Str) {
  claim changes_only_seats(old self, self)
  claim every at, seat in @seats {
    if (old @seats).find_where(each => each.name == name) == at {
      is_told(old @seats[at], seat, message)
    } else {
      seat == old @seats[at]
    }
  }

  @seat(name).outbox.add(message)
}

fn Room.tell_everyone(edit self, message: Str) {
  claim changes_only_seats(old self, self)
  claim every at, seat in @seats { is_told(old @seats[at], seat, message) }

  for edit seat in @seats { seat.outbox.add(message) }
}

// Tells each player what `news_for` makes of the table and their seat.
fn Room.announce(edit self, news_for: pure fn(Room, Seat) -> Text) {
  claim changes_only_seats(old self, self)
  claim every at, seat in @seats {
    is_told(old @seats[at], seat, news_for(old self, old @seats[at]))
  }

  @tell_each(@seats.map(seat => news_for(self, seat)))
}

// There's one message for each seat, in the order of the line.
fn Room.tell_each(edit self, messages: [Text]) {
  require messages.size == @seats.size
  claim changes_only_seats(old self, self)
  claim every at, seat in @seats { is_told(old @seats[at], seat, messages[at]) }

  for at, edit seat in @seats { seat.outbox.add(messages[at]) }
}

pub fn Room.has_output(self, name: Str) -> Bool { not @seat(name).outbox.text.is_empty() }

pub fn Room.take_output(edit self, name: Str) -> Outbox {
  replace(edit @seat(name).outbox, Outbox())
}
