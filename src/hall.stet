// The tables, which all connections share. A change runs on a draft, so if it fails or panics, the
// hall stays as it was and the other connections carry on.
import random { Rng }
import shared_state { SharedState, Table, Visitor }
import tasks
import ./outbox { Outbox }
import ./room { Action, Guest, GuestId, Room }
import ./seat_key { SeatKey }

const output_added = tasks.Notify.new()

pub shared port Shared = SharedState<Hall>

// A room lasts only while someone sits in it, and a last output only until its connection ends, so
// the listener's limit on connections bounds these.
pub type Hall {
  rooms: Table<Text, Room> = Table(),
  last_outputs: Table<GuestId, Outbox> = Table(),  // for those who have lost their seats
  guest_count: Int = 0,                            // how many have ever sat down
  turn_time: Duration,
  deals: Rng,  // Only a game's start draws from this, so a seed gives the same series of offers.
  lots: Rng,   // for late dyers' baths
}

fn Hall.visit_tables(edit self, edit visitor: Visitor) {
  @rooms.visit(edit visitor)
  @last_outputs.visit(edit visitor)
}

fn Hall.see_off(edit self, take guest: Guest) { @last_outputs.put(guest.id, guest.outbox) }

// The seed decides which motifs each game offers, and the baths that are drawn by lot.
pub fn new(turn_time: Duration, seed: Int) -> SharedState<Hall> {
  hall = Hall { turn_time, deals: random.stream(seed, 0), lots: random.stream(seed, 1) }
  shared_state.new(hall, Hall.visit_tables)
}

// The right to act as one player. However a connection ends, its Seat is dropped and so given up.
pub unique type Seat { table_name: Text, name: Text, id: GuestId }
  cleanup leave(table_name, name, id)

// Returns none if this guest no longer has their seat, whoever has their name now.
fn Hall.room_of(edit self, table_name: Str, name: Str, id: GuestId) -> edit Room? {
  edit room = try @rooms.get_to_edit(table_name)
  if room.is_seated(name, id) { room } else { none }
}

pub fn join(table_name: Str, name: Str) -> Seat {
  key = SeatKey.draw()
  given_id = shared_state.change(Shared, (hall, tx) => {
    id = GuestId(hall.guest_count)
    hall.guest_count += 1
    edit room = hall.rooms.get_or_insert(table_name, Room(table_name, hall.turn_time))
    if room.join(name, id, key, Clock.monotonic()) is some(unseated) { hall.see_off(unseated) }
    tx.wake_all(news_at(table_name))
    id
  })

  Seat { table_name, name, id: given_id }
}

fn leave(table_name: Str, name: Str, id: GuestId) {
  claim before Room.leave(room, leaver, _) { room.is_seated(leaver, id) }

  shared_state.change(Shared, (hall, tx) => {
    hall.last_outputs.remove(id)
    edit room = hall.room_of(table_name, name, id) else return
    room.leave(name, Clock.monotonic())
    if room.is_empty() { hall.rooms.remove(table_name) }
    tx.wake_all(news_at(table_name))
  })
}

// Runs until the server stops, and moves on each game that has waited too long for a player.
pub fn keep_time() {
  while tasks.sleep(1s) is :woke {
    now = Clock.monotonic()
    overdue =
      shared_state.read(Shared, hall => hall.rooms.keys_where((_, room) => room.is_overdue(now)))
    for table_name in overdue {
      tasks.isolated(() => hurry(table_name)) catch why {
        Log.line("a table couldn't be hurried: {why}")
      }
    }
  }
}

fn hurry(table_name: Str) {
  shared_state.change(Shared, (hall, tx) => {
    edit room = hall.rooms.get_to_edit(table_name) else return  // Everyone may just have left.
    unseated = room.hurry(Clock.monotonic(), edit hall.lots)
    if room.is_empty() { hall.rooms.remove(table_name) }
    for guest in take unseated { hall.see_off(guest) }
    tx.wake_all(news_at(table_name))
  })
}

fn news_at(table_name: Str) -> tasks.Notify { output_added.derive_from_text(table_name) }

// This is woken whenever the player may have been sent something.
pub fn Seat.news(self) -> tasks.Notify { news_at(@table_name) }

pub fn Seat.act(self, action: Action) {
  claim before Room.hear(room, name, _) { room.is_seated(name, @id) }
  claim before Room.act(room, name, _, _, _) { room.is_seated(name, @id) }

  shared_state.change(Shared, (hall, tx) => {
    edit room = hall.room_of(@table_name, @name, @id) else return
    now = Clock.monotonic()
    room.hear(@name, now)
    room.act(@name, action, now, edit hall.deals)
    tx.wake_all(@news())
  })
}

// Answers a line that asked nothing of the table.
pub fn Seat.reply(self, message: Str) {
  claim before Room.hear(room, name, _) { room.is_seated(name, @id) }
  claim before Room.tell(room, name, _) { room.is_seated(name, @id) }

  shared_state.change(Shared, (hall, _) => {
    edit room = hall.room_of(@table_name, @name, @id) else return
    room.hear(@name, Clock.monotonic())
    room.tell(@name, message)
  })
}

pub fn Seat.has_output(self) -> Bool {
  shared_state.read(Shared, hall => {
    hall.last_outputs.has(@id) or hall.rooms.at(@table_name).has_output(@name)
  })
}

// Once the seat is lost, this gives a closed outbox, which the caller should send and then stop.
pub fn Seat.take_output(self) -> Outbox {
  claim before Room.take_output(room, name) { room.is_seated(name, @id) }

  shared_state.change(Shared, (hall, _) => {
    edit room = hall.room_of(@table_name, @name, @id) else return hall.last_outputs.at(@id)
    room.take_output(@name)
  })
}
