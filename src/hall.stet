// The tables, which all connections share. A change runs on a draft, so if it fails or panics, the
// hall stays as it was and the other connections carry on.
part hall/clock

import random { Rng }
import shared_state { SharedState, Table, Tx, Visitor }
import tasks
import ./outbox { Outbox }
import ./room { Action, ConnectionId, Room, Seat }
import ./seat_key { SeatKey }
import ./timing

const max_kept_seats = 1000
const max_kept_per_source = 100
const output_added = tasks.Notify.new()

pub shared port Shared = SharedState<Hall>

// The network address that a connection comes from, or for IPv6 its /48.
pub type Source = distinct u64

// A room lasts only while someone has a seat in it, and a last output only until its connection
// ends, so the listener's limit on connections and `max_kept_seats` bound these.
pub type Hall {
  rooms: Table<Text, Room> = Table(),
  tables_by_key: Table<SeatKey, Text> = Table(),  // has a row for each seat
  // for connections that have lost their seats
  last_outputs: Table<ConnectionId, Outbox> = Table(),
  kept_seats: Table<SeatKey, Source> = Table(),  // where each away player dropped from
  connection_count: Int = 0,                     // how many connections have ever had a seat
  turn_time: Duration,
  deals: Rng,  // Only a game's start draws from this, so a seed gives the same series of offers.
  lots: Rng,   // for late dyers' baths
}

fn Hall.visit_tables(edit self, edit visitor: Visitor) {
  @rooms.visit(edit visitor)
  @tables_by_key.visit(edit visitor)
  @last_outputs.visit(edit visitor)
  @kept_seats.visit(edit visitor)
}

fn Hall.new_id(edit self) -> ConnectionId {
  @connection_count += 1
  ConnectionId(@connection_count - 1)
}

// Clears all that a seat leaves behind, whether it was given up, lost or taken over. What its
// connection had yet to be sent waits in `last_outputs`, until that connection leaves.
fn Hall.see_off(edit self, table_name: Str, take seat: Seat) {
  if @rooms.get(table_name) is some(room) and room.is_empty() { @rooms.remove(table_name) }
  @tables_by_key.remove(seat.key)
  match seat.link {
    :connected(id) => @last_outputs.put(id, seat.outbox)
    :away(_, _) => @kept_seats.remove(seat.key)
  }
}

// The seed decides which motifs each game offers, and the baths that are drawn by lot.
pub fn new(turn_time: Duration, seed: Int) -> SharedState<Hall> {
  hall = Hall { turn_time, deals: random.stream(seed, 0), lots: random.stream(seed, 1) }
  shared_state.new(hall, Hall.visit_tables)
}

// A connection, and the seat that it was given. It may have lost that seat since.
data Holder { table_name: Text, name: Text, id: ConnectionId, key: SeatKey, source: Source }

// A connection's right to act in one seat. However the connection ends, its Pass is dropped.
pub unique type Pass { holder: Holder } cleanup disconnect(holder)

// Returns none if this connection no longer has the seat, whoever has its name now.
fn Hall.room_of(edit self, holder: Holder) -> edit Room? {
  edit room = try @rooms.get_to_edit(holder.table_name)
  if room.is_seated(holder.name, holder.id) { room } else { none }
}

pub fn join(table_name: Str, name: Str, source: Source) -> Pass {
  key = SeatKey.draw()
  given_id = shared_state.change(Shared, (hall, tx) => {
    id = hall.new_id()
    edit room = hall.rooms.get_or_insert(table_name, Room(table_name, hall.turn_time))
    if room.join(name, id, key, Clock.monotonic()) is some(unseated) {
      hall.see_off(table_name, unseated)
    }

    hall.tables_by_key.put(key, table_name)
    tx.wake_all(news_at(table_name))
    id
  })

  Pass { holder: Holder { table_name, name, id: given_id, key, source } }
}

// Returns none if the key opens no seat.
pub fn rejoin(key: SeatKey, source: Source) -> Pass? {
  Pass { holder: try shared_state.change(Shared, (hall, tx) => hall.rejoin(edit tx, key, source)) }
}

fn Hall.rejoin(edit self, edit tx: Tx, key: SeatKey, source: Source) -> Holder? {
  claim before Room.rejoin(room, name, _, _) { room.owner_of(key) == name }

  table_name = copy try @tables_by_key.get(key)
  id = @new_id()
  edit room = @rooms.at_to_edit(table_name)
  name = room.owner_of(key) else panic("a key lasts only as long as its seat")
  former = room.rejoin(name, id, Clock.monotonic())

  // The seat as it was ends like any other, and the key then opens the new one.
  @see_off(table_name, former)
  @tables_by_key.put(key, table_name)
  tx.wake_all(news_at(table_name))
  Holder { table_name, name, id, key, source }
}

fn disconnect(holder: Holder) {
  if not keep_seat(holder) { leave(holder) }
}

// Returns whether the seat is kept for its player to come back to.
fn keep_seat(holder: Holder) -> Bool {
  claim before Room.cut_off(room, name, _) { room.is_seated(name, holder.id) }

  shared_state.change(Shared, (hall, tx) => {
    edit room = hall.room_of(holder) else return false
    if not room.is_playing() or hall.kept_seats.size() >= max_kept_seats { return false }
    kept_for_source = hall.kept_seats.count((_, source) => source == holder.source)
    if kept_for_source >= max_kept_per_source { return false }
    room.cut_off(holder.name, Clock.monotonic())
    hall.kept_seats.put(holder.key, holder.source)
    tx.wake_all(news_at(holder.table_name))
    true
  })
}

// Gives up the seat, unless it's already lost. Nothing more will be sent on this connection.
fn leave(holder: Holder) {
  claim before Room.leave(room, name, _) { room.is_seated(name, holder.id) }

  shared_state.change(Shared, (hall, tx) => {
    if edit hall.room_of(holder) is some(room) {
      seat = room.leave(holder.name, Clock.monotonic()) else panic("they have a seat")
      hall.see_off(holder.table_name, seat)
      tx.wake_all(news_at(holder.table_name))
    }

    hall.last_outputs.remove(holder.id)
  })
}

fn news_at(table_name: Str) -> tasks.Notify { output_added.derive_from_text(table_name) }

// This is woken whenever the player may have been sent something.
pub fn Pass.news(self) -> tasks.Notify { news_at(@holder.table_name) }

// Call this before serving a new connection. In a rush, it stays in its seat for a moment before it
// can leave again, which limits the news that the others are sent.
pub fn Pass.settle_in(self) {
  claim before Room.count_arrival(room, _) { room.is_seated(@holder.name, @holder.id) }

  is_calm = shared_state.change(Shared, (hall, _) => {
    edit room = hall.room_of(@holder) else return true
    room.count_arrival(Clock.monotonic())
  })

  if is_calm { return }

  // One that's replaced needn't wait, or a rush of those would fill the server.
  _ = @news().wait_until(timing.settling_time, () => {
    shared_state.read(Shared, hall => hall.last_outputs.has(@holder.id))
  })
}

pub fn Pass.act(self, action: Action) {
  claim before Room.hear(room, name, _) { room.is_seated(name, @holder.id) }
  claim before Room.act(room, name, _, _, _) { room.is_seated(name, @holder.id) }

  shared_state.change(Shared, (hall, tx) => {
    edit room = hall.room_of(@holder) else return
    now = Clock.monotonic()
    room.hear(@holder.name, now)
    leavers = room.act(@holder.name, action, now, edit hall.deals)
    for seat in take leavers { hall.see_off(@holder.table_name, seat) }
    tx.wake_all(@news())
  })
}

// Answers a line that asked nothing of the table.
pub fn Pass.reply(self, message: Str) {
  claim before Room.hear(room, name, _) { room.is_seated(name, @holder.id) }
  claim before Room.tell(room, name, _) { room.is_seated(name, @holder.id) }

  shared_state.change(Shared, (hall, _) => {
    edit room = hall.room_of(@holder) else return
    room.hear(@holder.name, Clock.monotonic())
    room.tell(@holder.name, message)
  })
}

// Gives up the seat at once, and returns what its connection had yet to be sent.
pub fn Pass.quit(take self) -> Outbox {
  output = @take_output()
  leave(@holder)
  @cancel_cleanup()
  output
}

pub fn Pass.has_output(self) -> Bool {
  shared_state.read(Shared, hall => {
    hall.last_outputs.has(@holder.id) or hall.rooms.at(@holder.table_name).has_output(@holder.name)
  })
}

// Once the seat is lost, this gives a closed outbox, which the caller should send and then stop.
pub fn Pass.take_output(self) -> Outbox {
  claim before Room.take_output(room, name) { room.is_seated(name, @holder.id) }

  shared_state.change(Shared, (hall, _) => {
    edit room = hall.room_of(@holder) else return hall.last_outputs.at(@holder.id)
    room.take_output(@holder.name)
  })
}
