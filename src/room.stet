// One table: who sits there, and what each of them is told.
import ./outbox { Outbox }

const max_players = 5

type Guest { name: Text, outbox: Outbox = Outbox() }

pub type Room { name: Text, guests: List<Guest> = [] }

pub table JoinRefusal | advice: Str {
  name_taken          | "Someone at that table has that name."
  table_full          | "That table is full. Try another: join NAME TABLE"
}

pub fn Room.new(name: Str) -> Room { Room { name } }

pub fn Room.is_empty(self) -> Bool { @guests.is_empty() }

pub fn Room.join(edit self, name: Str) {
  if @guests.any(guest => guest.name == name) { fail JoinRefusal.name_taken }
  if @guests.size >= max_players { fail JoinRefusal.table_full }
  @guests.push(Guest { name })
  @tell_everyone("{name} sits down. {@roll_call()}")
}

pub fn Room.leave(edit self, name: Str) {
  @guests.retain(guest => guest.name != name)
  @tell_everyone("{name} has left. {@roll_call()}")
}

fn Room.roll_call(self) -> Text {
  "At table {@name}: {@guests.map(guest => guest.name).join(", ")}."
}

fn Room.guest(self, name: Str) -> edit Guest {
  @guests.first_where(guest => guest.name == name) else panic("only a seated player acts")
}

pub fn Room.tell(edit self, name: Str, message: Str) { @guest(name).outbox.add(message) }

fn Room.tell_everyone(edit self, message: Str) {
  for edit guest in @guests { guest.outbox.add(message) }
}

pub fn Room.has_output(self, name: Str) -> Bool { not @guest(name).outbox.text.is_empty() }

pub fn Room.take_output(edit self, name: Str) -> Outbox {
  replace(edit @guest(name).outbox, Outbox())
}
