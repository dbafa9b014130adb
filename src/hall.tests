import ./game { Move }

type Event = play(is_ann: Bool, move: Move) | time_passes | visitor_is_refused

// What's shown to whoever starts the second game, after these events in the first.
fn second_deal(seed: Int, events: [Event]) -> Text {
  with Shared = new(1m, seed) {
    ann = join("attic", "ann")
    bob = join("attic", "bob")
    ann.act(:start)
    for event in events {
      match event {
        :play(is_ann, move) => if is_ann { ann.act(:play(move)) } else { bob.act(:play(move)) }
        :time_passes => {
          _ = tasks.sleep(1m)
          hurry("attic")
        }
        :visitor_is_refused => expect join("attic", "you") fails :name_is_you
      }
    }

    cy = join("loft", "cy")
    dee = join("loft", "dee")
    cy.act(:start)
    dee.take_output().text
  }
}

test "nothing that happens in one game changes the next deal" (seed: Int, events: List<Event>) {
  deal = second_deal(seed, [])
  expect deal.contains("Motifs on offer")
  expect second_deal(seed, events) == deal
}

fn table_count() -> Size { shared_state.read(Shared, hall => hall.rooms.size()) }

test "a table is forgotten once everyone has left, even in mid-game" with Shared = new(1m, 1) {
  var seats: List<Seat> = [join("attic", "ann"), join("attic", "bob")]
  if each(false, true) { seats[0].act(:start) }
  _ = seats.pop()
  expect table_count() == 1
  _ = seats.pop()
  expect table_count() == 0
}

test "a seat that was given up has no hold on the next player of that name"
    with Shared = new(1m, 1) {
  old_ann = join("attic", "ann")
  leave("attic", "ann", old_ann.id)
  ann = join("attic", "ann")
  bob = join("attic", "bob")
  _ = ann.take_output()

  old_ann.act(:start)
  old_ann.reply("! That isn't a command.")
  leave("attic", "ann", old_ann.id)
  expect not ann.has_output()

  bob.act(:start)
  expect ann.take_output().text.starts_with("bob starts the game.")
}

test "a visitor waits for exactly twice the turn time, and the old connection can do nothing"
    with Shared = new(1m, 1) {
  var seats = ["ann", "bob", "cy", "dee", "eve"].map(name => join("attic", name))
  _ = tasks.sleep(2m - 1ms)
  expect join("attic", "fay") fails :table_full
  _ = tasks.sleep(1ms)
  fay = join("attic", "fay")
  ann = join("attic", "ann")
  _ = ann.take_output()

  seats[0].act(:start)
  seats[0].reply("! That isn't a command.")
  expect seats[0].take_output().text.ends_with("a visitor needed your seat.\n")
  _ = seats.remove(0)
  _ = seats.remove(0)
  expect shared_state.read(Shared, hall => hall.last_outputs.is_empty())
  expect not ann.has_output()

  fay.act(:look)
  expect fay.take_output().text.lines().reversed()[1] == "At table attic: cy, dee, eve, fay, ann."
}

test "a table is forgotten once the clock has taken every seat" with Shared = new(1m, 1) {
  seats: List<Seat> = [join("attic", "ann"), join("attic", "bob")]
  seats[0].act(:start)
  for _ in 0..3 {
    expect table_count() == 1
    _ = tasks.sleep(1m)
    hurry("attic")
  }

  expect table_count() == 0
  for seat in seats { expect seat.has_output() and seat.take_output().is_closed }
}
