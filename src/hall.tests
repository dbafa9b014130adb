import ./game { Move }

type Event = play(is_ann: Bool, move: Move) | time_passes | visitor_is_refused

// What's shown to whoever starts the second game, after these events in the first.
fn second_deal(seed: Int, events: [Event]) -> Text {
  with Shared = new(1m, seed) {
    ann = join("attic", "ann")
    bob = join("attic", "bob")
    ann.act(:start)
    for event in events {
      match event {
        :play(is_ann, move) => if is_ann { ann.act(:play(move)) } else { bob.act(:play(move)) }
        :time_passes => {
          _ = tasks.sleep(1m)
          hurry("attic")
        }
        :visitor_is_refused => expect join("attic", "ann") fails :name_taken
      }
    }

    cy = join("loft", "cy")
    dee = join("loft", "dee")
    cy.act(:start)
    dee.take_output().text
  }
}

test "nothing that happens in one game changes the next deal" (seed: Int, events: List<Event>) {
  deal = second_deal(seed, [])
  expect deal.contains("Motifs on offer")
  expect second_deal(seed, events) == deal
}

fn table_count() -> Size { shared_state.read(Shared, hall => hall.rooms.size()) }

test "a table is forgotten once everyone has left, even in mid-game" with Shared = new(1m, 1) {
  var seats: List<Seat> = [join("attic", "ann"), join("attic", "bob")]
  if each(false, true) { seats[0].act(:start) }
  _ = seats.pop()
  expect table_count() == 1
  _ = seats.pop()
  expect table_count() == 0
}

test "a seat that was given up has no hold on the next player of that name"
    with Shared = new(1m, 1) {
  old_ann = join("attic", "ann")
  leave("attic", "ann", old_ann.id)
  ann = join("attic", "ann")
  bob = join("attic", "bob")
  _ = ann.take_output()

  old_ann.act(:start)
  old_ann.tell("! That isn't a command.")
  leave("attic", "ann", old_ann.id)
  expect not ann.has_output()

  bob.act(:start)
  expect ann.take_output().text.starts_with("bob starts the game.")
}
