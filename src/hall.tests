import ./game { Move }
import ./helpers { key_in, without_own_key }

pub const home = Source(0)

// These also let hall/random_run.tests reach what's private to the hall.
pub fn run_clock(table_name: Str) { hurry(table_name, Clock.monotonic()) }

pub fn drop_connection(pass: Pass) { disconnect(pass.holder) }

pub fn give_up_seat(pass: Pass) { leave(pass.holder) }

pub fn has_seat(pass: Pass) -> Bool {
  Holder { table_name, name, id, .. } = pass.holder
  shared_state.read(Shared, hall => {
    hall.rooms.get(table_name) is some(room) and room.is_seated(name, id)
  })
}

pub fn key_count() -> Size { shared_state.read(Shared, hall => hall.tables_by_key.size()) }

pub fn kept_seat_count() -> Size { shared_state.read(Shared, hall => hall.kept_seats.size()) }

fn table_count() -> Size { shared_state.read(Shared, hall => hall.rooms.size()) }

pub fn key_sent_to(pass: Pass) -> SeatKey {
  SeatKey.parse(key_in(pass.take_output().text)) else panic("that's a key")
}

type Event = play(is_ann: Bool, move: Move) | time_passes | visitor_is_refused

// What's shown to whoever starts the second game, after these events in the first.
fn second_deal(seed: Int, events: [Event]) -> Text {
  with Shared = new(1m, seed) {
    ann = join("attic", "ann", home)
    bob = join("attic", "bob", home)
    ann.act(:start)
    for event in events {
      match event {
        :play(is_ann, move) => if is_ann { ann.act(:play(move)) } else { bob.act(:play(move)) }
        :time_passes => {
          _ = tasks.sleep(1m)
          run_clock("attic")
        }
        :visitor_is_refused => expect join("attic", "you", home) fails :name_is_you
      }
    }

    cy = join("loft", "cy", home)
    dee = join("loft", "dee", home)
    cy.act(:start)
    without_own_key(dee.take_output().text)
  }
}

test "nothing that happens in one game changes the next deal" (seed: Int, events: List<Event>) {
  deal = second_deal(seed, [])
  expect deal.contains("Motifs on offer")
  expect second_deal(seed, events) == deal
}

test "a table is forgotten once everyone has left, even in mid-game" with Shared = new(1m, 1) {
  passes: List<Pass> = [join("attic", "ann", home), join("attic", "bob", home)]
  if each(false, true) { passes[0].act(:start) }
  for pass in take passes {
    expect table_count() == 1
    _ = pass.quit()
  }

  expect table_count() == 0
}

test "a table that everyone has dropped from is kept for a turn time, if it has a game"
    with Shared = new(1m, 1) {
  var passes: List<Pass> = [join("attic", "ann", home), join("attic", "bob", home)]
  is_playing = each(false, true)
  if is_playing { passes[0].act(:start) }
  passes.clear()
  _ = tasks.sleep(1m - 1ms)
  run_clock("attic")
  expect table_count() == if is_playing { 1 } else { 0 }
  _ = tasks.sleep(1ms)
  run_clock("attic")
  expect table_count() == 0
  expect shared_state.read(Shared, hall => {
    hall.tables_by_key.is_empty() and hall.last_outputs.is_empty() and hall.kept_seats.is_empty()
  })
}

test "a seat that was given up has no hold on the next player of that name"
    with Shared = new(1m, 1) {
  old_ann = join("attic", "ann", home)
  leave(old_ann.holder)
  ann = join("attic", "ann", home)
  bob = join("attic", "bob", home)
  _ = ann.take_output()

  old_ann.act(:start)
  old_ann.reply("! That isn't a command.")
  leave(old_ann.holder)
  expect not ann.has_output()

  bob.act(:start)
  expect ann.take_output().text.starts_with("bob starts the game.")
}

test "a visitor waits for exactly twice the turn time, and the old connection can do nothing"
    with Shared = new(1m, 1) {
  var passes = ["ann", "bob", "cy", "dee", "eve"].map(name => join("attic", name, home))
  _ = tasks.sleep(2m - 1ms)
  expect join("attic", "fay", home) fails :table_full
  _ = tasks.sleep(1ms)
  fay = join("attic", "fay", home)
  ann = join("attic", "ann", home)
  _ = ann.take_output()

  passes[0].act(:start)
  passes[0].reply("! That isn't a command.")
  expect passes[0].take_output().text.ends_with("a visitor needed your seat.\n")
  _ = passes.remove(0)
  _ = passes.remove(0)
  expect shared_state.read(Shared, hall => hall.last_outputs.is_empty())
  expect not ann.has_output()

  fay.act(:look)
  expect fay.take_output().text.lines().reversed()[1] == "At table attic: cy, dee, eve, fay, ann."
}

// Starts a game of two at a new table, and Bob drops. Returns Ann's pass and Bob's key.
fn drop_at(table_name: Str, bobs_source: Source = home) -> (Pass, SeatKey) {
  ann = join(table_name, "ann", home)
  bob = join(table_name, "bob", bobs_source)
  ann.act(:start)
  (ann, key_sent_to(bob))
}

test "1,000 seats are kept, and another only once one of those is given back"
    with Shared = new(1m, 1) {
  games = List.filled_by(1000, number => drop_at("table{number}", Source(u64(number + 1))))
  expect games.all(game => game.0.take_output().text.contains("bob is cut off."))

  one_more = drop_at("attic")
  expect one_more.0.take_output().text.contains("bob has left.")
  expect rejoin(one_more.1, home) is none

  var passes = List<Pass>()  // These stay connected.
  if each(false, true) {
    passes.push(rejoin(games[0].1, home) else panic("the seat was kept"))
  } else {
    _ = tasks.sleep(1m)
    run_clock("table0")
  }

  for (table_name, news) in [("loft", "bob is cut off."), ("shed", "bob has left.")] {
    (ann, _) = drop_at(table_name)
    expect ann.take_output().text.contains(news)
    passes.push(ann)
  }
}
