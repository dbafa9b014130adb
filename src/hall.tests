import ./color { Dye }
import ./game { Move }
import ./helpers { key_in, without_own_key }

const home = Source(0)

type Event = play(is_ann: Bool, move: Move) | time_passes | visitor_is_refused

// What's shown to whoever starts the second game, after these events in the first.
fn second_deal(seed: Int, events: [Event]) -> Text {
  with Shared = new(1m, seed) {
    ann = join("attic", "ann", home)
    bob = join("attic", "bob", home)
    ann.act(:start)
    for event in events {
      match event {
        :play(is_ann, move) => if is_ann { ann.act(:play(move)) } else { bob.act(:play(move)) }
        :time_passes => {
          _ = tasks.sleep(1m)
          hurry("attic", Clock.monotonic())
        }
        :visitor_is_refused => expect join("attic", "you", home) fails :name_is_you
      }
    }

    cy = join("loft", "cy", home)
    dee = join("loft", "dee", home)
    cy.act(:start)
    without_own_key(dee.take_output().text)
  }
}

test "nothing that happens in one game changes the next deal" (seed: Int, events: List<Event>) {
  deal = second_deal(seed, [])
  expect deal.contains("Motifs on offer")
  expect second_deal(seed, events) == deal
}

fn table_count() -> Size { shared_state.read(Shared, hall => hall.rooms.size()) }

test "a table is forgotten once everyone has left, even in mid-game" with Shared = new(1m, 1) {
  passes: List<Pass> = [join("attic", "ann", home), join("attic", "bob", home)]
  if each(false, true) { passes[0].act(:start) }
  for pass in take passes {
    expect table_count() == 1
    _ = pass.quit()
  }

  expect table_count() == 0
}

test "a table that everyone has dropped from is kept for a turn time, if it has a game"
    with Shared = new(1m, 1) {
  var passes: List<Pass> = [join("attic", "ann", home), join("attic", "bob", home)]
  is_playing = each(false, true)
  if is_playing { passes[0].act(:start) }
  passes.clear()
  _ = tasks.sleep(1m - 1ms)
  hurry("attic", Clock.monotonic())
  expect table_count() == if is_playing { 1 } else { 0 }
  _ = tasks.sleep(1ms)
  hurry("attic", Clock.monotonic())
  expect table_count() == 0
  expect shared_state.read(Shared, hall => {
    hall.tables_by_key.is_empty() and hall.last_outputs.is_empty() and hall.kept_seats.is_empty()
  })
}

test "a seat that was given up has no hold on the next player of that name"
    with Shared = new(1m, 1) {
  old_ann = join("attic", "ann", home)
  leave(old_ann.holder)
  ann = join("attic", "ann", home)
  bob = join("attic", "bob", home)
  _ = ann.take_output()

  old_ann.act(:start)
  old_ann.reply("! That isn't a command.")
  leave(old_ann.holder)
  expect not ann.has_output()

  bob.act(:start)
  expect ann.take_output().text.starts_with("bob starts the game.")
}

test "a visitor waits for exactly twice the turn time, and the old connection can do nothing"
    with Shared = new(1m, 1) {
  var passes = ["ann", "bob", "cy", "dee", "eve"].map(name => join("attic", name, home))
  _ = tasks.sleep(2m - 1ms)
  expect join("attic", "fay", home) fails :table_full
  _ = tasks.sleep(1ms)
  fay = join("attic", "fay", home)
  ann = join("attic", "ann", home)
  _ = ann.take_output()

  passes[0].act(:start)
  passes[0].reply("! That isn't a command.")
  expect passes[0].take_output().text.ends_with("a visitor needed your seat.\n")
  _ = passes.remove(0)
  _ = passes.remove(0)
  expect shared_state.read(Shared, hall => hall.last_outputs.is_empty())
  expect not ann.has_output()

  fay.act(:look)
  expect fay.take_output().text.lines().reversed()[1] == "At table attic: cy, dee, eve, fay, ann."
}

// Starts a game of two at a new table, and Bob drops. Returns Ann's pass and Bob's key.
fn drop_at(table_name: Str, bobs_source: Source = home) -> (Pass, SeatKey) {
  ann = join(table_name, "ann", home)
  bob = join(table_name, "bob", bobs_source)
  ann.act(:start)
  (ann, key_sent_to(bob))
}

fn key_sent_to(pass: Pass) -> SeatKey {
  SeatKey.parse(key_in(pass.take_output().text)) else panic("that's a key")
}

test "1,000 seats are kept, and another only once one of those is given back"
    with Shared = new(1m, 1) {
  games = List.filled_by(1000, number => drop_at("table{number}", Source(u64(number + 1))))
  expect games.all(game => game.0.take_output().text.contains("bob is cut off."))

  one_more = drop_at("attic")
  expect one_more.0.take_output().text.contains("bob has left.")
  expect rejoin(one_more.1, home) is none

  var passes = List<Pass>()  // These stay connected.
  if each(false, true) {
    passes.push(rejoin(games[0].1, home) else panic("the seat was kept"))
  } else {
    _ = tasks.sleep(1m)
    hurry("table0", Clock.monotonic())
  }

  for (table_name, news) in [("loft", "bob is cut off."), ("shed", "bob has left.")] {
    (ann, _) = drop_at(table_name)
    expect ann.take_output().text.contains(news)
    passes.push(ann)
  }
}

// A plain model of who keeps a seat at one table, written from the rules in NOTES.md. Times are in
// seconds, and the turn time is a minute.
data Sitter {
  connection: Int?,
  key_number: Int,  // the connection that first sat here
  name: Text,
  heard_at: Int,
  is_ready: Bool = false,
  was_late: Bool = false,
  was_woven: Bool = false,
  marked_at: Int? = none,  // when the clock marked them ready, until they next say it themselves
}

type Model {
  now: Int = 0,
  line: List<Sitter> = [],
  is_playing: Bool = false,
  baths_left: Int = 0,
  dyer: Int = 0,
  first_dyer: Text? = none,
  deadline: Int = 0,
  away: List<(Text, Int)> = [],  // who is away and until when, in the order of their drops
  last_woven: List<Text> = [],
  just_warned: List<Text> = [],
  just_woven: List<Text> = [],
}

fn Model.is_dyeing(self) -> Bool { @is_playing and @line.all(sitter => sitter.is_ready) }

fn Model.waits_for(self, at: Int) -> Bool {
  @is_playing and if @is_dyeing() { at == @dyer } else { not @line[at].is_ready }
}

fn Model.place_of(self, connection: Int) -> Int? {
  @line.find_where(sitter => sitter.connection == connection)
}

fn Model.place_by_name(self, name: Str) -> Int {
  @line.find_where(sitter => sitter.name == name) else panic("that player has a seat")
}

fn Model.join(edit self, connection: Int, name: Str) -> Bool {
  if @is_playing or @line.any(sitter => sitter.name == name) { return false }
  if @line.size == 5 {
    var quietest = 0
    for at, sitter in @line {
      if sitter.heard_at < @line[quietest].heard_at { quietest = at }
    }

    if @now < @line[quietest].heard_at + 120 { return false }
    @remove(quietest)
  }

  @line.push(Sitter { connection, key_number: connection, name, heard_at: @now })
  true
}

fn Model.drop(edit self, at: Int) {
  if not @is_playing { return @remove(at) }
  @line[at].connection = none
  @away.push((@line[at].name, @now + 60))
}

fn Model.rejoin(edit self, at: Int, connection: Int) {
  @line[at].connection = connection
  @line[at].heard_at = @now
  @away = @away.filter(((name, _)) => name != @line[at].name)
}

fn Model.remove(edit self, at: Int) {
  was_awaited = @waits_for(at)
  leaver = @line.remove(at)
  @away.retain(((name, _)) => name != leaver.name)
  if @line.is_empty() { @is_playing = false }
  if not @is_playing { return }
  @dyer = (if at < @dyer { @dyer - 1 } else { @dyer }) % @line.size
  if was_awaited and @is_dyeing() { @begin_step() }
}

fn Model.begin_step(edit self) {
  @deadline = @now + 60
  if @baths_left > 0 or not @is_dyeing() { return }
  @is_playing = false
  @just_woven = @line.map(sitter => sitter.name)
  @last_woven = @just_woven
  @line = @line.map(sitter => Sitter { ..sitter, heard_at: @now, was_woven: true })
  @line = @line.sorted_by(sitter => sitter.name == @first_dyer)
}

fn Model.start(edit self) {
  if @is_playing or @line.size - @away.size < 2 { return }
  @line.retain(sitter => sitter.connection is not none)
  @away = []
  @line =
    @line.map(sitter => Sitter { ..sitter, is_ready: false, was_late: false, marked_at: none })
  @is_playing = true
  @baths_left = [4, 6, 4, 5][@line.size - 2]
  @dyer = 0
  @first_dyer = none
  @begin_step()
}

// The player gets ready or chooses the bath, by themselves or by the clock.
fn Model.move(edit self, at: Int, is_late: Bool) {
  @line[at].was_late = is_late
  if @is_dyeing() {
    if @first_dyer is none { @first_dyer = @line[at].name }
    @baths_left -= 1
    @dyer = (at + 1) % @line.size
    for edit sitter in @line { sitter.is_ready = false }
    return @begin_step()
  }

  @line[at].is_ready = true
  if is_late { @line[at].marked_at = @now }
  if @is_dyeing() { @begin_step() }
}

fn Model.pass(edit self, seconds: Int) {
  @now += seconds
  for (name, until) in copy @away {
    if until <= @now { @remove(@place_by_name(name)) }
  }

  if @now < @deadline { return }
  var late = List<Sitter>()
  for at, sitter in @line {
    if @waits_for(at) { late.push(sitter) }
  }

  for sitter in late.sorted_by(sitter => not sitter.was_late) {
    at = @place_by_name(sitter.name)
    if sitter.was_late { @remove(at) } else { @move(at, is_late: true) }
  }

  if @is_playing {
    @just_warned = late.filter(each => not each.was_late).map(each => each.name)
  }
}

// How the answer to `look NAME` begins.
fn Model.answer_to_look(self, at: Int, name: Str) -> Text {
  sitter = @line.first_where(each => each.name == name) else return "! Nobody at this table"
  if @is_playing and name != @line[at].name { return "! Other players' threads are secret" }
  if @is_playing or sitter.was_woven { "{name}'s threads score" } else { "! That player has no" }
}

type Line = nonsense | look_at_everyone | untie | start | dye | ready

// One connection types a line, which only counts while it has its seat.
fn type_line(edit model: Model, pass: Pass, connection: Int, line: Line) {
  place = model.place_of(connection)
  if place is some(at) { model.line[at].heard_at = model.now }
  match line {
    :nonsense => pass.reply("! That isn't a command.")
    :look_at_everyone => for number in 0..8 {
      pass.act(:look_at("p{number}"))
      if place is some(at) {
        expect pass.take_output().text.starts_with(model.answer_to_look(at, "p{number}"))
      }
    }
    :untie => pass.act(:play(:untie(0)))
    :start => {
      pass.act(:start)
      if place is not none { model.start() }
    }
    :dye => {
      for dye in [Dye.red, :blue] { pass.act(:play(:dye(dye))) }  // One of these vats is open.
      if place is some(at) and model.is_dyeing() and model.waits_for(at) { model.move(at, false) }
    }
    :ready => {
      pass.act(:play(:ready))
      at = place else return
      has_just_missed = model.line[at].marked_at is some(time) and model.now - time <= 5
      model.line[at].marked_at = none
      if not model.is_playing or model.line[at].is_ready { return }
      if not has_just_missed { return model.move(at, false) }
      expect pass.take_output().text.lines().last() is some(last) and last.contains("too late")
    }
  }
}

// A new connection tries a key, which opens its seat for as long as that lasts.
fn try_key(edit model: Model, edit passes: List<Pass>, key_number: Int, key: SeatKey) {
  at = model.line.find_where(sitter => sitter.key_number == key_number) else {
    expect rejoin(key, home) is none
    return
  }

  pass = rejoin(key, home) else panic("the key didn't open its seat")
  model.rejoin(at, passes.size)
  sitter = model.line[at]
  told = pass.take_output().text
  expect told.starts_with("Welcome back, {sitter.name}.\n")
  expect told.contains("twice in a row") == (model.is_playing and sitter.was_late)
  has_results = sitter.was_woven and not model.is_playing
  expect told.count("'s cloth") == if has_results { model.last_woven.size } else { 0 }
  passes.push(pass)
}

test "seats are kept and lost, and warnings given, as in a plain model" (seed: Int)
    with Shared = new(1m, 1) {
  var rng = random.new(seed), model = Model {}, passes = List<Pass>()
  var keys = Map<Int, SeatKey>()
  typing = 2 + rng.below(30)  // Some tables are much quieter than others.
  dropping = rng.below(4)     // At some, nobody is ever cut off.
  for _ in 0..600 {
    kind = rng.below(7 + typing + dropping) - dropping
    if 0 <= kind < 4 or passes.is_empty() {
      name = "p{rng.below(8)}"
      is_welcome = model.join(passes.size, name)
      pass: Pass? = join("attic", name, home) catch _ { none }
      expect (pass is not none) == is_welcome
      if take pass is some(given) {
        keys[passes.size] = key_sent_to(given)
        passes.push(given)
      }
    } else if kind < 0 and rng.below(3) == 0 {
      connection = pick_connection(model, passes, edit rng)
      disconnect(passes[connection].holder)
      if model.place_of(connection) is some(at) { model.drop(at) }
    } else if kind < 0 {
      // Most keys that are tried belong to a seat, and most of those to an away player.
      away = model.line.filter(sitter => sitter.connection is none)
      numbers = (model.line + away + away + away).map(sitter => sitter.key_number)
      any_number = keys.keys()[rng.below(keys.size)]
      number = rng.choice(numbers + [any_number]) else panic("there's a choice")
      try_key(edit model, edit passes, number, keys.get(number) else panic("it was sent"))
    } else if kind < 6 {
      // Most players are on time, or few games would get as far as the weaving.
      for sitter in copy model.line {
        if rng.below(4) == 0 or not model.is_playing { continue }
        connection = sitter.connection else continue
        line: Line = if model.is_dyeing() { :dye } else { :ready }
        type_line(edit model, passes[connection], connection, line)
      }

      let_time_pass(edit model, 30 * (1 + rng.below(2)))
    } else {
      connection = pick_connection(model, passes, edit rng)
      if kind > 6 {
        type_line(edit model, passes[connection], connection, Line.all[rng.below(Line.all.size)])
      } else if rng.below(4) == 0 {
        leave(passes[connection].holder)
        if model.place_of(connection) is some(at) { model.remove(at) }
      } else {
        let_time_pass(edit model, 4 + rng.below(3))
      }
    }

    expect_same_table(model, passes, keys)
    model.just_warned = []
    model.just_woven = []
  }
}

fn let_time_pass(edit model: Model, seconds: Int) {
  _ = tasks.sleep(seconds * 1s)
  hurry("attic", Clock.monotonic())
  model.pass(seconds)
}

// This may be a connection that has lost its seat.
fn pick_connection(model: Model, passes: [Pass], edit rng: Rng) -> Int {
  rng.choice(model.line.filter_map(sitter => sitter.connection) + [rng.below(passes.size)])
    else panic("there's a choice")
}

fn expect_same_table(model: Model, passes: [Pass], keys: Map<Int, SeatKey>) {
  counts = shared_state.read(Shared, hall => (hall.tables_by_key.size(), hall.kept_seats.size()))
  expect counts == (model.line.size, model.away.size)

  for connection, pass in passes {
    has_seat = shared_state.read(Shared, hall => {
      hall.rooms.get("attic") is some(room) and room.is_seated(pass.holder.name, pass.holder.id)
    })

    expect has_seat == (model.place_of(connection) is not none)
    at = model.place_of(connection) else continue
    told = pass.take_output().text
    key = keys.get(model.line[at].key_number) else panic("it was sent")
    expect told.count("rejoin") == told.count(key.reminder())
    expect not told.contains("too late")

    // A dyer who hears where the game stands is asked to choose, and nobody else is.
    if model.is_dyeing()
        and told.lines().last_where(line => line.contains("the bath")) is some(line) {
      expect line.starts_with("> Your turn") == model.waits_for(at)
    }

    expect not told.contains("Waiting for {pass.holder.name} to")
    expect told.count("twice in a row") == model.just_warned.count(name => name == pass.holder.name)
    expect told.count("'s cloth") == model.just_woven.size
    for name in model.just_woven { expect told.contains("{name}'s cloth") }
  }
}
