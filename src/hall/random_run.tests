// Makes random things happen at one table, and to the plain model, and compares the two after each.
import random { Rng }
import tasks
import ../color { Dye }
import ../hall {
  Pass, Shared, drop_connection, give_up_seat, has_seat, home, kept_seat_count, key_count,
  key_sent_to, run_clock,
}
import ../seat_key { SeatKey }
import ./model { Model }

const name_count = 8

type Event =
  | visitor_joins
  | line_is_typed
  | step_is_played
  | moment_passes
  | player_quits
  | connection_drops
  | key_is_tried

type Line = nonsense | look_at_everyone | untie | start | dye | ready

// A connection's number is its index in `passes`.
type Run {
  rng: Rng,
  model: Model = Model {},
  passes: List<Pass> = [],
  keys: Map<Int, SeatKey> = Map(),  // by the connection that was first sent each
}

test "seats, keys, warnings, late readies, prompts, results and charts agree with a plain model" (
  seed: Int,
) with Shared = hall.new(1m, 1) {
  var run = Run { rng: random.new(seed) }
  events = draw_mix(edit run.rng)
  run.visitor_joins()
  run.expect_same_table()
  for _ in 0..600 {
    match run.rng.choice(events) else panic("there's a choice") {
      :visitor_joins => run.visitor_joins()
      :line_is_typed => run.line_is_typed()
      :step_is_played => run.step_is_played()
      :moment_passes => run.moment_passes()
      :player_quits => run.player_quits()
      :connection_drops => run.connection_drops()
      :key_is_tried => run.key_is_tried()
    }

    run.expect_same_table()
  }
}

// The events for one run to choose from, each repeated by how likely it is.
fn draw_mix(edit rng: Rng) -> List<Event> {
  typing = 2 + rng.below(30)  // Some tables are much quieter than others.
  dropping = rng.below(4)     // At some, nobody is ever cut off.
  Event.all.flat_map(event => {
    weight = match event {
      :visitor_joins => 48
      :line_is_typed => 12 * typing
      :step_is_played => 24
      :moment_passes => 9
      :player_quits => 3
      :connection_drops => 4 * dropping
      :key_is_tried => 8 * dropping
    }

    List.filled(weight, event)
  })
}

fn Run.visitor_joins(edit self) {
  name = "p{@rng.below(name_count)}"
  is_welcome = @model.join(@passes.size, name)
  pass: Pass? = hall.join("attic", name, home) catch _ { none }
  expect (pass is not none) == is_welcome
  if take pass is some(given) {
    @keys[@passes.size] = key_sent_to(given)
    @passes.push(given)
  }
}

fn Run.line_is_typed(edit self) {
  connection = @pick_connection()
  line = Line.all[@rng.below(Line.all.size)]
  @type_line(connection, line)
}

// Most players are on time, or few games would get as far as the weaving. Then half or all of a
// turn time passes.
fn Run.step_is_played(edit self) {
  for sitter in copy @model.line {
    if @rng.below(4) == 0 or not @model.is_playing { continue }
    connection = sitter.connection else continue
    @type_line(connection, if @model.is_dyeing() { :dye } else { :ready })
  }

  seconds = 30 * (1 + @rng.below(2))
  @let_time_pass(seconds)
}

// This falls just inside or just outside the five seconds for a late `ready`.
fn Run.moment_passes(edit self) {
  seconds = 4 + @rng.below(3)
  @let_time_pass(seconds)
}

fn Run.player_quits(edit self) {
  connection = @pick_connection()
  give_up_seat(@passes[connection])
  if @model.place_of(connection) is some(at) { @model.remove(at) }
}

fn Run.connection_drops(edit self) {
  connection = @pick_connection()
  drop_connection(@passes[connection])
  if @model.place_of(connection) is some(at) { @model.drop(at) }
}

// A new connection tries a key, which opens its seat for as long as that lasts.
fn Run.key_is_tried(edit self) {
  key_number = @pick_key()
  key = @keys.get(key_number) else panic("it was sent")
  at = @model.line.find_where(sitter => sitter.key_number == key_number) else {
    expect hall.rejoin(key, home) is none
    return
  }

  pass = hall.rejoin(key, home) else panic("the key didn't open its seat")
  @model.rejoin(at, @passes.size)
  sitter = @model.line[at]
  told = pass.take_output().text
  expect told.starts_with("Welcome back, {sitter.name}.\n")
  expect told.contains("twice in a row") == (@model.is_playing and sitter.was_late)
  has_results = sitter.was_woven and not @model.is_playing
  expect told.count("'s cloth") == if has_results { @model.last_woven.size } else { 0 }
  @passes.push(pass)
}

// This may be a connection that has lost its seat.
fn Run.pick_connection(edit self) -> Int {
  any_connection = @rng.below(@passes.size)
  @rng.choice(@model.line.filter_map(sitter => sitter.connection) + [any_connection])
    else panic("there's a choice")
}

// Most keys that are tried belong to a seat, and most of those to an away player.
fn Run.pick_key(edit self) -> Int {
  away = @model.line.filter(sitter => sitter.connection is none)
  numbers = (@model.line + away + away + away).map(sitter => sitter.key_number)
  any_number = @keys.keys()[@rng.below(@keys.size)]
  @rng.choice(numbers + [any_number]) else panic("there's a choice")
}

// A line only counts while its connection has a seat.
fn Run.type_line(edit self, connection: Int, line: Line) {
  pass = @passes[connection]
  place = @model.place_of(connection)
  if place is some(at) { @model.line[at].heard_at = @model.now }
  match line {
    :nonsense => pass.reply("! That isn't a command.")
    :look_at_everyone => for number in 0..name_count {
      pass.act(:look_at("p{number}"))
      if place is some(at) {
        expect pass.take_output().text.starts_with(@model.answer_to_look(at, "p{number}"))
      }
    }
    :untie => pass.act(:play(:untie(0)))
    :start => {
      pass.act(:start)
      if place is not none { @model.start() }
    }
    :dye => {
      for dye in [Dye.red, :blue] { pass.act(:play(:dye(dye))) }  // One of these vats is open.
      at = place else return
      if @model.is_dyeing() and @model.waits_for(at) { @model.move(at, is_late: false) }
    }
    :ready => {
      pass.act(:play(:ready))
      at = place else return
      has_just_missed = @model.line[at].marked_at is some(time) and @model.now - time <= 5
      @model.line[at].marked_at = none
      if not @model.is_playing or @model.line[at].is_ready { return }
      if not has_just_missed { return @model.move(at, is_late: false) }
      expect pass.take_output().text.lines().last() is some(last) and last.contains("too late")
    }
  }
}

fn Run.let_time_pass(edit self, seconds: Int) {
  _ = tasks.sleep(seconds * 1s)
  run_clock("attic")
  @model.let_time_pass(seconds)
}

fn Run.expect_same_table(edit self) {
  expect key_count() == @model.line.size and kept_seat_count() == @model.away.size
  for connection, pass in @passes {
    place = @model.place_of(connection)
    expect has_seat(pass) == (place is not none)
    if place is some(at) { @expect_right_news(at, pass.take_output().text) }
  }

  @model.just_warned = []
  @model.just_woven = []
}

// Checks what the player at this place in the line was told of the latest event.
fn Run.expect_right_news(self, at: Int, told: Str) {
  sitter = @model.line[at]
  key = @keys.get(sitter.key_number) else panic("it was sent")
  expect told.count("rejoin") == told.count(key.reminder())
  expect not told.contains("too late")

  // A dyer who hears where the game stands is asked to choose, and nobody else is.
  prompt = told.lines().last_where(line => line.contains("the bath"))
  if @model.is_dyeing() and prompt is some(line) {
    expect line.starts_with("> Your turn") == @model.waits_for(at)
  }

  expect not told.contains("Waiting for {sitter.name} to")
  expect told.count("twice in a row") == @model.just_warned.count(name => name == sitter.name)
  expect told.count("'s cloth") == @model.just_woven.size
  for name in @model.just_woven { expect told.contains("{name}'s cloth") }
}
