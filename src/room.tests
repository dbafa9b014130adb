import ./draw { thread_letter }
import ./helpers { cloth_of, without_own_key }
import ./warp { Tie }

// These tests tell players apart by their names.
fn Room.sit(edit self, name: Str) {
  _ = @join(name, ConnectionId(0), SeatKey.draw(), Clock.monotonic())
}

// With few names, random steps often meet the same player.
type Name = ann | bob | cy
type Event = join(Name) | leave(Name) | act(Name, Action) | all_ready | time_passes

test "whatever has happened, a game ends by the clock alone" (events: List<Event>, seed: Int) {
  var room = Room("main", 1m), rng = random.new(seed), now = Clock.monotonic()
  for name in ["ann", "bob", "cy"] { room.sit(name) }
  room.act("ann", :start, now, edit rng)

  for event in events {
    seated = room.seats.map(seat => seat.name)
    match event {
      :join(who) => room.sit(who.name) catch _ {}
      :leave(who) => room.leave(who.name, now)
      :act(who, action) => if seated.has(who.name) { room.act(who.name, action, now, edit rng) }
      :all_ready => for name in seated { room.act(name, :play(:ready), now, edit rng) }
      :time_passes => {
        now += 40s
        _ = room.hurry(now, edit rng)
      }
    }

    if room.game is some(game) {
      expect game.board.players.map(player => player.name) == room.seats.map(seat => seat.name)
    }
  }

  // The longest game has six baths of two steps each, and then the slides.
  for _ in 0..13 {
    now += 1m
    _ = room.hurry(now, edit rng)
  }

  expect room.game is none
}

// Ends a step by the clock, except that whoever has been warned acts just in time.
fn Room.end_step(edit self, now: MonotonicTime, edit rng: Rng) {
  board = (@game else return).board
  for position, player in board.players {
    if board.is_waiting_for(position) and @warned.has(player.name) {
      @act(player.name, :play(late_move(board, edit rng)), now, edit rng)
    }
  }

  expect @hurry(now, edit rng).is_empty()
}

// Gives each of these players a warp that's unlike the others', as far as the step allows.
fn Room.work_in_secret(edit self, places: [Int], now: MonotonicTime, edit rng: Rng) {
  for place in places {
    tie = Tie { top: place, bottom: place, left: 3, right: 8 }
    for action in [Action.play(:tie(tie)), :play(:slide(place, 1)), :look] {
      @act("p{place}", action, now, edit rng)
    }
  }
}

// All that the viewer is told, if the leaver goes at one step of a game that runs on the clock.
fn told_before_weaving(count: Int, busy: [Int], viewer: Int, leaver: Int, stage: Int) -> Text {
  var room = Room("main", 1m), rng = random.new(1), now = Clock.monotonic(), told = ""
  for place in 0..count { room.sit("p{place}") }
  room.act("p0", :start, now, edit rng)
  for step in 0..=stage {
    room.work_in_secret(busy, now, edit rng)
    if step < stage {
      now += 1m
      room.end_step(now, edit rng)
    }

    told.add(room.take_output("p{viewer}").text)
  }

  room.leave("p{leaver}", now)
  room.act("p{viewer}", :look, now, edit rng)
  for place in 0..count { room.act("p{viewer}", :look_at("p{place}"), now, edit rng) }
  expect room.game is not none
  without_own_key(told + room.take_output("p{viewer}").text)
}

test "whoever leaves, and at whichever step, no seat is told of another's warp" {
  (count, sliding) = each((2, 8), (3, 12), (4, 8), (5, 10))
  viewer = each(0..count)
  leaver = (viewer + each(1..count)) % count
  stage = each(0, 3, sliding)  // tying, choosing the second bath, and sliding

  told = told_before_weaving(count, [viewer], viewer, leaver, stage)
  expect told.contains("Cords: (1) {thread_letter(viewer)} 4-9")
  expect told_before_weaving(count, List.filled_by(count, place => place), viewer, leaver, stage)
    == told
}

test "a late dyer's bath may be any of the open vats" {
  var room = Room("main", 1m), rng = random.new(1), now = Clock.monotonic(), drawn = Set<Dye>()
  for name in ["ann", "bob"] { room.sit(name) }
  for _ in 0..20 {
    room.act("ann", :start, now, edit rng)
    for name in ["ann", "bob"] { room.act(name, :play(:ready), now, edit rng) }
    for _ in 0..8 {
      if room.game?.board.baths.first() is some(dye) { drawn.add(dye) }
      now += 1m
      room.end_step(now, edit rng)
    }
  }

  expect drawn.size == 3
}

// How many of a game's steps a player stays for. The longest game has 13.
type Stay = Int where 0 <= it <= 20

test "only choosing the first bath sends a player to the end of the line" (games: [[Stay; 5]; 3]) {
  var room = Room("main", 1m), rng = random.new(1), now = Clock.monotonic(), line = List<Text>()
  names: [Text] = ["ann", "bob", "cy", "dee", "eve"]
  for stays in games {
    newcomers = names.filter(name => not line.has(name))
    for name in newcomers { room.sit(name) }
    line += newcomers
    room.act(line[0], :start, now, edit rng)

    var step = 0, first_chooser: Text? = none
    while room.game is not none {
      for at, name in names {
        if stays[at] != step { continue }
        room.leave(name, now)
        line.retain(other => other != name)
      }

      step += 1
      now += 1m
      room.end_step(now, edit rng)
      for name in line {
        told = room.take_output(name).text
        if first_chooser is none and told.contains("{name} chooses ") { first_chooser = name }
      }
    }

    line = line.filter(name => name != first_chooser) + line.filter(name => name == first_chooser)
    expect room.seats.map(seat => seat.name) == line
  }
}

// A table plays on for this many seconds, while everyone but `idler` makes random moves.
fn Room.play_on(edit self, seconds: Int, idler: Str, edit now: MonotonicTime, edit rng: Rng) {
  for _ in 0..seconds {
    now += 1s
    _ = @expire_seats(now, now)
    _ = @hurry(now, edit rng)
    name = rng.choice(@seats.map(seat => seat.name)) else return
    thread = rng.below(6)
    tie = Tie { top: thread, bottom: thread, left: rng.below(8), right: 8 }
    moves = [Move.tie(tie), :slide(thread, 1), :dye(Dye.all[rng.below(3)]), :ready]
    move = moves[rng.below(4)]
    if name != idler and rng.below(3) == 0 { @act(name, :play(move), now, edit rng) }
  }
}

test "a player who is back in time has what they'd have had by staying" (seed: Int) {
  var room = Room("main", 1m), rng = random.new(seed), now = Clock.monotonic()
  for name in ["ann", "bob", "cy"] { room.sit(name) }
  room.act("ann", :start, now, edit rng)
  loop {
    room.play_on(rng.below(30), "nobody", edit now, edit rng)
    if room.game is none or room.seats.all(seat => seat.name != "bob") { return }

    seconds = rng.below(60)
    var dropped = copy room, dropped_now = now, dropped_rng = copy rng
    var stayed = copy room, stayed_now = now
    dropped.cut_off("bob", now)
    dropped.play_on(seconds, "bob", edit dropped_now, edit dropped_rng)
    stayed.play_on(seconds, "bob", edit stayed_now, edit rng)
    if stayed.seats.any(seat => seat.name == "bob") {
      _ = dropped.rejoin("bob", ConnectionId(1), dropped_now)
    }

    expect dropped.game == stayed.game and dropped.roll_call() == stayed.roll_call()
    expect dropped.warned == stayed.warned and dropped.deadline == stayed.deadline
  }
}

// Everyone makes random ties or slides, and then does what the game is waiting for.
fn Room.play_step(edit self, now: MonotonicTime, edit rng: Rng) {
  board = (@game else panic("a game is under way")).board
  for position, player in board.players {
    if not board.is_waiting_for(position) { continue }
    for _ in 0..2 {
      (top, left) = (rng.below(4), rng.below(15))
      tie = Tie { top, bottom: top + 2, left, right: left + rng.below(2) }
      for move in [Move.untie(rng.below(5)), :tie(tie), :slide(rng.below(6), rng.below(5) - 2)] {
        @act(player.name, :play(move), now, edit rng)
      }
    }

    _ = @take_output(player.name)
    @act(player.name, :play(late_move(board, edit rng)), now, edit rng)
  }
}

// What the results should say of a cloth, going only by the text of its chart.
fn results_from_chart(chart: Str) -> Text {
  lines = chart.lines()
  rows = lines[2..8].map(line => line.split('|').list()[1].replace(" ", ""))
  expect rows.all(row => row.size == 12)
  cloth = draw.woven(cloth_of(rows.map(row => row[..])))
  motifs = lines[8..].map(line => "{line}\n").join("")
  "\n{lines[0].replace("threads score", "cloth scores")}\n{cloth}\n{motifs}\n"
}

test "a finished chart has the colors, score and motifs that the results gave" (seed: Int) {
  var room = Room("main", 1m), rng = random.new(seed)
  now = Clock.monotonic()
  for place in 0..3 + rng.below(3) { room.sit("p{place}") }
  for is_first_game in [true, false] {
    room.act("p0", :start, now, edit rng)
    room.play_step(now, edit rng)
    if is_first_game { room.leave("p1", now) }  // Those behind move up a seat.
    while room.is_playing() { room.play_step(now, edit rng) }

    results = room.take_output("p0").text
    for name in room.seats.map(seat => seat.name) {
      room.act("p0", :look_at(name), now, edit rng)
      chart = room.take_output("p0").text
      expect chart.starts_with("{name}'s threads") and results.contains(results_from_chart(chart))
    }
  }
}
