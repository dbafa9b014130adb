// With few names, random steps often meet the same player.
type Name = ann | bob | cy
type Event = join(Name) | leave(Name) | act(Name, Action) | all_ready | time_passes

test "whatever has happened, a game ends by the clock alone" (events: List<Event>, seed: Int) {
  var room = Room("main", 1m), rng = random.new(seed), now = Clock.monotonic()
  for name in ["ann", "bob", "cy"] { room.join(name) }
  room.act("ann", :start, now, edit rng)

  for event in events {
    seated = room.guests.map(guest => guest.name)
    match event {
      :join(who) => room.join(who.name) catch _ {}
      :leave(who) => room.leave(who.name, now)
      :act(who, action) => if seated.has(who.name) { room.act(who.name, action, now, edit rng) }
      :all_ready => for name in seated { room.act(name, :play(:ready), now, edit rng) }
      :time_passes => {
        now += 40s
        room.hurry(now, edit rng)
      }
    }

    if room.game is some(game) {
      expect game.board.players.map(player => player.name) == room.guests.map(guest => guest.name)
    }
  }

  // The longest game has six baths of two steps each, and then the slides.
  for _ in 0..13 {
    now += 1m
    room.hurry(now, edit rng)
  }

  expect room.game is none
}
