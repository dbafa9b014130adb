// What a table says, and why it refuses. screen.stet puts the game itself into words.
part of room

pub table JoinRefusal | advice: Str {
  name_is_you         | "You can't be called \"you\", since the others would think it meant them."
  name_taken          | "Someone at that table has that name. If it's you, rejoin with your key."
  table_full          | "That table is full. Try another: join NAME TABLE"
  game_under_way      | "That table is in the middle of a game. If you're in it, rejoin with your key, or else try another: join NAME TABLE"
}

// Why the table refuses a seated player. The board and the warp have their own reasons too.
table TableRefusal | advice: Str {
  already_started  | "The game has already started."
  too_few_players  | "A game needs at least two players."
  too_few_present  | "A game needs at least two players who aren't away."
  not_started      | "The game hasn't started."
  missed_step      | "Your ready came too late. Typing it again will count for this step."
  not_at_table     | "Nobody at this table has that name."
  no_chart         | "That player has no chart to show. They haven't played since they sat down."
  still_secret     | "Other players' threads are secret until the cloths are woven."
}

// Each of these is the last line on a connection that loses its seat.
const late_notice = "! You've lost your seat, because you ran out of time twice in a row."
const gave_way_notice = "! You've been silent for a long time, and a visitor needed your seat."
const replaced_notice = "! Another connection has taken over your seat, with your key."

const warning = "If you run out of time twice in a row, you'll lose your seat."

fn Room.arrival_news(self, name: Str, reader: Seat) -> Text {
  reminder = if reader.name == name { "{reader.key.reminder()}\n" } else { "" }
  "{name} sits down. {@roll_call()}\n{reminder}{@invitation()}"
}

fn departure_news(names: [Text], roll_call: Str) -> Text {
  names.map(name => "{name} has left. {roll_call}").join("\n")
}

fn Room.cut_off_news(self, name: Str) -> Text {
  "{name} is cut off. Their seat is kept for {@turn_time}."
}

fn Room.return_news(self, name: Str, reader: Str) -> Text {
  if reader == name { return @welcome_back(name) }

  // Between games, a return may be what lets the others start.
  if @game is none { "{name} is back.\n{@invitation()}" } else { "{name} is back." }
}

fn Room.welcome_back(self, name: Str) -> Text {
  var text = "Welcome back, {name}.\n"
  if @game is none and @seat(name).last_results is some(results) { text.add("{results}\n") }
  text.add(@overview(name))
  if @game is not none and @warned.has(name) { text.add("\n{warning}") }
  text
}

fn Room.start_news(self, name: Str, reader: Str, key: SeatKey) -> Text {
  """
    {name} starts the game. You have {@turn_time} for each step.
    {key.reminder()}
    {@overview(reader)}
    """
}

fn ready_news(name: Str) -> Text { "{name} is ready." }

fn bath_news(name: Str, dye: Dye) -> Text {
  "{name} chooses {dye.name}, and all the threads go into the vat."
}

fn lateness_news(name: Str) -> Text { "{name} has run out of time." }

// What one player is told when the game has moved, but isn't over.
fn progress_news(game: Game, before: Step, name: Str) -> Text {
  position = game.board.position_of(name)
  if game.board.phase is :dyeing { return screen.prompt(game.board, position) }
  if step_of(game) == before { return screen.waiting(game.board) }
  screen.overview(game.board, position, game.warp_of(position))
}

fn Room.overview(self, name: Str) -> Text {
  game = @game else return "{@roll_call()}\n{@invitation()}"
  position = game.board.position_of(name)
  screen.overview(game.board, position, game.warp_of(position))
}

fn Room.roll_call(self) -> Text {
  "At table {@name}: {@seats.map(seat => seat.name).join(", ")}."
}

fn Room.invitation(self) -> Text {
  if @has_enough_players() {
    "> When everyone is here, type: start"
  } else {
    "Waiting for another player."
  }
}
