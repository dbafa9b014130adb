// Lines that several scenes expect. They're spelled out here, and not imported from the server, so
// that a change to its wording fails a test.

// Requests and news
pub const invitation = "> When everyone is here, type: start\n"
pub const your_turn = "> Your turn to choose the bath: dye red, yellow or blue\n"
pub const warning = "If you run out of time twice in a row, you'll lose your seat.\n"

pub fn reminder(key: Str) -> Text { "If you're cut off, connect again and type: rejoin {key}\n" }

// With a turn time of a minute.
pub fn cut_off(name: Str) -> Text { "{name} is cut off. Their seat is kept for 60s.\n" }

// Refusals
pub const not_a_command = "! That isn't a command. Type: help\n"
pub const no_room = "! That table is full. Try another: join NAME TABLE\n"
pub const no_such_key = "! That key opens no seat. Type rejoin and your key, or: join NAME\n"
pub const already_ready = "! You've already said that you're ready.\n"

pub const ready_missed_step =
  "! Your ready came too late. Typing it again will count for this step.\n"

pub const not_at_table = "! Nobody at this table has that name.\n"

pub const no_chart =
  "! That player has no chart to show. They haven't played since they sat down.\n"

pub const still_secret = "! Other players' threads are secret until the cloths are woven.\n"

// The last line on a connection that the server closes
pub const lost_to_clock = "! You've lost your seat, because you ran out of time twice in a row.\n"

pub const lost_to_visitor =
  "! You've been silent for a long time, and a visitor needed your seat.\n"

pub const taken_over = "! Another connection has taken over your seat, with your key.\n"
pub const idle_goodbye = "! You've been silent for too long. Goodbye.\n"
