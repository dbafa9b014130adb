// A plain model of one table, for random_run.tests. It's written from the rules in README.md and
// NOTES.md, and uses none of the server's code. Times are in seconds, and the turn time is a
// minute.

pub data Sitter {
  connection: Int?,
  key_number: Int,  // the connection that first sat here
  name: Text,
  heard_at: Int,
  is_ready: Bool = false,
  was_late: Bool = false,
  was_woven: Bool = false,
  marked_at: Int? = none,  // when the clock marked them ready, until they next say it themselves
}

pub data Model {
  now: Int = 0,
  line: List<Sitter> = [],
  is_playing: Bool = false,
  baths_left: Int = 0,
  dyer: Int = 0,
  first_dyer: Text? = none,
  deadline: Int = 0,
  away: List<(Text, Int)> = [],  // who is away and until when, in the order of their drops
  last_woven: List<Text> = [],
  just_warned: List<Text> = [],
  just_woven: List<Text> = [],
}

pub fn Model.is_dyeing(self) -> Bool { @is_playing and @line.all(sitter => sitter.is_ready) }

pub fn Model.waits_for(self, at: Int) -> Bool {
  @is_playing and if @is_dyeing() { at == @dyer } else { not @line[at].is_ready }
}

pub fn Model.place_of(self, connection: Int) -> Int? {
  @line.find_where(sitter => sitter.connection == connection)
}

fn Model.place_by_name(self, name: Str) -> Int {
  @line.find_where(sitter => sitter.name == name) else panic("that player has a seat")
}

pub fn Model.join(edit self, connection: Int, name: Str) -> Bool {
  if @is_playing or @line.any(sitter => sitter.name == name) { return false }
  if @line.size == 5 {
    var quietest = 0
    for at, sitter in @line {
      if sitter.heard_at < @line[quietest].heard_at { quietest = at }
    }

    if @now < @line[quietest].heard_at + 120 { return false }
    @remove(quietest)
  }

  @line.push(Sitter { connection, key_number: connection, name, heard_at: @now })
  true
}

pub fn Model.drop(edit self, at: Int) {
  if not @is_playing { return @remove(at) }
  @line[at].connection = none
  @away.push((@line[at].name, @now + 60))
}

pub fn Model.rejoin(edit self, at: Int, connection: Int) {
  @line[at].connection = connection
  @line[at].heard_at = @now
  @away = @away.filter(((name, _)) => name != @line[at].name)
}

pub fn Model.remove(edit self, at: Int) {
  was_awaited = @waits_for(at)
  leaver = @line.remove(at)
  @away.retain(((name, _)) => name != leaver.name)
  if @line.is_empty() { @is_playing = false }
  if not @is_playing { return }
  @dyer = (if at < @dyer { @dyer - 1 } else { @dyer }) % @line.size
  if was_awaited and @is_dyeing() { @begin_step() }
}

fn Model.begin_step(edit self) {
  @deadline = @now + 60
  if @baths_left > 0 or not @is_dyeing() { return }
  @is_playing = false
  @just_woven = @line.map(sitter => sitter.name)
  @last_woven = @just_woven
  @line = @line.map(sitter => Sitter { ..sitter, heard_at: @now, was_woven: true })
  @line = @line.sorted_by(sitter => sitter.name == @first_dyer)
}

pub fn Model.start(edit self) {
  if @is_playing or @line.size - @away.size < 2 { return }
  @line.retain(sitter => sitter.connection is not none)
  @away = []
  @line =
    @line.map(sitter => Sitter { ..sitter, is_ready: false, was_late: false, marked_at: none })
  @is_playing = true
  @baths_left = [4, 6, 4, 5][@line.size - 2]
  @dyer = 0
  @first_dyer = none
  @begin_step()
}

// The player gets ready or chooses the bath, by themselves or by the clock.
pub fn Model.move(edit self, at: Int, is_late: Bool) {
  @line[at].was_late = is_late
  if @is_dyeing() {
    if @first_dyer is none { @first_dyer = @line[at].name }
    @baths_left -= 1
    @dyer = (at + 1) % @line.size
    for edit sitter in @line { sitter.is_ready = false }
    return @begin_step()
  }

  @line[at].is_ready = true
  if is_late { @line[at].marked_at = @now }
  if @is_dyeing() { @begin_step() }
}

pub fn Model.let_time_pass(edit self, seconds: Int) {
  @now += seconds
  for (name, until) in copy @away {
    if until <= @now { @remove(@place_by_name(name)) }
  }

  if @now < @deadline { return }
  var late = List<Sitter>()
  for at, sitter in @line {
    if @waits_for(at) { late.push(sitter) }
  }

  for sitter in late.sorted_by(sitter => not sitter.was_late) {
    at = @place_by_name(sitter.name)
    if sitter.was_late { @remove(at) } else { @move(at, is_late: true) }
  }

  if @is_playing {
    @just_warned = late.filter(each => not each.was_late).map(each => each.name)
  }
}

// How the answer to `look NAME` begins.
pub fn Model.answer_to_look(self, at: Int, name: Str) -> Text {
  sitter = @line.first_where(each => each.name == name) else return "! Nobody at this table"
  if @is_playing and name != @line[at].name { return "! Other players' threads are secret" }
  if @is_playing or sitter.was_woven { "{name}'s threads score" } else { "! That player has no" }
}
