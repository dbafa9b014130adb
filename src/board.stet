// The part of a game that everyone may see: the motifs, the baths so far, and whose turn it is.
// It knows nothing of anyone's threads, so it can't give them away.
import ./color { Dye }
import ./motif { Motif }

pub const min_players = 2
pub const max_players = 5
const min_baths = 4

// Tying and dyeing alternate, once for each bath.
pub type Phase = tying | dyeing | sliding | woven

pub data Player { name: Text, is_ready: Bool = false }

// A position is an index into `players`. Those behind a player who leaves each move up one.
pub type Board {
  pub readonly motifs: List<Motif>,
  pub readonly players: List<Player>,
  pub readonly bath_count: Size,
  pub readonly baths: List<Dye> = [],
  pub readonly dyer: Size = 0,            // the position of the next to choose
  pub readonly first_dyer: Text? = none,  // who chose the first bath, even if they've since left
  pub readonly phase: Phase = :tying,
}
  claim @dyer < @players.size
  claim @baths.size <= @bath_count
  claim (@phase is :tying | :dyeing) == (@baths.size < @bath_count)
  // The game goes on to a bath, or to the weaving, exactly when everyone is ready.
  claim (@phase is :dyeing | :woven) == every player in @players { player.is_ready }

pub table TurnRefusal | advice: Str {
  not_tying           | "You can only tie and untie before a bath."
  not_sliding         | "You can only slide threads after the last bath."
  not_dyeing          | "A bath is chosen once everyone has finished tying."
  not_the_dyer        | "It isn't your turn to choose the bath."
  vat_is_resting      | "That vat was just used. Choose one of the others."
  already_ready       | "You've already said that you're ready."
}

pub fn Board.new(names: [Text], motifs: [Motif]) -> Board {
  require min_players <= names.size <= max_players
  claim result.players.size == names.size and result.dyer == 0 and result.baths.is_empty()
  claim result.motifs == motifs
  claim every position, player in result.players {
    player.name == names[position] and not player.is_ready
  }

  // There are at least four baths, and just enough more for everyone to choose equally often.
  claim 4 <= result.bath_count < 4 + names.size and result.bath_count % names.size == 0

  players = names.map(name => Player { name })
  Board { motifs, players, bath_count: min_baths.round_up(names.size) }
}

pub fn Board.position_of(self, name: Str) -> Size {
  claim result < @players.size and @players[result].name == name

  @players.find_where(player => player.name == name) else panic("only a player has a position")
}

// Whether the game can't go on until this player acts.
pub fn Board.is_waiting_for(self, position: Size) -> Bool {
  if @phase is :dyeing { position == @dyer } else { not @players[position].is_ready }
}

// A vat rests for one bath after it's used, which leaves the others two dyes to guess between.
pub fn Board.open_vats(self) -> List<Dye> { Dye.all.filter(dye => @baths.last() != dye) }

pub fn Board.check_may_tie(self, position: Size) {
  if @phase is not :tying { fail TurnRefusal.not_tying }
  if @players[position].is_ready { fail TurnRefusal.already_ready }
}

pub fn Board.check_may_slide(self, position: Size) {
  if @phase is not :sliding { fail TurnRefusal.not_sliding }
  if @players[position].is_ready { fail TurnRefusal.already_ready }
}

pub fn Board.mark_ready(edit self, position: Size) {
  claim fails == old @players[position].is_ready
  claim @players.size == old @players.size and @players[position].is_ready
  claim every other in 0..@players.size {
    if other != position { @players[other] == old @players[other] }
  }

  claim @baths == old @baths and @dyer == old @dyer
  claim is_same_game(old self, self)

  if @players[position].is_ready { fail TurnRefusal.already_ready }
  @players[position].is_ready = true
  @phase = phase_once_ready(@phase, @players)
}

pub fn Board.choose_bath(edit self, position: Size, dye: Dye) {
  claim succeeds == (old @phase is :dyeing and position == old @dyer and (old @baths).last() != dye)
  claim if fails { self == old self }
  claim if succeeds {
    @baths == old @baths + [dye] and @dyer == (position + 1) % @players.size
  }

  claim is_same_game(old self, self)

  if @phase is not :dyeing { fail TurnRefusal.not_dyeing }
  if position != @dyer { fail TurnRefusal.not_the_dyer }
  if not @open_vats().has(dye) { fail TurnRefusal.vat_is_resting }

  if @baths.is_empty() { @first_dyer = @players[position].name }
  @baths.push(dye)
  @dyer = (@dyer + 1) % @players.size
  @players = @players.map(player => Player { name: player.name })
  @phase = if @baths.size < @bath_count { :tying } else { :sliding }
}

// The others play on with the same number of baths, since they've tied with that number in mind.
pub fn Board.remove(edit self, position: Size) {
  require position < @players.size, @players.size > 1
  claim @players == (old @players)[..position] + (old @players)[position + 1..]
  claim @baths == old @baths and @bath_count == old @bath_count and @motifs == old @motifs

  // The dyer keeps their turn, or passes it to the next player if they're the one who left.
  claim @players[@dyer]
    == (old @players)[
      if position == old @dyer { (position + 1) % old @players.size } else { old @dyer }
    ]

  @players.remove(position)
  @dyer = if position < @dyer { @dyer - 1 } else { @dyer % @players.size }
  @phase = phase_once_ready(@phase, @players)
}

fn phase_once_ready(phase: Phase, players: [Player]) -> Phase {
  if not players.all(player => player.is_ready) { return phase }
  match phase {
    :tying | :dyeing => :dyeing
    :sliding | :woven => :woven
  }
}

// The same players have the same positions, and the motifs and the number of baths are the same.
pub spec fn is_same_game(before: Board, after: Board) -> Bool {
  after.motifs == before.motifs
    and after.bath_count == before.bath_count
    and after.players.size == before.players.size
    and every position, player in after.players { player.name == before.players[position].name }
}
