// One game: the board that everyone sees, and the warp that each player keeps secret.
import ./board { Board, is_same_game, max_players, min_players }
import ./color { Dye }
import ./motif { Find, Motif }
import ./score { is_best, score, total, worth }
import ./warp {
  Cloth, Cord, Thread, Tie, Warp, is_dipped, is_fresh, is_slid, is_tied, is_untied, slack,
}

pub type Move = tie(Tie) | untie(Cord) | slide(thread: Thread, distance: Int) | ready | dye(Dye)

// Keep `warps` private. A warp leaves this module only by way of `warp_of`, even in a piece.
pub type Game { pub readonly board: Board, warps: List<Warp> }
  claim @warps.size == @board.players.size

// A player's threads, the cloth that they make, and the motifs that count in it.
pub data Piece { weaver: Text, warp: Warp, cloth: Cloth, finds: List<Find> }

pub fn Game.new(names: [Text], motifs: [Motif]) -> Game {
  require min_players <= names.size <= max_players
  claim every warp in result.warps { is_fresh(warp) }

  Game { board: Board(names, motifs), warps: List.filled(names.size, Warp()) }
}

pub fn Game.warp_of(self, position: Size) -> read Warp { @warps[position] }

pub fn Game.play(edit self, position: Size, move: Move) {
  require position < @warps.size
  claim @warps.size == old @warps.size
  claim succeeds == is_rightful(old self, position, move)
  claim if fails { self == old self }

  // A warp belongs to a position, so a move that swapped two names would swap their secrets.
  claim is_same_game(old @board, @board)

  // Everyone enters every bath, and nothing else changes a color.
  claim every each in 0..@warps.size {
    if succeeds and move is :dye(dye) {
      is_dipped(old @warps[each], @warps[each], dye)
    } else {
      @warps[each].threads == old @warps[each].threads
    }
  }

  // A move does to the mover's warp what was asked, and no more.
  claim if succeeds and move is :tie(tie) { is_tied(old @warps[position], @warps[position], tie) }
  claim if succeeds and move is :untie(cord) {
    is_untied(old @warps[position], @warps[position], cord)
  }

  claim if succeeds and move is :slide(thread, distance) {
    is_slid(old @warps[position], @warps[position], thread, distance)
  }

  claim if move is :ready { @warps == old @warps }

  // Tying, untying and sliding leave no mark on the board.
  claim if move is not :dye(_) | :ready { @board == old @board }

  // A player says only for themselves that they're ready, and that doesn't pass the turn.
  claim if succeeds and move is :ready {
    @board.baths == old @board.baths
      and @board.dyer == old @board.dyer
      and every each, player in @board.players {
        player.is_ready == (each == position or old @board.players[each].is_ready)
      }
  }

  // A bath passes the turn to the next player, and everyone gets to tie or slide after it.
  claim if succeeds and move is :dye(dye) {
    @board.baths == old @board.baths + [dye]
      and @board.dyer == (position + 1) % @warps.size
      and every player in @board.players { not player.is_ready }
  }

  // Only a bath touches another player's warp, and then it leaves their ties for the next one.
  claim every other in 0..@warps.size {
    if other != position and move is not :dye(_) { @warps[other] == old @warps[other] }
  }

  claim every each in 0..@warps.size {
    if move is :dye(_) and @board.phase is :tying { @warps[each].cords == old @warps[each].cords }
  }

  // A bath slides nothing and costs no slide. After the last one, the cords come off.
  claim if succeeds and move is :dye(_) {
    every each, warp in @warps {
      warp.offsets == old @warps[each].offsets
        and warp.slides_left == old @warps[each].slides_left
        and if @board.phase is not :tying {
          every cord in warp.cords { cord is none }
        }
    }
  }

  match move {
    :tie(tie) => {
      @board.check_may_tie(position)
      @warps[position].tie(tie)
    }
    :untie(cord) => {
      @board.check_may_tie(position)
      @warps[position].untie(cord)
    }
    :slide(thread, distance) => {
      @board.check_may_slide(position)
      @warps[position].slide(thread, distance)
    }
    :ready => @board.mark_ready(position)
    :dye(dye) => {
      @board.choose_bath(position, dye)
      @warps = @warps.map(warp => after_bath(warp, dye, is_last: @board.phase is :sliding))
    }
  }
}

// When the rules allow a move. Nobody is dipped before they're ready, or gets to change a tie once
// the dye could be known, or slides a thread while a bath is still to come.
spec fn is_rightful(game: Game, position: Size, move: Move) -> Bool {
  require position < game.warps.size

  board = game.board
  warp = game.warps[position]
  is_working = not board.players[position].is_ready
  match move {
    :tie(_) => board.phase is :tying and is_working and any cord in warp.cords { cord is none }
    :untie(cord) => board.phase is :tying and is_working and warp.cords[cord] is not none
    :slide(thread, distance) => board.phase is :sliding
      and is_working
      and warp.slides_left > 0
      and (warp.offsets[thread] + distance).abs() <= slack
    :ready => is_working
    :dye(dye) => board.phase is :dyeing and position == board.dyer and board.baths.last() != dye
  }
}

fn after_bath(take warp: Warp, dye: Dye, is_last: Bool) -> Warp {
  warp.dip(dye)
  if is_last { warp.cut_cords() }
  warp
}

// A player who leaves takes their warp with them.
pub fn Game.remove(edit self, position: Size) {
  require position < @warps.size, @warps.size > 1
  claim @warps == (old @warps)[..position] + (old @warps)[position + 1..]
  claim @board.players == (old @board.players)[..position] + (old @board.players)[position + 1..]

  @board.remove(position)
  @warps.remove(position)
}

// Returns everyone's piece, in the order of their positions, or none while the game is still on.
pub fn Game.pieces(self) -> List<Piece>? {
  claim (result is not none) == (@board.phase is :woven)
  claim if result is some(pieces) {
    every piece in pieces { piece.finds == score(piece.cloth, @board.motifs) }
  }

  claim if result is some(pieces) {
    every piece in pieces { is_best(piece.finds, piece.cloth, @board.motifs) }
  }

  claim if result is some(pieces) {
    every position, piece in pieces {
      piece.weaver == @board.players[position].name and piece.warp == @warps[position]
    }
  }

  claim if result is some(pieces) {
    pieces.size == @warps.size
      and every position in 0..pieces.size { pieces[position].cloth == @warps[position].weave() }
  }

  if @board.phase is not :woven { return none }
  List.filled_by(@warps.size, position => @piece_of(position))
}

// What a player's threads would make as they stand. Until the weaving, it's as secret as they are.
pub fn Game.piece_of(self, position: Size) -> Piece {
  warp = @warp_of(position)
  cloth = warp.weave()
  Piece { weaver: @board.players[position].name, warp, cloth, finds: score(cloth, @board.motifs) }
}

// Players who tie for the highest score share the win.
pub fn winners(pieces: [Piece]) -> List<Text> {
  claim every name in result {
    any piece in pieces { piece.weaver == name and is_unbeaten(piece, pieces) }
  }

  claim every piece in pieces {
    if is_unbeaten(piece, pieces) { result.has(piece.weaver) }
  }

  // Somebody always wins.
  claim result.is_empty() == pieces.is_empty()

  prove if pieces.max_by(piece => worth(piece.finds)) is some(best) { is_unbeaten(best, pieces) }
  pieces
    .filter(piece => pieces.all(rival => total(rival.finds) <= total(piece.finds)))
    .map(piece => piece.weaver)
}

spec fn is_unbeaten(piece: Piece, pieces: [Piece]) -> Bool {
  not any rival in pieces { worth(rival.finds) > worth(piece.finds) }
}
