// Puts the state of a game into words. Until the weaving, all that a player is shown comes from the
// board and from their own warp.
import ./board { Board }
import ./draw { thread_letter }
import ./game { Piece, winners }
import ./motif { Find }
import ./score { score, total }
import ./warp { Tie, Warp, slack }

// Everything that one player may know.
pub fn overview(board: Board, position: Size, warp: Warp) -> Text {
  """

    Motifs on offer, with their points in any color and in the prized one:
    {draw.offer(board.motifs)}

    {threads(board, warp)}
    {progress(board)}
    {prompt(board, position)}
    """
}

// A player's threads, what they have left to work with, and what they'd score as things stand.
pub fn threads(board: Board, warp: Warp) -> Text {
  supplies = if board.phase is :sliding { "Slides left: {warp.slides_left}." } else { cords(warp) }
  "{draw.chart(warp)}\n{supplies}\n{preview(score(warp.weave(), board.motifs))}"
}

fn cords(warp: Warp) -> Text {
  var entries = List<Text>()
  for index, cord in warp.cords {
    entries.push("({index + 1}) {cord.map(tie => describe_tie(tie)) else "spare"}")
  }

  "Cords: {entries.join("  ")}"
}

fn preview(finds: [Find]) -> Text {
  if finds.is_empty() { return "No motif shows yet." }
  names = finds.map(find => "{find.color.name} {find.motif.shape.name} {find.points()}")
  "As it stands you'd score {total(finds)}: {names.join(", ")}."
}

// Written as a player would type it, as in "a-c 5-6" or "b 7".
fn describe_tie(tie: Tie) -> Text {
  bundle = span("{thread_letter(tie.top)}", "{thread_letter(tie.bottom)}")
  "{bundle} {span("{tie.left + 1}", "{tie.right + 1}")}"
}

fn span(first: Str, last: Str) -> Text {
  if first == last { first } else { "{first}-{last}" }
}

// The baths that are done, and who is to choose the rest.
fn progress(board: Board) -> Text {
  done = board.baths.map(dye => "{dye.name}")
  to_come = List.filled_by(board.bath_count - done.size, ahead => {
    "({board.players[(board.dyer + ahead) % board.players.size].name})"
  })

  "Baths: {(done + to_come).join(" ")}"
}

// What the game is waiting for, as it concerns one player.
pub fn prompt(board: Board, position: Size) -> Text {
  if not board.is_waiting_for(position) { return waiting(board) }
  match board.phase {
    :tying => {
      dyer = if position == board.dyer { "You" } else { "{board.players[board.dyer].name}" }
      """
        {dyer} will choose {vats(board)} for bath {board.baths.size + 1} of {board.bath_count}.
        > Bind in secret (tie a-c 5-6, untie 1), and then type: ready
        """
    }
    :dyeing => "> Your turn to choose the bath: dye {vats(board)}"
    :sliding => "> The cords are off. Slide threads (slide b right 1), and then type: ready"
    :woven => panic("a finished game waits for nobody")
  }
}

pub fn waiting(board: Board) -> Text {
  if board.phase is :dyeing {
    return "Waiting for {board.players[board.dyer].name} to choose the bath."
  }

  names = board.players.filter(player => not player.is_ready).map(player => player.name)
  "Waiting for {names.join(", ")}."
}

fn vats(board: Board) -> Text {
  names = board.open_vats().map(dye => "{dye.name}")
  "{names[..names.size - 1].join(", ")} or {names[names.size - 1]}"
}

pub fn results(pieces: [Piece]) -> Text {
  var text = "\nThe cloths are woven.\n"
  for piece in pieces {
    text.add("\n{piece.weaver}'s cloth scores {total(piece.finds)}:\n{draw.woven(piece.cloth)}\n")
    for find in piece.finds { text.add("  {describe_find(find)}\n") }
  }

  scores = pieces.map(piece => "{piece.weaver} {total(piece.finds)}")
  names = winners(pieces)
  verdict = if names.size == 1 { "wins" } else { "share the win" }
  "{text}\nScores: {scores.join(", ")}. {names.join(" and ")} {verdict}!"
}

pub fn scored_chart(piece: Piece) -> Text {
  var text = "{piece.weaver}'s threads score {total(piece.finds)}:\n{draw.chart(piece.warp)}"
  for find in piece.finds { text.add("\n  {describe_find(find)}") }
  text
}

// Its place is given by the numbers along the top of the chart.
fn describe_find(find: Find) -> Text {
  shape = find.motif.shape
  top = Int(find.top)
  left = slack + find.left
  place = Tie { top, bottom: top + shape.height - 1, left, right: left + shape.width - 1 }
  bonus = if find.color == find.motif.prized { ", in the prized color" } else { "" }
  "{"{find.points()}".pad_start(2)} for the {find.color.name} {shape.name} at {describe_tie(place)}{bonus}"
}
