// The rules, as the `help` command gives them.
import ./color { Color, Dye, mix }
import ./warp { cord_count, slack, slide_count, thread_count }

const column_width = 8

pub fn text() -> Text {
  """
    You have {thread_count} white threads. Make the motifs on offer show between the bars.
    TIE    Before each bath, everyone binds in secret. You have {cord_count} cords, and each
           binds one stretch of neighboring threads until you untie it.
    DYE    Players take turns to choose a bath, but not the dye that was just used.
           All threads go in. Bound cells keep their color, and the rest mix:
    {mixing_table()}
    SHIFT  After the last bath you get {slide_count} slides. Each moves one thread, which may
           end up at most {slack} cells from where it began. So blocks become slants.
    SCORE  A motif shows if its figure is in one color that its ground (-) lacks.
           It counts once, and double in its prized color. It can't be turned or
           mirrored, and no cell of its rectangle can count toward another motif.
    SEATS  If you run out of time twice in a row, you lose your seat and your cloth.
           Only your own ready or dye breaks the row. Between games, a visitor to
           a full table takes the seat of whoever has been silent longest, once
           that's at least twice the time allowed for a step.
    AWAY   If you're cut off during a game, your seat is kept for the time allowed
           for a step, and the game goes on. Connect again, and rejoin with the
           key that you were sent. Keep it secret, since it opens your seat.

      join NAME [TABLE]   sit down            start     begin, with 2 to 5 players
      tie a-c 5-6         bind a stretch      untie 1   free a cord
      dye red             choose the bath     ready     finish tying or sliding
      slide b left 2      slide a thread      look      see the game     quit
      look NAME           see a player's chart (only your own during a game)
      rejoin KEY          come back to your seat
    """
}

// This is printed from `mix` itself, so it can't disagree with the baths.
fn mixing_table() -> Text {
  var lines: List<Text> = [table_row("", color => color.name)]
  for dye in Dye.all {
    lines.push(table_row("+ {dye.name}", color => mix(color, dye).name))
  }

  lines.join("\n")
}

fn table_row(label: Str, entry: fn(Color) -> Text) -> Text {
  entries = Color.all.map(color => entry(color).pad_end(column_width))
  "       {label.pad_end(10)}{entries.join("")}".trim_end()
}

expect text().lines().all(line => line.size <= 80)
expect text().contains("+ blue    blue    purple  green   blue    black   green   purple  black\n")
expect text().contains("twice in a row") and text().contains("silent longest")
expect text().contains("cut off") and text().contains("rejoin KEY")
expect text().contains("look NAME")
