import ./color { Color }
import ./warp { Cloth, cloth_width, thread_count }

// Makes a cloth from rows of color symbols. Whatever they leave out is white.
pub fn cloth_of(rows: [Str]) -> Cloth {
  var cloth = [[Color.white; cloth_width]; thread_count]
  for thread, row in rows {
    for column, symbol in row.char_list() {
      cloth[thread][column] =
        Color.all.first_where(color => color.symbol == symbol) else panic("not a color")
    }
  }

  cloth
}

// The first key that a player was sent.
pub fn key_in(heard: Str) -> Text {
  line = heard.lines().first_where(line => line.contains("type: rejoin ")) else panic("no key")
  line.cut_last(' ').1 else panic("a key is the last word")
}

// A player's own key differs from run to run. Anyone else's would still show.
pub fn without_own_key(heard: Str) -> Text { heard.replace(key_in(heard), "KEY") }
