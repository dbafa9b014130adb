import ./color { Color }
import ./warp { Cloth, cloth_width, thread_count }

// Makes a cloth from rows of color symbols. Whatever they leave out is white.
pub fn cloth_of(rows: [Str]) -> Cloth {
  var cloth = [[Color.white; cloth_width]; thread_count]
  for thread, row in rows {
    for column, symbol in row.char_list() {
      cloth[thread][column] =
        Color.all.first_where(color => color.symbol == symbol) else panic("not a color")
    }
  }

  cloth
}
