import arrays
import ./color { Color }
import ./warp { Cloth }

// Makes a cloth from rows of color symbols. Whatever they leave out is white.
pub fn cloth_of(rows: [Str]) -> Cloth {
  arrays.filled_by(thread => arrays.filled_by(column => {
    symbol = rows.get(thread)?.get(column) else '.'
    Color.all.first_where(color => color.symbol == Char(symbol)) else panic("not a color")
  }))
}
