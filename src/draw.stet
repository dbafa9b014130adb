// Pictures in plain ASCII, at most 80 columns wide. None of them ends with a newline.
import ./color { Color }
import ./motif { Motif }
import ./warp { Cloth, Thread, Warp, cloth_width, slack, thread_count, thread_length }

const motif_column_width = 14
const stitches_per_cell = 4

// How far each strand's colors stray from their cells, in stitches. A thread has two strands.
const strand_drift: [Int; 2 * thread_count] = [0, 1, -1, 0, 1, -1, 0, -1, 1, 0, -1, 1]

pub fn thread_letter(thread: Int) -> Char { Char(u8('a' + thread)) }

// The motifs side by side, each above its name and its points.
pub fn offer(motifs: [Motif]) -> Text {
  height = motifs.map(motif => Int(motif.shape.height)).max() else 0
  var lines = List.filled_by(height, row => columns(motifs, motif => picture_row(motif, row)))
  lines.push(columns(motifs, motif => "{motif.shape.name} {motif.shape.points}"))
  lines.push(columns(motifs, motif => "{motif.prized.name} {2 * motif.shape.points}"))
  lines.join("\n")
}

fn columns(motifs: [Motif], entry: fn(Motif) -> Text) -> Text {
  "  {motifs.map(motif => entry(motif).pad_end(motif_column_width)).join("")}".trim_end()
}

fn picture_row(motif: Motif, row: Int) -> Text {
  marks = motif.shape.rows().get(row) else return ""
  marks.replace("x", "{motif.prized.symbol} ").replace("-", "- ")
}

// The threads as they lie on the loom. Bound cells are in brackets, and the cloth is between bars.
pub fn chart(warp: Warp) -> Text {
  var lines: List<Text> = [chart_line(' ', 0, cell => "{cell + 1}".pad_start(2).pad_end(3))]
  for thread in 0..thread_count {
    lines.push(chart_line(thread_letter(thread), warp.offsets[thread], cell => {
      symbol = warp.threads[thread][cell].symbol
      if warp.is_bound(thread, cell) { "[{symbol}]" } else { " {symbol} " }
    }))
  }

  lines.join("\n")
}

fn chart_line(label: Char, offset: Int, draw_cell: fn(Int) -> Text) -> Text {
  var line = "  {label}"
  for place in -slack..thread_length + slack {
    if place == slack or place == slack + cloth_width { line.push('|') }
    cell = place - offset
    line.add(if 0 <= cell < thread_length { draw_cell(cell) } else { "   " })
  }

  line.trim_end()
}

// The finished cloth with its fringes, above a key to its textures.
pub fn woven(cloth: Cloth) -> Text {
  var lines = List<Text>()
  for strand, drift in strand_drift {
    thread = strand / 2
    label = if strand % 2 == 0 { thread_letter(thread) } else { ' ' }
    lines.push("  {label} --|{woven_strand(cloth[thread], drift)}|--")
  }

  colors = Color.all.filter(color => cloth.any(row => row.has(color)))
  lines.push("       {colors.map(color => "{color.texture} {color.name}").join("  ")}")
  lines.join("\n")
}

// No two strands lie quite level, which is what feathers the edges of ikat.
fn woven_strand(row: [Color], drift: Int) -> Text {
  var strand = ""
  stitch_count = row.size * stitches_per_cell
  for stitch in 0..stitch_count {
    // The color at each edge of the cloth runs on to meet the fringe.
    source = (stitch - drift).clamp(0, stitch_count - 1)
    strand.push_char(row[source / stitches_per_cell].texture)
  }

  strand
}
