// The dyes, and the one mixing table that every exposed stretch of thread follows.

pub type Dye = red | yellow | blue

// A chart of threads shows a color by its symbol. Woven cloth shows it by its texture, which is
// denser the more dyes it holds, since one capital looks much like another from a distance.
pub table Color | symbol: Char | texture: Char {
  white         | '.'          | '.'
  red           | 'R'          | '+'
  yellow        | 'Y'          | ':'
  blue          | 'B'          | '~'
  orange        | 'O'          | 'O'
  green         | 'G'          | '%'
  purple        | 'P'          | '@'
  black         | '#'          | '#'
}

pub table mix(color: Color, dye: Dye) -> Color {
  :white or :red     | :red    => :red
  :yellow or :orange | :red    => :orange
  :blue or :purple   | :red    => :purple
  :green or :black   | :red    => :black
  :white or :yellow  | :yellow => :yellow
  :red or :orange    | :yellow => :orange
  :blue or :green    | :yellow => :green
  :purple or :black  | :yellow => :black
  :white or :blue    | :blue   => :blue
  :red or :purple    | :blue   => :purple
  :yellow or :green  | :blue   => :green
  :orange or :black  | :blue   => :black
}

// What a painter would say that each color is made of.
pub spec fn holds(color: Color, dye: Dye) -> Bool {
  match dye {
    :red => color is :red | :orange | :purple | :black
    :yellow => color is :yellow | :orange | :green | :black
    :blue => color is :blue | :green | :purple | :black
  }
}

// A bath adds its own dye and no other, and never washes one out.
pub proof fn a_bath_adds_just_its_dye(color: Color, bath: Dye, dye: Dye) {
  claim holds(mix(color, bath), dye) == (dye == bath or holds(color, dye))
}

expect mix(mix(:white, :blue), :yellow) == :green
expect mix(:green, :red) == :black
