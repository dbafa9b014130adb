import ./helpers { cloth_of }
import ./warp { Tie }

test "an offer shows each shape in its prized color" {
  motifs = [Motif { shape: :chevron, prized: :red }, Motif { shape: :serpent, prized: :green }]
  expect offer(motifs) == """
      R R -         G -
      - R R         - G
      R R -         G -
                    - G
      chevron 3     serpent 4
      red 6         green 8
    """
}

test "a chart shows colors, ties and slides" {
  var warp = Warp()
  warp.tie(Tie { top: 0, bottom: 2, left: 4, right: 5 })
  warp.dip(:red)
  warp.slide(1, 2)
  warp.slide(5, -2)
  expect chart(warp) == """
              1  2 | 3  4  5  6  7  8  9 10 11 12 13 14 |15 16
      a       R  R | R  R [.][.] R  R  R  R  R  R  R  R | R  R
      b            | R  R  R  R [.][.] R  R  R  R  R  R | R  R  R  R
      c       R  R | R  R [.][.] R  R  R  R  R  R  R  R | R  R
      d       R  R | R  R  R  R  R  R  R  R  R  R  R  R | R  R
      e       R  R | R  R  R  R  R  R  R  R  R  R  R  R | R  R
      f R  R  R  R | R  R  R  R  R  R  R  R  R  R  R  R |
    """
}

test "woven cloth has feathered edges" {
  cloth = cloth_of([
    "#RR#######.#",
    "##RR#####...",
    "#RR#######.#",
    "#####B######",
    "######B#####",
    "#######B####",
  ])
  expect woven(cloth) == """
      a --|####++++++++############################....####|--
        --|#####++++++++############################....###|--
      b --|#######++++++++####################.............|--
        --|########++++++++####################............|--
      c --|#####++++++++############################....###|--
        --|###++++++++############################....#####|--
      d --|####################~~~~########################|--
        --|###################~~~~#########################|--
      e --|#########################~~~~###################|--
        --|########################~~~~####################|--
      f --|###########################~~~~#################|--
        --|#############################~~~~###############|--
           . white  + red  ~ blue  # black
    """
}

test "however it's blurred, the middle of each cell shows that cell's color" (cloth: Cloth) {
  for strand, line in woven(cloth).lines()[..12] {
    for column, color in cloth[strand / 2] {
      expect line[8 + 4 * column..][..2] == "{color.texture}".repeat(2)
    }
  }
}
