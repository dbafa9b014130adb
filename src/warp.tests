fn spell(colors: [Color]) -> Text { colors.map(color => "{color.symbol}").join("") }

test "stretches that are bound for different baths come out in different colors" {
  var warp = Warp()
  warp.tie(Tie { top: 0, bottom: 1, left: 0, right: 3 })
  warp.dip(:red)
  warp.untie(0)
  warp.tie(Tie { top: 0, bottom: 0, left: 2, right: 5 })
  warp.dip(:blue)

  expect spell(warp.threads[0]) == "BB..RRPPPPPPPPPP"
  expect spell(warp.threads[1]) == "BBBBPPPPPPPPPPPP"
  expect spell(warp.threads[2]) == "PPPPPPPPPPPPPPPP"
}

test "where two ties overlap, untying one leaves the other" {
  var warp = Warp()
  warp.tie(Tie { top: 5, bottom: 5, left: 10, right: 13 })
  warp.tie(Tie { top: 5, bottom: 5, left: 12, right: 15 })
  warp.untie(0)
  warp.dip(:yellow)
  expect spell(warp.threads[5]) == "YYYYYYYYYYYY...."
}

test "the cords run out, and one that's untied can be used again" (tie: Tie, cord: Cord) {
  var warp = Warp()
  expect warp.untie(cord) fails :cord_not_tied
  for _ in 0..5 { warp.tie(tie) }
  expect warp.tie(tie) fails :no_spare_cord

  warp.untie(cord)
  warp.tie(tie)
  expect warp.cords[cord] == tie
}

// Every thread is red, with white at cells 0, 7, 8 and 15.
fn striped() -> Warp {
  var warp = Warp()
  for (left, right) in [(0, 0), (7, 8), (15, 15)] {
    warp.tie(Tie { top: 0, bottom: 5, left, right })
  }

  warp.dip(:red)
  warp
}

test "a slide moves one thread, and brings its slack into the cloth" {
  var warp = striped()
  warp.slide(1, 2)
  warp.slide(2, -1)
  warp.slide(2, -1)

  cloth = warp.weave()
  expect spell(cloth[0]) == "RRRRR..RRRRR"
  expect spell(cloth[1]) == ".RRRRRR..RRR"
  expect spell(cloth[2]) == "RRR..RRRRRR."
  expect warp.slide(0, 1) fails :no_slides_left
}

test "a slide past the slack is refused, and costs nothing" {
  var warp = striped()
  warp.slide(0, -2)
  expect warp.slide(0, each(-1, 5, Int.min_value(), Int.max_value())) fails :not_enough_slack
  expect warp.slides_left == 2
  warp.slide(0, 4)
}
