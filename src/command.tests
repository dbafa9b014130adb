expect parse("  JOIN Ann ") == :join("ann", "main")
expect parse("join ann loft2") == :join("ann", "loft2")
expect parse("join {"a".repeat(16)}") is :join(_, _)
expect parse("join {"a".repeat(17)}") fails :misused(_)
expect parse("join a\u{1b}[2j") fails :misused(_)
expect parse("join ann löft") fails :misused(_)
expect parse("weave") fails :unknown

expect parse("REJOIN {"A1".repeat(16)}") is :rejoin(some(_))
expect parse("rejoin {"a1".repeat(8)} {"a1".repeat(8)}") == :rejoin(none)
expect parse("rejoin") == :rejoin(none)

expect parse("look") == :act(:look)
expect parse("look BOB") == :act(:look_at("bob"))
expect parse("look {"a".repeat(16)}") is :act(:look_at(_))
expect parse("look {"a".repeat(17)}") fails :misused(_)

expect parse("tie A-C 5-6") == :act(:play(:tie(Tie { top: 0, bottom: 2, left: 4, right: 5 })))
expect parse("tie f 16") == :act(:play(:tie(Tie { top: 5, bottom: 5, left: 15, right: 15 })))
expect parse("tie c-a 6-5") == parse("tie a-c 5-6")
expect parse("untie 5") == :act(:play(:untie(4)))
expect parse("dye blue") == :act(:play(:dye(:blue)))
expect parse("slide b left 4") == :act(:play(:slide(1, -4)))
expect parse("slide b right") == :act(:play(:slide(1, 1)))

test "a move that's off the loom or badly written gets advice" {
  line = each(
    "tie",
    "tie a",
    "tie g 1",
    "tie ab 1",
    "tie a 0",
    "tie a 17",
    "tie a- 1",
    "tie a -1",
    "tie a 1-2-3",
    "tie é 1",
    "tie a 99999999999999999999",
    "untie 0",
    "untie 6",
    "dye green",
    "slide b 1",
    "slide b left 0",
    "slide b left -1",
    "slide b up",
    "slide b right 5",
    "slide b left 9223372036854775808",
    "ready now",
  )
  expect parse(line) fails :misused(_)
}

test "no line panics the parser" (start: u8, rest: List<u8>) {
  words = [
    "", "join ", "tie ", "tie a ", "untie ", "dye ", "slide ", "slide a left ", "rejoin ", "look ",
  ]
  _ = parse(concat([words[start % words.size], rest])) catch _ { return }
}
