test "seats run out in the order of the drops, and before a step that's also out of time"
    with Shared = new(1m, 1) {
  var passes = ["ann", "bob", "cy", "dee"].map(name => join("attic", name, home))
  passes[0].act(:start)
  for pass in passes { pass.act(:play(:ready)) }

  // These all come at the very time that Ann's turn to choose began.
  for position in [2, 0, 0] { _ = passes.remove(position) }
  _ = passes[0].take_output()
  _ = tasks.sleep(1m)
  run_clock("attic")
  expect passes[0].take_output().text == """
    cy has left. At table attic: ann, bob, dee.
    Waiting for ann to choose the bath.
    ann has left. At table attic: bob, dee.
    Waiting for bob to choose the bath.
    bob has left. At table attic: dee.
    > Your turn to choose the bath: dye red, yellow or blue

    """
}

test "the clock ends only what was due when it looked, and the next step has the full time"
    with Shared = new(1m, 1) {
  var passes = ["ann", "bob", "cy"].map(name => join("attic", name, home))
  passes[0].act(:start)
  _ = tasks.sleep(1s)
  _ = passes.remove(2)
  _ = tasks.sleep(58s)
  looked = Clock.monotonic()
  _ = passes[0].take_output()

  _ = tasks.sleep(30s)
  hurry("attic", looked)
  expect not passes[0].has_output()
  hurry("attic", looked + 1s)
  told = passes[0].take_output().text
  expect told.count("has run out of time.") == 3 and not told.contains("has left")

  _ = tasks.sleep(1m - 1ms)
  run_clock("attic")
  told_later = passes[0].take_output().text
  expect told_later.starts_with("cy has left.") and not told_later.contains("out of time")
}

test "a table is forgotten once the clock has taken every seat" with Shared = new(1m, 1) {
  passes: List<Pass> = [join("attic", "ann", home), join("attic", "bob", home)]
  passes[0].act(:start)
  for _ in 0..3 {
    expect table_count() == 1
    _ = tasks.sleep(1m)
    run_clock("attic")
  }

  expect table_count() == 0
  for pass in passes { expect pass.has_output() and pass.take_output().is_closed }
}
