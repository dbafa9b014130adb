// Until the weaving, nobody's secret moves change a byte of what anyone else is sent.
import server/scenarios { close, send_sigterm, start, wait }
import ../helpers { without_own_key }
import ../main { with_server }
import ./client { receive }
import ./script { busy_game, five_players, play, start_game, steps_of, two_players }

test "what bob hears before the weaving doesn't depend on ann's secret moves" with scenarios {
  with_server(() => {
    ending = "bob look; ann quit; bob quit"
    heard = start_game(two_players, "{busy_game}; {ending}").heard_by("bob")
    for name in two_players { close(name) }
    expect heard.contains("The cords are off.")

    // The same game in which ann does nothing in secret, on a server with the same seed.
    send_sigterm()
    start([])
    steps = steps_of(busy_game)
    secret = ["ann tie", "ann untie", "ann slide", "ann look"]
    idle_game = steps.filter(step => not secret.any(prefix => step.starts_with(prefix))).join(";")
    heard_again = start_game(two_players, "{idle_game}; {ending}").heard_by("bob")
    expect without_own_key(heard_again) == without_own_key(heard)
  })
}

// Each of the busy players makes these moves, with their own thread in place of `_`. Then they
// look, and are refused twice.
fn secret_steps(busy: [Str], lines: [Str]) -> List<Text> {
  busy.flat_map(name => {
    thread = "abcde".char_list()[five_players.find(name) else panic("no such player")]
    (lines + ["look", "untie 5", "knit"]).map(line => "{name} {line.replace("_", "{thread}")}")
  })
}

fn play_for(edit heard: Text, viewer: Str, steps: [Text]) {
  heard.add(play(steps.join(";")).get(viewer) else receive(viewer))
}

// All that the viewer is sent during a game of five, up to the weaving. One other player quits
// while tying, one runs out of time, and one vanishes while sliding. Fay sits at another table, and
// Gus comes too late.
fn heard_at_full_table(viewer: Str, busy: [Str]) -> Text {
  others = five_players.filter(name => name != viewer)
  (quitter, vanisher, sleeper) = (others[0], others[1], others[2])
  staying = five_players.filter(name => name != quitter)
  still_busy = busy.filter(name => name != quitter)
  var heard = ""
  play_for(
    edit heard,
    viewer,
    five_players.map(name => "{name} join {name}") + ["fay join fay loft"],
  )
  play_for(edit heard, viewer, ["ann start", "gus join gus"])
  play_for(edit heard, viewer, secret_steps(busy, ["tie _ 3-9", "tie _ 12"]) + ["{quitter} quit"])

  for bath, dye in ["red", "blue", "red", "blue", "yellow"] {
    play_for(edit heard, viewer, secret_steps(still_busy, ["untie 1", "tie _ {4 + bath}"]))
    awake = staying.filter(name => bath > 0 or name != sleeper)
    play_for(edit heard, viewer, awake.map(name => "{name} ready"))
    if bath == 0 { wait(35s) }
    play_for(edit heard, viewer, ["{staying[bath % staying.size]} dye {dye}"])
  }

  play_for(edit heard, viewer, secret_steps(still_busy, ["slide _ left", "slide _ left 4"]))
  close(vanisher)
  play_for(edit heard, viewer, ["{sleeper} ready", "{viewer} look", "{viewer} help"])
  play_for(edit heard, viewer, five_players.map(name => "{viewer} look {name}"))
  for name in five_players.filter(name => name != vanisher) + ["fay", "gus"] { close(name) }
  if viewer == "gus" { heard } else { without_own_key(heard) }
}

test "at a full table, nobody's secret moves change what anyone else is sent" with scenarios {
  viewer = each("ann", "bob", "cy", "dee", "eve", "fay", "gus")
  with_server(turn_time: "30s", () => {
    heard = heard_at_full_table(viewer, five_players)
    if five_players.has(viewer) {
      expect heard.count("has left.") == 1 and heard.count("is cut off.") == 1
      expect heard.count("has run out of time.") == 1
      expect heard.contains("Slides left: 2.") and not heard.contains("The cloths are woven.")
    }

    send_sigterm()
    start([])
    expect heard_at_full_table(viewer, five_players.filter(name => name == viewer)) == heard
  })
}
