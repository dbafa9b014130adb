// The clock, which ends the steps and the kept seats that have run out of time. timing.stet says
// why it sleeps as long as it does.
part of hall

// Runs until the server stops, and moves on each table that has waited too long for a player.
pub fn keep_time() {
  while stand_by(timing.look_interval) {
    due_by = Clock.monotonic()
    overdue = shared_state.read(Shared, hall => {
      hall.rooms.keys_where(
        (_, room) => room.overstayer(due_by) is not none or room.is_overdue(due_by)
      )
    })

    if overdue.is_empty() { continue }

    // This lets in any answers that are waiting to be read.
    for _ in 0..timing.nap_count {
      if not stand_by(timing.nap) { return }
    }

    for table_name in overdue {
      tasks.isolated(() => hurry(table_name, due_by)) catch why {
        Log.line("a table couldn't be hurried: {why}")
      }
    }
  }
}

// Sleeps, and returns false if the server is stopping. After a stall it sleeps on, since every
// connection may have lines waiting.
fn stand_by(time: Duration) -> Bool {
  expected = Clock.monotonic() + time
  if tasks.sleep(time) is not :woke { return false }
  has_stalled = Clock.monotonic() - expected > timing.longest_overrun
  not has_stalled or tasks.sleep(timing.stall_hold_off) is :woke
}

// Ends only what was out of time at `due_by`, since answers to the rest may still be unread.
fn hurry(table_name: Str, due_by: MonotonicTime) {
  claim before Room.hurry(room, _, _) { room.is_overdue(due_by) }

  // Seats run out first, since a departure may begin a new step with the full time.
  claim before Room.hurry(room, _, _) { room.overstayer(due_by) is none }

  shared_state.change(Shared, (hall, tx) => {
    edit room = hall.rooms.get_to_edit(table_name) else return  // Everyone may just have left.
    now = Clock.monotonic()
    var unseated = room.expire_seats(due_by, now)
    if room.is_overdue(due_by) { unseated += room.hurry(now, edit hall.lots) }
    for seat in take unseated { hall.see_off(table_name, seat) }
    tx.wake_all(news_at(table_name))
  })
}
