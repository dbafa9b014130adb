// The server's fixed times, and the sums which show that they keep README.md's promises.
import rate_limit { WindowLimit }
import ./board { max_players }

// After the clock marks a player ready, their next `ready` is refused for this long.
pub const late_ready_window = 5s

// The clock sleeps this long between its looks for anything that's out of time.
pub const look_interval = 500ms

// Even a stall that's too short to notice leaves answers unread, so the clock lets the connections
// run before it acts. It takes several naps, since a stall could use up one, but only one.
pub const nap = 40ms
pub const nap_count = 5

// A sleep that overruns by more than `longest_overrun` was a stall. Every connection may then have
// lines waiting, so the clock holds off. 14,000 such connections needed this long.
pub const longest_overrun = 250ms
pub const stall_hold_off = 1.5s

// The clock acts within a second. At worst, time runs out just after a look that found something
// else, and so waits for that look's naps, the next look, and its naps.
expect nap * nap_count + look_interval + nap * nap_count < 1s

// After a stall, it holds off for under two seconds.
expect stall_hold_off + nap * nap_count < 2s

// A table answers this many arrivals at once. Each further one stays in its seat for
// `settling_time` before it's served, and so before it can leave again.
pub const calm_arrivals = WindowLimit { n: 20, per: 5s }
pub const settling_time = 250ms

// So however many connections take part, a player is sent under 7 kB/s of such news. It comes from
// the calm arrivals, and from each of the other seats changing hands as fast as it can.
test "arrivals make under 7 kB/s of news" {
  bytes_per_visit = 308  // with the longest names
  calm_per_second = calm_arrivals.n / calm_arrivals.per.seconds()
  settled_per_second = (max_players - 1) * 1000 / settling_time.ms()
  expect (calm_per_second + settled_per_second) * bytes_per_visit < 7000
}
