// The runs of nights that several files' tests start from.
import server/scenarios { move_clock }
import ./days { monday, sunday }
import ./street { Street, let_nights_close, log_night, rate_night }

// Eleven nights from Sunday on. In a westerly, those with crushing average (4.0 + 4.7 + 3.7) / 3 =
// 4.1, and those without (1.0 + 2.0 + 1.3 + 2.7) / 4 = 1.8. With train loading it's (4.7 + 2.0 +
// 2.7) / 3 = 3.1, and without (4.0 + 3.7 + 1.0 + 1.3) / 4 = 2.5.
pub fn after_eleven_nights() -> Street {
  street = Street()
  street.live_through(:west, ["Crushing"], [5, 4, 3])
  street.live_through(:west, ["Crushing", "Train loading"], [5, 5, 4])
  street.live_through(:west, ["Crushing"], [5, 3, 3])
  street.live_through(:west, [], [1, 1, 1])
  street.live_through(:west, ["Train loading"], [1, 2, 3])
  street.live_through(:west, [], [1, 1, 2])
  street.live_through(:west, ["Train loading"], [2, 3, 3])

  // Each of these would change those averages if it counted.
  street.live_through(:east, ["Crushing"], [1, 1, 1])
  street.live_through(:west, ["Crushing"], [])
  street.live_through(:west, ["Crushing"], [3, 1])
  street.live_through(none, [], [5, 5, 5])
  let_nights_close()
  street
}

// Six westerly nights from Sunday on, which average 4.0 for three with crushing and then 2.0 for
// three without. The first is logged after it has closed, and the second is corrected while it's
// open.
pub fn after_one_late_log() -> Street {
  street = Street()
  street.live_through(none, [], [4, 4, 4])
  street.live_through(:south, [], [4, 4, 4])
  log_night(street.lee, monday, :west, ["Crushing"])
  street.live_through(:west, ["Crushing"], [4, 4, 4])
  street.live_through(:west, [], [2, 2, 2], times: 3)
  let_nights_close()
  log_night(street.lee, sunday, :west, ["Crushing"])
  street
}

// Eight westerly nights from Monday on, with crushing on the first four. East's three households
// rate those 4 and the rest 3, and West's six always rate 2. The first night is logged after it has
// closed.
pub fn after_east_was_bothered() -> Street {
  (street, in_west) = (Street.in_areas(6, 3), List.filled(6, 2))
  street.live_through(none, [], in_west + [4, 4, 4])
  street.live_through(:west, ["Crushing"], in_west + [4, 4, 4], times: 3)
  street.live_through(:west, [], in_west + [3, 3, 3], times: 4)
  let_nights_close()
  log_night(street.lee, monday, :west, ["Crushing"])
  street
}

// The same, once the last 30 nights begin with the third of the eight.
pub fn weeks_after_east_was_bothered() -> Street {
  street = after_east_was_bothered()
  move_clock(24h * 24)
  street
}

// Four households in West, three in East and three in neither rate Monday night, as far as they're
// given points for it. It's left open, and isn't logged.
pub fn rate_monday(in_west: [Int], in_east: [Int], outside: [Int] = []) -> Street {
  street = Street.in_areas(4, 3, outside: 3)
  rate_night(street.homes[..4], monday, in_west)
  rate_night(street.homes[4..7], monday, in_east)
  rate_night(street.homes[7..], monday, outside)
  street
}
