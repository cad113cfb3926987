// The table "Activity by activity".
import test_tabs { css, open_tab }
import server/scenarios { move_clock }
import ../share/conditions { Wind }
import ./main { play }
import ./helpers/accounts { add_west_and_east, signed_in }
import ./helpers/days { last_night, sunday, sunday_plus }
import ./helpers/readings { activity_rows }
import ./helpers/stories { weeks_after_east_was_bothered }
import ./helpers/street { Street, let_nights_close, log_as_unknown }

with scenarios

// Six westerly nights, which score 4.0 for three with crushing and 2.0 for three without. Blasting
// ran on two of the first and one of the others, and train loading never did.
fn after_six_westerlies() -> Street {
  street = Street(more_activities: ["Blasting"])
  street.live_through(:west, ["Crushing", "Blasting"], [4, 4, 4], times: 2)
  street.live_through(:west, ["Crushing"], [4, 4, 4])
  street.live_through(:west, ["Blasting"], [2, 2, 2])
  street.live_through(:west, [], [2, 2, 2], times: 2)
  street
}

test "with one wind, an activity's row says what its comparison does" with test_tabs {
  play(() => {
    street = after_six_westerlies()
    let_nights_close()
    tab = street.homes[0].open_tab("/findings")
    expect activity_rows(tab) == [
      "Crushing | 2.0 points worse | 3 with, 3 without",
      "Blasting | 0.6 points worse | 3 with, 3 without",
      "Train loading | Too few nights |",
    ]
    expect tab.texts(css(".worst .verdict"))[1] == "Sleep was 0.6 points worse when it ran."
    expect tab.texts(css(".worst .score"))[2..] == ["3.3", "2.7"]
    expect tab.texts(css("h2"))[1..3] == ["Activity by activity", "Wind by wind"]
  })
}

test "an activity's row sums up its winds" with test_tabs {
  play(() => {
    street = after_six_westerlies()
    street.live_through(:calm, ["Crushing"], [3, 3, 3], times: 3)
    street.live_through(:calm, [], [2, 2, 2], times: 3)
    let_nights_close()

    // Blasting never ran on a calm night, so those say nothing of it.
    expect activity_rows(street.lee.open_tab("/findings")) == [
      "Crushing | 1.5 points worse | 6 with, 6 without",
      "Blasting | 0.6 points worse | 3 with, 3 without",
      "Train loading | Too few nights |",
    ]
  })
}

test "the rows go from worse to better, with no dots and no \"Clear pattern\"" with test_tabs {
  play(() => {
    street = Street(more_activities: ["Haul trucks", "Blasting", "Drilling"])
    ran_on: List<(Text, List<Int>)> = [
      ("Crushing", [1, 2, 3, 4]),
      ("Haul trucks", [1, 2, 3, 5]),
      ("Blasting", [1, 2, 5, 6]),
      ("Train loading", [4, 6, 7, 8]),
      ("Drilling", [1, 2]),
    ]
    for night in 1..=8 {
      running = ran_on.filter(it => it.1.has(night)).map(it => it.0)
      street.live_through(:west, running, List.filled(3, if night <= 4 { 4 } else { 2 }))
    }

    let_nights_close()
    tab = street.lee.open_tab("/findings")
    expect activity_rows(tab) == [
      "Crushing | 2.0 points worse 2.0 points worse in a westerly | 4 with, 4 without",
      "Haul trucks | 1.0 points worse | 4 with, 4 without",
      "Blasting | About the same | 4 with, 4 without",
      "Train loading | 1.0 points better | 4 with, 4 without",
      "Drilling | Too few nights |",
    ]
    expect tab.has_text(css(".worst"), "Clear pattern")
    expect not tab.has_text(css(".by-activity"), "Clear pattern")
    expect tab.count(css(".by-activity circle")) == 0
  })
}

test "a night that has no average, has \"Not known\" or is still open is on neither side of a row"
    with test_tabs {
  play(() => {
    street = after_six_westerlies()
    street.live_through(:west, ["Crushing"], [1, 1])
    unknown = last_night()
    street.live_through(:west, [], [5, 5, 5])
    log_as_unknown(street.lee, unknown)

    // Two days pass, which closes every night but this one.
    move_clock(24h)
    street.live_through(:west, ["Crushing"], [1, 1, 1])

    tab = signed_in(each("lee", "ann")).open_tab("/findings")
    expect tab.texts(css(".stats dd")) == ["7", "1", "0", "0"]
    expect activity_rows(tab)[0]
      == "Crushing | 2.0 points worse | 3 with, 3 without 1 night doesn't record it"
  })
}

test "the rows follow the period, and whose ratings are chosen" with test_tabs {
  play(() => {
    _ = weeks_after_east_was_bothered()
    tab = signed_in("west1").open_tab("/findings")
    nights = "4 with, 4 without 1 logged late"
    expect activity_rows(tab)[0] == "Crushing | About the same | {nights}"
    tab.type("Area", "East")
    expect activity_rows(tab)[0]
      == "Crushing | 1.0 points worse 1.0 points worse in a westerly | {nights}"
    tab.click("Just us")
    expect activity_rows(tab)[0] == "Crushing | About the same | {nights}"
    tab.type("Area", "West")
    expect activity_rows(tab)[0] == "Crushing | About the same | {nights}"
    expect activity_rows(signed_in("east1").open_tab("/findings?whose=household"))[0]
      == "Crushing | 1.0 points worse 1.0 points worse in a westerly | {nights}"

    // The last 30 nights begin with the third of the eight.
    tab.type("Area", "East")
    tab.type("Period", "The last 30 nights")
    expect tab.texts(css(".stats dd"))[0] == "6"
    expect activity_rows(tab) == ["Crushing | Too few nights |", "Train loading | Too few nights |"]
  })
}

test "the table is left out if no night counts, or none that counts records an activity"
    with test_tabs {
  play(() => {
    (_, street) = (add_west_and_east(), Street())
    street.live_through(:west, ["Crushing"], [4, 4, 4])
    tab = street.lee.open_tab("/findings")
    expect not tab.is_visible("Activity by activity")

    let_nights_close()
    tab.reload()
    expect tab.is_visible("Activity by activity")
    tab.type("Area", "East")
    expect not tab.is_visible("Activity by activity")

    log_as_unknown(street.lee, sunday)
    tab.visit("/findings")
    expect tab.is_visible("Wind by wind") and not tab.is_visible("Activity by activity")
  })
}

// Crushing's gaps are 2.0 in the north-westerly, -0.3 when calm, -0.1 in the easterly and 0.1 in
// the southerly, so its figure is (29 * 2.0 - 17 * 0.3 - 7 * 0.1 + 14 * 0.1) / 88.
test "a visitor sees the table in the example, and it fits on a phone" with test_tabs {
  play(() => {
    tab = open_tab("/example")
    tab.resize(each(320, 360, 1280), 740)
    expect activity_rows(tab) == [
      "Crushing | 0.6 points worse 2.0 points worse in a north-westerly | 88 with, 71 without",
      "Train loading | 0.5 points worse 1.7 points worse on a calm night 1.0 points worse in a southerly | 78 with, 81 without",
      "Drilling | About the same | 61 with, 106 without",
      "Haul trucks | About the same 1.5 points worse in a north-westerly | 85 with, 74 without",
    ]
    expect not tab.overflows_horizontally(css("html"))
    expect not tab.overflows_horizontally(css(".by-activity .figures"))
  })
}

test "a row that's about the same still gives the wind in which sleep was clearly worse"
    with test_tabs {
  play(() => {
    street = Street()
    street.live_through(:west, ["Crushing"], [5, 5, 5], times: 3)
    street.live_through(:west, [], [1, 1, 1], times: 30)
    street.live_through(:east, ["Crushing"], [1, 1, 1], times: 30)
    street.live_through(:east, [], [1, 1, 1], times: 3)
    let_nights_close()
    expect activity_rows(street.lee.open_tab("/findings"))[0]
      == "Crushing | About the same 4.0 points worse in a westerly | 33 with, 33 without"
  })
}

test "a row gives its clear patterns with the worst sleep first, and none of better sleep"
    with test_tabs {
  play(() => {
    street = Street()
    for (wind, with_it, without_it) in [(Wind.west, 3, 1), (Wind.east, 5, 4), (Wind.calm, 1, 3)] {
      street.live_through(wind, ["Crushing"], [with_it; 3], times: 4)
      street.live_through(wind, [], [without_it; 3], times: 4)
    }

    let_nights_close()
    expect activity_rows(street.lee.open_tab("/findings"))[0]
      == "Crushing | About the same 1.0 points worse in an easterly 2.0 points worse in a westerly | 12 with, 12 without"
  })
}

test "more than 25 rows come in pages" with test_tabs {
  play(() => {
    street = Street(more_activities: List.filled_by(25, i => Text("Pit {10 + i}")))
    street.live_through(:west, [], [3, 3, 3])
    let_nights_close()
    tab = street.lee.open_tab("/findings")
    expect activity_rows(tab).size == 25
    tab.click(css(".by-activity [aria-label='Next page']"))
    expect activity_rows(tab) == ["Pit 34 | Too few nights |", "Train loading | Too few nights |"]
  })
}

test "a row with the longest name fits on a phone" with test_tabs {
  play(() => {
    name: Text = "W".repeat(40)
    street = Street(more_activities: [name])
    street.live_through(:north_west, [name], [4, 4, 4], times: 4)
    street.live_through(:north_west, [], [2, 2, 2], times: 5)
    log_as_unknown(street.lee, sunday_plus(8))
    street.live_through(none, [], [3, 3, 3])
    let_nights_close()
    tab = street.lee.open_tab("/findings")
    tab.resize(320, 740)
    expect tab.is_visible("The table leaves out 1 rated night that isn't logged.")
    expect activity_rows(tab)[0]
      == "{name} | 2.0 points worse 2.0 points worse in a north-westerly | 4 with, 4 without 1 night doesn't record it"
    expect not tab.overflows_horizontally(css("html"))
    expect not tab.overflows_horizontally(css(".by-activity .figures"))
  })
}
