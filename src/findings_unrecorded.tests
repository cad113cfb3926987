// Nights that don't record an activity.
import test_tabs { css }
import server/scenarios
import ../share/conditions { Wind }
import ./activities
import ./findings
import ./main { play }
import ./helpers/days { last_night, monday, sunday }
import ./helpers/readings { activity_rows }
import ./helpers/stories { after_eleven_nights }
import ./helpers/street { Street, let_nights_close, log_as_unknown }

with scenarios

// That leaves two nights with crushing, at (4.7 + 3.7) / 2, and the same four without.
test "a night that's corrected to \"Not known\" is on neither side" {
  play(() => {
    street = after_eleven_nights()
    (ann, lee) = (street.homes[0], street.lee)
    log_as_unknown(lee, sunday)
    found = ann.send(Server.findings.report_for(:neighbourhood, :all_time))
    crushing = found.winds[Int(Wind.west)].comparisons.first_where(it => it.activity == "Crushing")
      else never
    expect (crushing.running.average, crushing.running.nights.size) == (some(42), 2)
    expect (crushing.idle.average, crushing.idle.nights.size) == (some(18), 4)
    expect crushing.verdict == :too_few_nights
  })
}

// How Crushing's two worst nights are logged.
type Logging = in_full | while_retired | not_known | corrected_to_not_known | not_at_all

// Of eight westerly nights, Crushing ran on two at 5.0 and three at 2.0, and didn't on three at
// 2.0.
fn after_two_bad_nights(logging: Logging) -> Street {
  (street, bad_nights) = (Street(), [sunday, monday])
  street.lee.send(Server.activities.set_retired("Crushing", logging == :while_retired))
  for night in bad_nights {
    wind = if logging == :not_at_all { none } else { some(Wind.west) }
    street.live_through(wind, ["Crushing"], [5, 5, 5])
    if logging == :not_known { log_as_unknown(street.lee, night) }
  }

  street.lee.send(Server.activities.set_retired("Crushing", false))
  street.live_through(:west, ["Crushing"], [2, 2, 2], times: 3)
  street.live_through(:west, [], [2, 2, 2], times: 3)
  let_nights_close()
  if logging == :corrected_to_not_known {
    for night in bad_nights { log_as_unknown(street.lee, night) }
  }

  street
}

const crushing_unrecorded = css(".by-wind article:first-child .unrecorded")

test "bad nights can't leave a finding without a trace" with test_tabs {
  play(() => {
    logging = each(Logging.all)
    tab = after_two_bad_nights(logging).lee.open_tab("/findings")
    (row, card, beside): (Text, List<Text>, List<Text>) = match logging {
      :in_full => ("1.2 points worse | 5 with, 3 without", [], [])
      :not_at_all => (
        "About the same | 3 with, 3 without",
        [],
        ["The table leaves out 2 rated nights that aren't logged."],
      )
      else => (
        "About the same | 3 with, 3 without 2 nights don't record it",
        ["2 nights with this wind don't record it."],
        [],
      )
    }

    expect activity_rows(tab)[0] == "Crushing | {row}"
    expect tab.texts(crushing_unrecorded) == card
    expect tab.texts(css(".by-activity .not-logged")) == beside
  })
}

test "a row's unrecorded nights are from every wind, and are only those that count" with test_tabs {
  play(() => {
    street = after_two_bad_nights(:not_known)
    for (wind, raters) in [(Wind.calm, 3), (Wind.calm, 3), (Wind.west, 2)] {
      night = last_night()
      street.live_through(wind, [], List.filled(raters, 3))
      log_as_unknown(street.lee, night)
    }

    let_nights_close()
    tab = street.lee.open_tab("/findings")
    expect tab.texts(crushing_unrecorded) == ["2 nights with this wind don't record it."]
    expect activity_rows(tab)[0]
      == "Crushing | About the same | 3 with, 3 without 4 nights don't record it"
  })
}

test "an activity that was added later has its unrecorded nights, even with too few"
    with test_tabs {
  play(() => {
    street = after_two_bad_nights(:in_full)
    street.lee.send(Server.activities.add("Blasting"))
    street.live_through(:calm, ["Blasting"], [3, 3, 3])
    let_nights_close()
    expect activity_rows(street.lee.open_tab("/findings"))[1..] == [
      "Blasting | Too few nights | 8 nights don't record it",
      "Train loading | Too few nights |",
    ]
  })
}
