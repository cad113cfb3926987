// What Findings shows while a choice's figures are on their way.
import test_tabs { css, role }
import server/scenarios { becomes_true, wait }
import ../share/conditions { Wind }
import ../share/scale
import ./findings { Period, Whose }
import ./main { play }
import ./helpers/accounts { east, signed_in, west }
import ./helpers/stories {
  after_east_was_bothered, after_eleven_nights, weeks_after_east_was_bothered,
}
import ./helpers/street { Street, let_nights_close }

with scenarios

const fetching = "Fetching these findings…"
const not_fetched = "These findings couldn't be fetched. The page will keep trying."

test "an area that's chosen offline isn't given the neighbourhood's figures" with test_tabs {
  play(() => {
    street = Street.in_areas(3, 0)
    street.live_through(:west, ["Crushing"], [4, 4, 4], times: 4)
    street.live_through(:west, [], [2, 2, 2], times: 4)
    let_nights_close()
    tab = street.homes[0].open_tab("/findings")
    figures = ["8 nights", "2.0 points worse"]
    expect figures.all(it => tab.screen().contains(it))

    tab.set_network(:offline)
    if each(true, false) {
      tab.type("Area", "East")
    } else {
      tab.click(css(".area-lines a", text: "East"))
    }

    wait(10s)
    expect tab.texts(css("h1")) == ["Findings for East"]
    expect not figures.any(it => tab.screen().contains(it))
    expect tab.is_visible(not_fetched)

    tab.set_network(:ok)
    expect becomes_true(30s, () => tab.screen().contains("From 0 nights with an average"))
    expect not tab.is_visible(not_fetched) and not tab.is_visible(fetching)
  })
}

type Choice = neighbourhood | just_us | west | east | month | quarter
type Connection = good | slow | dead

test "whatever is chosen, on any connection, the only figures are that choice's" (
  steps: [(Choice, Connection); 6],
) with test_tabs {
  set_time_limit(5m)
  play(() => {
    _ = weeks_after_east_was_bothered()
    home = signed_in("west1")
    tab = home.open_tab("/findings")
    var whose = Whose.neighbourhood, period = Period.all_time
    for (choice, connection) in steps {
      tab.set_network(if connection == :dead { :offline } else { :ok })
      if connection == :slow {
        tab.set_network(:late_reply(5s), only: "/findings/report_for", optional: true)
      }

      match choice {
        :neighbourhood => {
          tab.click("Neighbourhood")
          whose = :neighbourhood
        }
        :just_us => {
          tab.click("Just us")
          whose = :household
        }
        :west => {
          tab.type("Area", "West")
          whose = :area(west)
        }
        :east => {
          tab.type("Area", "East")
          whose = :area(east)
        }
        :month => {
          tab.type("Period", "The last 30 nights")
          period = :month
        }
        :quarter => {
          tab.type("Period", "The last 90 nights")
          period = :quarter
        }
      }

      if connection == :good {
        expect becomes_true(30s, () => tab.count(css(".stats")) == 1)
      }

      // East's pattern is only clear over more than the last 30 nights.
      if period == :month { expect tab.count(css(".area-lines b")) == 0 }
      if [fetching, not_fetched].any(it => tab.has_text(css("main > header"), it)) {
        expect tab.count(css("main section:not(.area-lines)")) == 0
        expect not tab.has_text(css("main > header"), "From ")
      } else {
        right = copy home.send(Server.findings.report_for(whose, period)).winds[Int(Wind.west)]
        expect tab.has_text(css("main > header"), "From {right.night_count} nights")
        expect tab.texts(css(".wind-summary p"))
          == ["{right.night_count} nights, averaging {scale.in_points(right.average else never)}"]
      }
    }
  })
}

test "no old figure shows while a reply is slow, and the wind that was picked stays"
    with test_tabs {
  play(() => {
    tab = after_eleven_nights().homes[0].open_tab("/findings?whose=household")
    tab.click(role(:tab, "E"))
    tab.set_network(:late_reply(5s), only: "/findings/report_for")
    if each(true, false) { tab.click("Neighbourhood") } else { tab.type("Period", "The last year") }
    expect tab.is_visible(fetching) and tab.count(css("main section")) == 0
    expect becomes_true(10s, () => tab.is_visible("Easterly nights"))
  })
}

test "\"Area by area\" drops the old period's lines, and says if it can't get the new"
    with test_tabs {
  play(() => {
    tab = after_east_was_bothered().lee.open_tab("/findings")
    tab.set_network(:offline)
    tab.type("Period", "The last year")
    expect tab.texts(css(".area-lines p")) == [fetching, fetching]
    wait(10s)
    expect tab.texts(css(".area-lines p")) == [not_fetched, not_fetched]
    tab.set_network(:ok)
    expect becomes_true(30s, () => tab.has_text(css(".area-lines"), "1.0 points worse"))

    tab.visit("/findings?area=3")
    expect tab.is_visible("There's no such area.") and tab.count(css("main section")) == 0
  })
}
