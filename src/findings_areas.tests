// An area's findings, and the lines in "Area by area".
import random
import test_tabs { css }
import server/backend { fake_user }
import server/scenarios
import ../share/area
import ../share/calendar
import ../share/comparison { Comparison }
import ../share/conditions { Conditions, Wind }
import ../share/report { Report, read_off }
import ../share/scale { Rating }
import ./findings { AreaLine, Period, Whose }
import ./main { play }
import ./state { State }
import ./helpers/accounts { east, signed_in, west }
import ./helpers/days { monday, saturday, sunday, wait_until_settled }
import ./helpers/stores { put_night, put_placing }
import ./helpers/stories { after_east_was_bothered, rate_monday, weeks_after_east_was_bothered }
import ./helpers/street { log_night }

with scenarios

fn westerly_crushing(found: Report) -> Comparison {
  copy found.winds[Int(Wind.west)].comparisons.first_where(it => it.activity == "Crushing")
    else never
}

test "an area's findings show what the neighbourhood's hide, and everyone gets the same" {
  play(() => {
    lee = after_east_was_bothered().lee
    found = [Whose.neighbourhood, :area(west), :area(east)].map(whose => {
      westerly_crushing(lee.send(Server.findings.report_for(whose, :all_time)))
    })

    expect found.map(it => [it.running.average, it.idle.average]) == [[27, 23], [20, 20], [40, 30]]
    expect found.map(it => it.verdict) == [:about_the_same, :about_the_same, :worse(10)]
    expect found.map(it => it.is_clear) == [false, false, true]

    asking = Server.findings.report_for(:area(east), :all_time)
    for name in ["east1", "west1", "admin"] {
      expect signed_in(name).send(asking) == lee.send(asking)
    }

    expect lee.send(Server.findings.report_for(:area(3), :all_time)) fails e
      and e.kind is :not_found
  })
}

test "anyone can choose an area and a period, and the address keeps them" with test_tabs {
  play(() => {
    _ = after_east_was_bothered()
    tab = signed_in(each("west1", "lee")).open_tab("/findings")
    tab.type("Area", "East")
    tab.type("Period", "The last 30 nights")
    expect tab.address() == "/findings?area=2&period=month"
    tab.reload()
    expect tab.texts(css("h1")) == ["Findings for East"]
    expect tab.texts(css(".worst .verdict")) == ["Sleep was 1.0 points worse when it ran."]
    expect tab.texts(css(".worst .heading .badge")) == ["Clear pattern"]
    expect tab.texts(css(".worst .side small")) == ["4 nights", "4 nights"]
    expect tab.texts(css(".worst .late-count")) == ["1 of these nights was logged late."]
    tab.click(css(".worst summary"))
    expect tab.has_text(css(".worst li:first-child"), "Logged late")
    expect tab.count(css(".worst li .badge")) == 1

    tab.type("Area", "Whole neighbourhood")
    expect tab.address() == "/findings?period=month"
    expect tab.has_text(css(".worst"), "Nothing stands out so far")
    expect tab.texts(css(".stats dt"))[1] == "Left out: not rated"
  })
}

test "a household can go between an area's findings and its own" with test_tabs {
  play(() => {
    _ = after_east_was_bothered()
    tab = signed_in("west1").open_tab("/findings?area=2")
    expect tab.count(css("[aria-pressed=true]")) == 0
    tab.click("Just us")
    expect tab.address() == "/findings?whose=household"
    expect tab.texts(css(".wind-summary p")) == ["8 nights, averaging 2.0"]
    tab.type("Area", "East")
    expect tab.address() == "/findings?area=2"
    expect tab.texts(css(".wind-summary p")) == ["8 nights, averaging 3.5"]
  })
}

// East has too few ratings, and West's average is withheld.
test "a logged night with no average is left out of an area's findings, whatever the reason"
    with test_tabs {
  play(() => {
    lee = rate_monday([1, 1, 2, 2], [5, 5]).lee
    log_night(lee, monday, :west, ["Crushing"])
    wait_until_settled(monday)
    tab = lee.open_tab("/findings?area={each(west, east)}")
    expect tab.texts(css(".stats dt"))[1] == "Left out: no average"
    expect tab.texts(css(".stats dd")) == ["0", "1", "0", "0"]
    expect tab.has_text(
      css(".method"),
      "fewer than 3 of its households rated it, or if it's withheld",
    )
  })
}

test "the neighbourhood's findings have a line for each area, for the same period" with test_tabs {
  play(() => {
    _ = weeks_after_east_was_bothered()
    tab = signed_in("west1").open_tab("/findings?period=quarter")
    expect tab.texts(css(".area-lines a")) == ["West", "East"]
    expect tab.texts(css(".area-lines p")) == [
      "No clear pattern of worse sleep yet.",
      "Clear pattern Crushing in a westerly: 1.0 points worse, from 4 nights with it and 4 without.",
    ]

    // The last 30 nights have only two with crushing.
    tab.type("Period", "The last 30 nights")
    expect tab.texts(css(".area-lines p")) == List.filled(2, "No clear pattern of worse sleep yet.")
    tab.click(css(".area-lines a", text: "East"))
    expect tab.texts(css("h1")) == ["Findings for East"]
    expect tab.texts(css(".stats dd"))[0] == "6" and tab.count(css(".area-lines")) == 0
    tab.click("Just us")
    expect tab.count(css(".area-lines")) == 0
  })
}

test "once there's an area, the neighbourhood's \"Nothing stands out\" says that it's for the whole"
    with test_tabs {
  play(() => {
    plain = "Nothing stands out so far. A finding"
    expect signed_in("admin").open_tab("/findings").has_text(css(".worst"), plain)

    _ = after_east_was_bothered()
    tab = signed_in("west1").open_tab("/findings")
    expect tab.has_text(css(".area-lines"), "Clear pattern")
    expect tab.has_text(
      css(".worst"),
      "Nothing stands out so far for the neighbourhood as a whole. A finding",
    )
    tab.visit(each("/findings?area={west}", "/findings?whose=household"))
    expect tab.has_text(css(".worst"), plain)
  })
}

// Seven households rate most of 60 nights, and are sometimes moved. Some nights have no log, and
// some averages are withheld.
test "each area's line is what heads that area's own findings" (seed: u32, period: Period) {
  var db = State {}, rng = random.new(seed)
  for id in [west, east] { db.areas.put(id, state.Area { name: "Road {id}" }) }
  for i, night in calendar.nights_back_from(sunday, 60).reversed() {
    did_run = Map.of(["Crushing", "Trains"], name => (Text(name), rng.below(2) == 0))
    var given = List<(Text, Rating)>()
    for home in 0..7 {
      usual = if home < 3 { west } else { east }
      if i % 20 == 0 {
        placed = if rng.below(15) > 0 { some(usual) } else { none }
        put_placing(edit db, "{home}", placed, night.start_of_day())
      }

      noise = if did_run.get(if home < 3 { "Trains" } else { "Crushing" }) == true { 2 } else { 0 }
      if rng.below(20) > 0 { given.push(("{home}", Rating.all[noise + rng.below(3)])) }
    }

    wind = if rng.below(3) == 0 { Wind.calm } else { :west }
    logged = if rng.below(10) > 0 { some(Conditions { wind, did_run }) } else { none }
    put_night(edit db, night, logged, given)
  }

  (user, now) = (fake_user("ann"), calendar.settles_at(saturday))
  expect findings.area_lines(user, db, now, period) == [west, east].map(id => {
    AreaLine { area: id, headline: read_off(findings.report_for(user, db, now, :area(id), period)) }
  })
}

// Crushing bothers just the seventh area. If the work grows too fast, this goes over its time
// limit.
test "the lines for ten areas, five years and a hundred activities come in time" {
  set_time_limit(60s)
  var db = State {}, rng = random.new(1)
  homes = List.filled_by(30, i => (Text("home {i}"), area.all_ids[i % 10]))
  for id in area.all_ids { db.areas.put(id, state.Area { name: "Road {id}" }) }
  for (home, id) in homes { put_placing(edit db, home, id, Moment.from_ms(0)) }
  names = List.filled_by(99, i => Text("Pit {i}")) + ["Crushing"]
  for night in calendar.nights_back_from(sunday, 5 * 365) {
    did_run = Map.of(names, name => (name, rng.below(2) == 0))
    given = homes.map(((home, id)) => {
      is_bothered = id == 7 and did_run.get("Crushing") == true
      (home, if is_bothered { Rating.sleepless } else { :peaceful })
    })

    put_night(edit db, night, Conditions { wind: :west, did_run }, given)
  }

  lines = findings.area_lines(fake_user("ann"), db, calendar.settles_at(sunday), :all_time)
  expect lines.map(line => line.area) == area.all_ids
  expect lines.filter_map(line => line.headline.map(it => (line.area, it.activity, it.gap)))
    == [(7, "Crushing", 40)]
}
