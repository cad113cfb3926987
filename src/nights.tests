import calls { Edit }
import tasks
import test_tabs { BrowserTab, css }
import server/scenarios { TestClient, kill, move_clock, start, wait }
import ../share/helpers { date }
import ./main { play }
import ./people
import ./helpers/accounts {
  add_west_and_east, east, households, households_in, id_of, liaison_with_list, resident, signed_in,
  west,
}
import ./helpers/days { friday, monday, saturday, sunday, wait_until_settled }
import ./helpers/readings { all_averages }
import ./helpers/stores { put_placing, put_rating }
import ./helpers/stories { rate_monday }
import ./helpers/street { Street, log_night, rate_night }

with scenarios

fn average_for(viewer: TestClient, night: Date) -> Score? {
  viewer.send(Server.nights.detail(night)).average
}

test "an average needs a closed night and three households, and leaves out those that didn't rate" {
  play(() => {
    homes = households(["ann", "bo", "cy", "di", "ed"])
    rate_night(homes, friday, [5, 5, 4])
    rate_night(homes, saturday, [5, 5])
    expect average_for(homes[0], friday) is none
    wait(72h)
    expect [friday, saturday, sunday].map(night => average_for(homes[4], night))
      == [some(47), none, none]
  })
}

// The first 150 say Peaceful and the last 50 Sleepless, so a cap on the rows would hide the noise.
test "every household of a large town counts in an average, and the nights either side don't" {
  var db = State {}
  for i in 0..200 {
    household: Text = "household {i.zero_pad(3)}"
    put_rating(edit db, household, saturday, if i < 150 { :peaceful } else { :sleepless })
    for night in [friday, sunday] { put_rating(edit db, household, night, :broken) }
  }

  expect access.night_average(db, saturday, calendar.settles_at(sunday)) == 20
}

// If the average could be seen before the last rating had landed, its move would give that away.
test "a rating that's sent as the night closes is either in every average that's shown, or in none" {
  play(() => {
    homes = households(["ann", "bo", "cy", "di"])
    rate_night(homes, friday, [1, 1, 1])
    move_clock(calendar.closes_at(friday) - Clock.now() - each(0ms, 1ms, 3ms, 10ms))
    seen = simulate(only: [:slow], () => tasks.map_index(2, i => {
      if i == 0 {
        _ = homes[3].post_call(Server.ratings.rate(friday, :sleepless))
        [average_for(homes[3], friday)]
      } else {
        List.filled_by(4, _ => {
          wait(4ms)
          average_for(homes[0], friday)
        })
      }
    }))

    wait(5m)
    was_saved = homes[3].send(Server.nights.detail(friday)).own.rating is not none
    settled = if was_saved { 20 } else { 10 }
    expect average_for(homes[0], friday) == settled
    expect seen.all(averages => averages.all(it => it is none or it == settled))
  })
}

test "a resident sees the average and the log only when the night has closed" with test_tabs {
  play(() => {
    street = Street()
    street.record(friday, :north_west, ["Crushing"], [4, 1, 2])
    tab = street.homes[0].open_tab("/nights/2027-02-26")
    expect tab.has_text(css(".neighbourhood"), "until Monday night")
    expect tab.has_text(css(".history"), "You'll see the log once this night has closed")
    tab.close()

    wait_until_settled(friday)
    later = street.homes[0].open_tab("/nights/2027-02-26")
    expect later.texts(css(".big-score")) == ["4 Broken", "2.3 Noticeable"]
    expect later.texts(css(".version .wind")) == ["North-westerly"]
    expect later.texts(css(".version dt, .version dd"))
      == ["Ran", "Crushing", "Didn't run", "Train loading"]
    expect later.count(css("main button")) == 0
  })
}

test "a night that has just closed isn't said to have too few ratings" with test_tabs {
  play(() => {
    street = Street()
    street.record(friday, :west, [], [4, 4, 4])
    wait(9h + 4m)
    tab = street.homes[0].open_tab("/nights/2027-02-26")
    expect tab.has_text(css(".neighbourhood"), "Its average comes in a few minutes")
    tab.visit("/nights?month=2027-02")
    expect tile(tab, "2027-02-26") == ["W", "Soon", "You 4"]
    tab.visit("/findings")
    expect tab.texts(css(".stats dd")) == ["0", "0", "0", "0"]

    wait(1m)
    tab.reload()
    expect tab.texts(css(".stats dd")) == ["1", "0", "0", "0"]
  })
}

test "a night that nobody rated or logged says so" with test_tabs {
  play(() => {
    tab = resident("ann").open_tab("/nights/2027-02-25")
    expect tab.has_text(css(".own-rating"), "You didn't rate this night")
    expect tab.has_text(css(".neighbourhood"), "Fewer than 3 households")
      and tab.count(css(".score")) == 0
    expect tab.has_text(css(".history"), "The liaison hasn't logged this night")
    tab.visit("/nights/2027-03-01")
    expect tab.is_visible("This night isn't over yet.")
  })
}

test "residents see a late correction, its reason and what it replaced" with test_tabs {
  play(() => {
    (lee, ann) = (liaison_with_list(), resident("ann"))
    log_night(lee, friday, :north, ["Crushing"])
    wait(9h)
    desk = lee.open_tab("/nights/2027-02-26")
    desk.click("Southerly")
    desk.type("Why are you correcting it?", "Misread the mast")
    desk.set_network(:lost_reply(1))
    desk.click("Save correction")
    wait(45s)

    tab = ann.open_tab("/nights/2027-02-26")
    expect tab.texts(css(".version .wind")) == ["Southerly", "Northerly"]
    expect tab.texts(css(".version .badge")) == ["Written after the night closed", "Replaced"]
    expect tab.is_visible("Misread the mast")
  })
}

test "residents see each version's remarks, and who wrote it" with test_tabs {
  play(() => {
    desk = liaison_with_list().open_tab("/nights/2027-02-26")
    desk.click("Calm")
    desk.type(css("textarea"), "The crusher was down")
    desk.click("Save log")
    log_night(signed_in("admin"), friday, :north, [])
    wait(9h)

    tab = resident("ann").open_tab("/nights/2027-02-26")
    expect tab.texts(css(".replaced dd")) == ["Crushing, Train loading", "The crusher was down"]
    expect tab.texts(css(".version small")).map(line => Text(line.cut(',').0))
      == ["Coordinator", "lee"]
  })
}

test "the calendar has each night's average, wind and own rating" with test_tabs {
  play(() => {
    street = Street()
    street.record(friday, :south, [], [1, 5, 5])
    log_night(street.lee, friday, :north_west, [])
    street.record(saturday, :east, [], [4, 4, 4])
    wait_until_settled(friday)

    tab = street.homes[0].open_tab("/nights")
    expect tab.texts(css("h1")) == ["March 2027"] and tab.count(css("a.night")) == 1
    tab.click("The month before")
    expect tile(tab, "2027-02-25") == ["No log", "–"]
    expect tile(tab, "2027-02-26") == ["NW", "3.7", "You 1"]

    // The arrow is drawn pointing south, as a northerly blows, and is then turned.
    expect tab.attribute(css(".wind-arrow path"), "transform") == "rotate(315)"
    expect tile(tab, "2027-02-27") == ["Open", "You 4"]
    expect tab.count(css("a.night.tone-4")) == 1 and tab.count(css("a.night.scored")) == 1
    expect tile(street.lee.open_tab("/nights?month=2027-02"), "2027-02-27") == ["E", "Open"]

    // The first of January 2027 is a Friday, so it follows four blanks.
    tab.click("The month before")
    expect tab.count(css(".month > span:empty")) == 4
  })
}

fn tile(tab: BrowserTab, date: Str) -> List<Text> {
  tab.texts(css("a[href='/nights/{date}'] :is(.wind, .average, .own)"))
}

// ## Areas

fn area_rows(tab: BrowserTab) -> List<Text> { tab.texts(css(".area-averages li > *")) }

test "the areas' averages come with the neighbourhood's, five minutes after closing"
    with test_tabs {
  play(() => {
    _ = rate_monday([1, 1, 2, 2], [5, 5, 4])
    admin = signed_in("admin")
    move_clock(calendar.closes_at(monday) + 4m - Clock.now())
    expect all_averages(admin, monday) == [none, none, none]
    tab = signed_in("east1").open_tab("/nights/{monday}")
    expect area_rows(tab) == ["West", "No average yet", "East", "No average yet"]

    wait_until_settled(monday)
    expect all_averages(admin, monday) == [29, 15, 47]
    tab.reload()
    expect area_rows(tab) == ["West", "1.5 Noticeable", "East", "4.7 Sleepless"]
  })
}

test "a withheld average looks the same as one with too few ratings, to everyone" with test_tabs {
  play(() => {
    (street, admin) = (rate_monday([1, 1, 2, 2], [5, 5]), signed_in("admin"))
    wait_until_settled(monday)
    for viewer in [admin, copy street.lee, signed_in("west1")] {
      expect all_averages(viewer, monday) == [some(27), none, none]
      tab = viewer.open_tab("/nights/{monday}")
      expect area_rows(tab) == ["West", "No average", "East", "No average"]
      expect tab.has_text(
        css(".area-averages"),
        "fewer than 3 of its households rated it, or if it's withheld",
      )
    }
  })
}

test "one household with no area withholds the largest area's average, but three don't" {
  play(() => {
    outside = each(1, 3)
    _ = rate_monday([1, 1, 2, 2], [5, 5, 4], outside: List.filled(outside, 1))
    admin = signed_in("admin")
    wait_until_settled(monday)
    expect all_averages(admin, monday)
      == if outside == 1 { [some(26), none, some(47)] } else { [some(23), some(15), some(47)] }
  })
}

test "nothing that's done to areas or accounts changes a night's averages" {
  play(() => {
    _ = rate_monday([1, 1, 2], [5, 5, 4], outside: [3])
    admin = signed_in("admin")
    wait_until_settled(monday)
    expect all_averages(admin, monday) == [some(30), some(13), none]

    _ = admin.send(Server.areas.rename(east, Edit.of("East", "Creek Road")))
    admin.send(Server.areas.add("North"))
    admin.send(Server.people.set_area(id_of(admin, "other1"), 3))
    admin.send(Server.people.set_disabled(id_of(admin, "west1"), true))
    admin.send(Server.people.set_role(id_of(admin, "west2"), :liaison))
    admin.send(Server.people.set_area(id_of(admin, "west3"), east))
    kill()
    start([])
    expect all_averages(admin, monday) == [some(30), some(13), none, none]
  })
}

test "a move counts from the first night that isn't over, and not for one that's still open" {
  play(() => {
    (admin, in_west, in_east) =
      (add_west_and_east(), households_in(west, 3), households_in(east, 4))
    (ann, tuesday) = (id_of(admin, "east1"), date("2027-03-02"))
    move_clock(tuesday.start_of_day() + 2h - Clock.now())  // noon in Brisbane
    admin.send(Server.people.set_area(ann, none))
    wait(1m)
    admin.send(Server.people.set_area(ann, west))
    move_clock(24h)
    for night in [monday, tuesday] {
      rate_night(in_east, night, [5, 3, 3, 3])
      rate_night(in_west, night, [1, 1, 1])
    }

    wait_until_settled(tuesday)
    expect all_averages(admin, monday) == [24, 10, 35]
    expect all_averages(admin, tuesday) == [24, 20, 30]
  })
}

test "a placing counts for a night until 4 am, to the millisecond" {
  var db = State {}
  late_by = each(-1ms, 0ms)
  put_placing(edit db, "ann", west, calendar.opens_at(friday) + late_by)
  expect db.area_on("ann", friday) == if late_by < 0ms { some(west) } else { none }
  expect db.area_on("ann", saturday) == west and db.area_on("bo", saturday) is none
}

test "until there's an area, a household's screens say nothing of them" with test_tabs {
  play(() => {
    tab = resident("ann")
      .open_tab(each("/nights/2027-02-25", "/nights/2027-02-28", "/", "/findings"))
    expect not tab.screen().lower_ascii().contains("area")
  })
}
