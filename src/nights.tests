import tasks
import test_tabs { BrowserTab, css }
import server/scenarios { TestClient, move_clock, wait }
import ../share/scale { Rating }
import ./account { signed_in }
import ./main { play }
import ./mine_log { liaison_with_list, log_night }
import ./people { resident }
import ./ratings { friday, saturday, sunday }
import ./state { put_rating }

with scenarios

pub fn households(names: [Text]) -> List<TestClient> { names.map(name => resident(name)) }

// The first household gives the first rating, and so on. Any that are left over don't rate.
pub fn rate_all(raters: [TestClient], night: Date, given: [Rating]) {
  for i, rating in given { raters[i].send(Server.ratings.rate(night, rating)) }
}

pub fn wait_until_settled(night: Date) { wait(calendar.settles_at(night) - Clock.now()) }

fn average_for(viewer: TestClient, night: Date) -> Score? {
  viewer.send(Server.nights.detail(night)).average
}

test "an average needs a closed night and three households, and leaves out those that didn't rate" {
  play(() => {
    street = households(["ann", "bo", "cy", "di", "ed"])
    rate_all(street, friday, [:sleepless, :sleepless, :broken])
    rate_all(street, saturday, [:sleepless, :sleepless])
    expect average_for(street[0], friday) is none
    wait(72h)
    expect [friday, saturday, sunday].map(night => average_for(street[4], night))
      == [some(47), none, none]
  })
}

// The first 150 say Peaceful and the last 50 Sleepless, so a cap on the rows would hide the noise.
test "every household of a large town counts in an average, and the nights either side don't" {
  var db = State {}
  for i in 0..200 {
    household: Text = "household {i.zero_pad(3)}"
    put_rating(edit db, household, saturday, if i < 150 { :peaceful } else { :sleepless })
    for night in [friday, sunday] { put_rating(edit db, household, night, :broken) }
  }

  expect access.night_average(db, saturday, calendar.settles_at(sunday)) == 20
}

// If the average could be seen before the last rating had landed, its move would give that away.
test "a rating that's sent as the night closes is either in every average that's shown, or in none" {
  play(() => {
    street = households(["ann", "bo", "cy", "di"])
    rate_all(street, friday, [:peaceful, :peaceful, :peaceful])
    move_clock(calendar.closes_at(friday) - Clock.now() - each(0ms, 1ms, 3ms, 10ms))
    seen = simulate(only: [:slow], () => tasks.map_index(2, i => {
      if i == 0 {
        _ = street[3].post_call(Server.ratings.rate(friday, :sleepless))
        [average_for(street[3], friday)]
      } else {
        List.filled_by(4, _ => {
          wait(4ms)
          average_for(street[0], friday)
        })
      }
    }))

    wait(5m)
    was_saved = street[3].send(Server.nights.detail(friday)).own.rating is not none
    settled = if was_saved { 20 } else { 10 }
    expect average_for(street[0], friday) == settled
    expect seen.all(averages => averages.all(it => it is none or it == settled))
  })
}

test "a resident sees the average and the log only when the night has closed" with test_tabs {
  play(() => {
    street = households(["ann", "bo", "cy"])
    rate_all(street, friday, [:broken, :peaceful, :noticeable])
    log_night(liaison_with_list(), friday, :north_west, ["Crushing"])
    tab = street[0].open_tab("/nights/2027-02-26")
    expect tab.has_text(css(".neighbourhood"), "until Monday night")
    expect tab.has_text(css(".history"), "You'll see the log once this night has closed")
    tab.close()

    wait_until_settled(friday)
    later = street[0].open_tab("/nights/2027-02-26")
    expect later.texts(css(".big-score")) == ["4 Broken", "2.3 Noticeable"]
    expect later.texts(css(".version .wind")) == ["North-westerly"]
    expect later.texts(css(".version dt, .version dd"))
      == ["Ran", "Crushing", "Didn't run", "Train loading"]
    expect later.count(css("main button")) == 0
  })
}

test "a night that has just closed isn't said to have too few ratings" with test_tabs {
  play(() => {
    street = households(["ann", "bo", "cy"])
    rate_all(street, friday, [:broken, :broken, :broken])
    log_night(liaison_with_list(), friday, :west, [])
    wait(9h + 4m)
    tab = street[0].open_tab("/nights/2027-02-26")
    expect tab.has_text(css(".neighbourhood"), "Its average comes in a few minutes")
    tab.visit("/nights?month=2027-02")
    expect tile(tab, "2027-02-26") == ["W", "Soon", "You 4"]
    tab.visit("/findings")
    expect tab.texts(css(".stats dd")) == ["0", "0", "0", "0"]

    wait(1m)
    tab.reload()
    expect tab.texts(css(".stats dd")) == ["1", "0", "0", "0"]
  })
}

test "a night that nobody rated or logged says so" with test_tabs {
  play(() => {
    tab = resident("ann").open_tab("/nights/2027-02-25")
    expect tab.has_text(css(".own-rating"), "You didn't rate this night")
    expect tab.has_text(css(".neighbourhood"), "Fewer than 3 households")
      and tab.count(css(".score")) == 0
    expect tab.has_text(css(".history"), "The liaison hasn't logged this night")
    tab.visit("/nights/2027-03-01")
    expect tab.is_visible("This night isn't over yet.")
  })
}

test "residents see a late correction, its reason and what it replaced" with test_tabs {
  play(() => {
    (lee, ann) = (liaison_with_list(), resident("ann"))
    log_night(lee, friday, :north, ["Crushing"])
    wait(9h)
    desk = lee.open_tab("/nights/2027-02-26")
    desk.click("Southerly")
    desk.type("Why are you correcting it?", "Misread the mast")
    desk.set_network(:lost_reply(1))
    desk.click("Save correction")
    wait(45s)

    tab = ann.open_tab("/nights/2027-02-26")
    expect tab.texts(css(".version .wind")) == ["Southerly", "Northerly"]
    expect tab.texts(css(".version .badge")) == ["Written after the night closed", "Replaced"]
    expect tab.is_visible("Misread the mast")
  })
}

test "residents see each version's remarks, and who wrote it" with test_tabs {
  play(() => {
    desk = liaison_with_list().open_tab("/nights/2027-02-26")
    desk.click("Calm")
    desk.type(css("textarea"), "The crusher was down")
    desk.click("Save log")
    log_night(signed_in("admin"), friday, :north, [])
    wait(9h)

    tab = resident("ann").open_tab("/nights/2027-02-26")
    expect tab.texts(css(".replaced dd")) == ["Crushing, Train loading", "The crusher was down"]
    expect tab.texts(css(".version small")).map(line => Text(line.cut(',').0))
      == ["Coordinator", "lee"]
  })
}

test "the calendar has each night's average, wind and own rating" with test_tabs {
  play(() => {
    (street, lee) = (households(["ann", "bo", "cy"]), liaison_with_list())
    rate_all(street, friday, [:peaceful, :sleepless, :sleepless])
    rate_all(street, saturday, [:broken, :broken, :broken])
    log_night(lee, friday, :south, [])
    log_night(lee, friday, :north_west, [])
    log_night(lee, saturday, :east, [])
    wait_until_settled(friday)

    tab = street[0].open_tab("/nights")
    expect tab.texts(css("h1")) == ["March 2027"] and tab.count(css("a.night")) == 1
    tab.click("The month before")
    expect tile(tab, "2027-02-25") == ["No log", "–"]
    expect tile(tab, "2027-02-26") == ["NW", "3.7", "You 1"]

    // The arrow is drawn pointing south, as a northerly blows, and is then turned.
    expect tab.attribute(css(".wind-arrow path"), "transform") == "rotate(315)"
    expect tile(tab, "2027-02-27") == ["Open", "You 4"]
    expect tab.count(css("a.night.tone-4")) == 1 and tab.count(css("a.night.scored")) == 1
    expect tile(lee.open_tab("/nights?month=2027-02"), "2027-02-27") == ["E", "Open"]

    // The first of January 2027 is a Friday, so it follows four blanks.
    tab.click("The month before")
    expect tab.count(css(".month > span:empty")) == 4
  })
}

fn tile(tab: BrowserTab, date: Str) -> List<Text> {
  tab.texts(css("a[href='/nights/{date}'] :is(.wind, .average, .own)"))
}
