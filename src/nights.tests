import test_tabs { css }
import server/scenarios { TestClient, wait }
import ../share/scale { Rating }
import ./main { play }
import ./mine_log { liaison_with_list, log_night }
import ./people { resident }
import ./ratings { friday, saturday, sunday }

with scenarios

pub fn households(names: [Text]) -> List<TestClient> { names.map(name => resident(name)) }

// The first household gives the first rating, and so on. Any that are left over don't rate.
pub fn rate_all(raters: [TestClient], night: Date, given: [Rating]) {
  for i, rating in given { raters[i].send(Server.ratings.rate(night, rating)) }
}

fn average_for(viewer: TestClient, night: Date) -> Score? {
  viewer.send(Server.nights.detail(night)).average
}

test "an average needs a closed night and three households, and leaves out those that didn't rate" {
  play(() => {
    street = households(["ann", "bo", "cy", "di", "ed"])
    rate_all(street, friday, [:sleepless, :sleepless, :broken])
    rate_all(street, saturday, [:sleepless, :sleepless])
    expect average_for(street[0], friday) is none
    wait(72h)
    expect [friday, saturday, sunday].map(night => average_for(street[4], night))
      == [some(47), none, none]
  })
}

test "a resident sees the average and the log only when the night has closed" with test_tabs {
  play(() => {
    street = households(["ann", "bo", "cy"])
    rate_all(street, friday, [:broken, :peaceful, :noticeable])
    log_night(liaison_with_list(), friday, :north_west, ["Crushing"])
    tab = street[0].open_tab("/nights/2027-02-26")
    expect tab.has_text(css(".neighbourhood"), "until Monday night")
    expect tab.has_text(css(".history"), "You'll see the log once this night has closed")
    tab.close()

    wait(9h)
    later = street[0].open_tab("/nights/2027-02-26")
    expect later.texts(css(".big-score")) == ["4 Broken", "2.3 Noticeable"]
    expect later.texts(css(".version .wind")) == ["North-westerly"]
    expect later.texts(css(".version dt, .version dd"))
      == ["Ran", "Crushing", "Didn't run", "Train loading"]
    expect later.count(css("main button")) == 0
  })
}

test "a night that nobody rated or logged says so" with test_tabs {
  play(() => {
    tab = resident("ann").open_tab("/nights/2027-02-25")
    expect tab.has_text(css(".own-rating"), "You didn't rate this night")
    expect tab.has_text(css(".neighbourhood"), "Fewer than 3 households")
      and tab.count(css(".score")) == 0
    expect tab.has_text(css(".history"), "The liaison hasn't logged this night")
    tab.visit("/nights/2027-03-01")
    expect tab.is_visible("This night isn't over yet.")
  })
}

test "residents see a late correction, its reason and what it replaced" with test_tabs {
  play(() => {
    (lee, ann) = (liaison_with_list(), resident("ann"))
    log_night(lee, friday, :north, ["Crushing"])
    wait(9h)
    desk = lee.open_tab("/nights/2027-02-26")
    desk.click("Southerly")
    desk.type("Why are you correcting it?", "Misread the mast")
    desk.set_network(:lost_reply(1))
    desk.click("Save correction")
    wait(45s)

    tab = ann.open_tab("/nights/2027-02-26")
    expect tab.texts(css(".version .wind")) == ["Southerly", "Northerly"]
    expect tab.texts(css(".version .badge")) == ["Written after the night closed", "Replaced"]
    expect tab.is_visible("Misread the mast")
  })
}
