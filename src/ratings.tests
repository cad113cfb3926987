import tasks
import test_tabs { css, open_tab }
import server/scenarios { TestClient, anonymous, kill, move_clock, start, wait }
import ../share/helpers { date }
import ./main { play }
import ./people
import ./helpers/accounts {
  add_west_and_east, east, households, invited, liaison, resident, signed_in,
}
import ./helpers/days { friday, sunday, sunday_plus }

with scenarios

// Their ratings of the open nights, with last night's first.
fn open_ratings(household: TestClient) -> List<Rating?> {
  household.send(Server.ratings.open_nights()).map(night => night.rating)
}

test "a household has one rating for a night, and it lasts through a restart" {
  play(() => {
    (ann, bo) = (resident("ann"), resident("bo"))
    ann.send(Server.ratings.rate(sunday, :broken))
    ann.send(Server.ratings.rate(sunday, :sleepless))
    bo.send(Server.ratings.rate(friday, :peaceful))
    kill()
    start([])
    expect open_ratings(ann) == [some(:sleepless), none, none]
    expect open_ratings(bo) == [none, none, some(:peaceful)]
  })
}

test "a night that isn't over, or has closed, can't be rated" {
  play(() => {
    ann = resident("ann")
    expect ann.send(Server.ratings.rate(date(each("2027-03-01", "9999-12-31")), :peaceful)) fails e
      and e.message == "That night isn't over yet. Rate it in the morning."
    expect ann.send(Server.ratings.rate(date(each("2027-02-25", "0000-01-01")), :peaceful)) fails e
      and e.message == "That night has closed, so its ratings can no longer change."
  })
}

test "the liaison, the coordinator and a stranger can't rate" {
  play(() => {
    for other in [liaison(), signed_in("admin")] {
      expect other.send(Server.ratings.rate(sunday, :peaceful)) fails e
        and e.message == "Only a household can rate a night."
    }

    expect anonymous().send(Server.ratings.rate(sunday, :peaceful)) fails e
      and e.kind is :signed_out
  })
}

test "a closed night's rating can't be changed, given a note or taken back" {
  play(() => {
    ann = resident("ann")
    ann.send(Server.ratings.rate(friday, :broken))
    seen = Seen.of(OwnNight { date: friday, rating: :broken, note: "" })
    wait(9h)
    expect ann.send(Server.ratings.rate(friday, :peaceful)) fails e
      and e.message.contains("has closed")
    expect ann.send(Server.ratings.set_note(friday, Edit.of("", "Late"))) fails e
      and e.message.contains("has closed")
    expect ann.send(Server.ratings.take_back(seen)) fails e and e.message.contains("has closed")
  })
}

test "a note needs a rating, and a phone that's behind can't clear or overwrite one" {
  play(() => {
    ann = resident("ann")
    noting = Server.ratings.set_note(sunday, Edit.of("", "Beepers"))
    expect ann.send(noting) fails e and e.message == "Rate the night before you add a note."
    ann.send(Server.ratings.rate(sunday, :broken))
    before_note = Seen.of(ann.send(Server.ratings.open_nights())[0])
    _ = ann.send(noting)
    expect ann.send(Server.ratings.take_back(before_note)) fails e and e.code == "changed_elsewhere"
    expect ann.send(Server.ratings.set_note(sunday, Edit.of("", "Trains"))) fails _
    expect ann.send(Server.ratings.open_nights())[0].note == "Beepers"
  })
}

test "five households rate at the same moment, and each keeps its own answer" {
  play(() => {
    households = Rating.all.map(rating => resident(rating.name))
    simulate(only: [], () => {
      _ = tasks.map_index(
        5,
        i => households[i].post_call(Server.ratings.rate(sunday, Rating.all[i])),
      )
    })

    for i, household in households { expect open_ratings(household)[0] == Rating.all[i] }
  })
}

test "one phone's new rating and another's note are both kept, when they're sent together" {
  play(() => {
    ann = resident("ann")
    ann.send(Server.ratings.rate(sunday, :broken))
    simulate(only: [], () => {
      _ = tasks.map_index(2, i => if i == 0 {
        ann.post_call(Server.ratings.rate(sunday, :sleepless))
      } else {
        ann.post_call(Server.ratings.set_note(sunday, Edit.of("", "Beepers")))
      })
    })

    expect ann.send(Server.ratings.open_nights())[0]
      == OwnNight { date: sunday, rating: :sleepless, note: "Beepers" }
  })
}

test "a rating that's sent again isn't lost, even if the server crashes or its disk fails" {
  play(() => {
    ann = resident("ann")
    same_call = ann.with_header("idempotency-key", "sunday")
    _ = simulate(() => same_call.post_call(Server.ratings.rate(sunday, :broken)))
    same_call.send(Server.ratings.rate(sunday, :broken))
    expect open_ratings(ann) == [some(:broken), none, none]
  })
}

// ## Through the page

const pressed = css("[aria-pressed=true] b")

test "a resident rates a night, adds a note, changes the rating and clears it" with test_tabs {
  play(() => {
    ann = resident("ann")
    tab = ann.open_tab("/")
    expect tab.is_visible("Sunday night, 28 February") and tab.count(pressed) == 0
    expect tab.is_visible("Not rated yet. It's open until Monday night.")
    tab.click("Saturday: Restless")
    expect open_ratings(ann) == [none, some(:restless), none]
    expect tab.is_visible("Saved as Restless. You can change it until Tuesday night.")

    tab.click("Add a private note for Saturday")
    tab.type("A note that only you can see", "Beepers at 2 am")
    tab.click("Save note")
    tab.click("Saturday: Broken")
    expect tab.texts(pressed) == ["Broken"] and tab.is_visible("Beepers at 2 am")

    tab.click("Clear rating for Saturday")
    tab.click("Clear")
    expect open_ratings(ann) == [none, none, none] and tab.count(pressed) == 0
  })
}

test "each button saves its own rating, for its own night" with test_tabs {
  play(() => {
    ann = resident("ann")
    tab = ann.open_tab("/")
    for age, weekday in ["Sunday", "Saturday", "Friday"] {
      for label in ["Sleepless", "Broken", "Restless", "Noticeable", "Peaceful"] {
        tab.click("{weekday}: {label}")
        expect open_ratings(ann)[age]?.name == label.lower_ascii()
      }
    }
  })
}

test "the last of two taps stands, whatever the network does to the first" with test_tabs {
  play(() => {
    ann = resident("ann")
    tab = ann.open_tab("/")
    tab.set_network(each(:lost_request(1), :lost_reply(1), :late_request(5s), :repeat(5s)))
    tab.click("Sunday: Broken")
    tab.set_network(:ok)
    tab.click("Sunday: Peaceful")
    wait(45s)
    expect open_ratings(ann)[0] == :peaceful and tab.texts(pressed) == ["Peaceful"]
  })
}

test "a rating that can't be saved doesn't stay on the screen" with test_tabs {
  play(() => {
    tab = resident("ann").open_tab("/")
    tab.set_network(:offline)
    tab.click("Sunday: Broken")
    expect tab.is_visible("Saving…")
    wait(1m)
    expect tab.count(pressed) == 0 and tab.has_text(css("body"), "The server can't be reached")
  })
}

test "a tap that arrives after the night has closed is refused, with the reason" with test_tabs {
  play(() => {
    ann = resident("ann")
    wait(9h - 10s)
    tab = ann.open_tab("/")
    tab.set_network(:offline)
    tab.click("Friday: Broken")
    wait(12s)
    tab.set_network(:ok)
    wait(15s)
    expect tab.has_text(css("body"), "That night has closed") and tab.count(pressed) == 0
  })
}

test "a page that's left open overnight asks about the new night" with test_tabs {
  play(() => {
    wait(8h + 58m)
    tab = resident("ann").open_tab("/")
    tab.click("Sunday: Broken")
    wait(4m)
    expect tab.texts(css("hgroup p")) == ["Monday night, 1 March"]
    expect not tab.is_visible("Friday night, 26 February")
    expect tab.attribute("Sunday: Broken", "aria-pressed") == "true"
  })
}

const wait_for_morning = "Tonight can be rated in the morning."

test "from 9 pm until 4 am, the night is named, and replacing its rating asks first"
    with test_tabs {
  set_time_limit(120s)
  play(() => {
    ann = resident("ann")
    wait(1h + 59m)
    tab = ann.open_tab("/")
    for label in ["Broken", "Peaceful"] { tab.click("Sunday: {label}") }
    expect open_ratings(ann)[0] == :peaceful
    expect tab.texts(css("h1")) == ["How was last night?"] and not tab.is_visible(wait_for_morning)

    for delay in [1m, 6h] {
      wait(delay)
      expect tab.texts(css("h1")) == ["How was Sunday night?"] and tab.is_visible(wait_for_morning)
    }

    tab.click("Sunday: Sleepless")
    expect tab.is_visible("Change your rating of Sunday night, 28 February?")
    tab.click("Keep Peaceful")
    expect open_ratings(ann)[0] == :peaceful and tab.texts(pressed) == ["Peaceful"]
    tab.click("Sunday: Sleepless")
    tab.click("Change to Sleepless")
    tab.click("Saturday: Restless")
    tab.click("Sunday: Sleepless")
    expect open_ratings(ann) == [some(:sleepless), some(:restless), none]
    tab.click("Saturday: Broken")
    expect tab.is_visible("Change your rating of Saturday night, 27 February?")
    tab.click("Keep Restless")

    wait(1h + 5s)
    expect tab.texts(css("hgroup > *")) == ["How was last night?", "Monday night, 1 March"]
    tab.click("Sunday: Broken")
    expect open_ratings(ann) == [none, some(:broken), some(:restless)]
    expect not tab.is_visible(wait_for_morning)
  })
}

test "it's night-time at 9 pm even if the page is offline, or its clock is behind" with test_tabs {
  play(() => {
    ann = resident("ann")
    wait(1h + 55m)
    tab = ann.open_tab("/")
    if each(true, false) {
      tab.set_network(:offline)
      wait(5m)
    } else {
      move_clock(5m)
    }

    wait(5s)
    expect tab.texts(css("h1")) == ["How was Sunday night?"]
  })
}

test "at 3 am, a night's own screen replaces its rating without asking" with test_tabs {
  play(() => {
    ann = resident("ann")
    ann.send(Server.ratings.rate(sunday, :peaceful))
    wait(8h)
    tab = ann.open_tab("/nights/{sunday}")
    tab.click("Sunday: Sleepless")
    expect open_ratings(ann)[0] == :sleepless and not tab.is_visible("Change to Sleepless")
  })
}

test "a question that's left open past 4 am never rates the new night" with test_tabs {
  play(() => {
    ann = resident("ann")
    wait(8h + 59m)
    tab = ann.open_tab("/")
    for label in ["Peaceful", "Sleepless"] { tab.click("Sunday: {label}") }
    wait(3m)
    expect not tab.is_visible("Change to Sleepless")
    expect open_ratings(ann) == [none, some(:peaceful), none]
  })
}

const not_shown = "Nobody else is shown your rating or note"
const can_reveal = "can reveal a rating when few households rate or all agree"

test "the welcome and rating screens say that an average can reveal a rating" with test_tabs {
  play(() => {
    tab = if each(true, false) { resident("ann").open_tab("/") } else { open_tab("/") }
    expect tab.screen().contains(not_shown) and tab.screen().contains(can_reveal)
    expect not tab.screen().contains("Nobody else sees")
  })
}

test "every screen that asks for a rating, or shows its owner one, makes just that promise"
    with test_tabs {
  play(() => {
    ann = resident("ann")
    ann.send(Server.ratings.rate(friday, :broken))
    wait(each(0h, 72h))
    tab = if each(true, false) { ann.open_tab("/") } else { open_tab("/") }
    for address in ["/", "/nights/{friday}", "/nights/{sunday_plus(3)}", "/account"] {
      tab.visit(address)
      screen = tab.screen()
      if tab.count(css(".welcome, .rating-form, .own-rating .score")) > 0 {
        expect screen.contains(not_shown) and screen.contains(can_reveal)
      }

      expect not screen.contains("Nobody else sees") and not screen.contains("Only you can see")
    }
  })
}

test "the rating screens say that an area's average can reveal a rating, even after a move"
    with test_tabs {
  play(() => {
    (admin, (ann, ann_id)) = (add_west_and_east(), invited("ann", :resident, area: east))
    wait(24h)
    if each(true, false) { admin.send(Server.people.set_area(ann_id, none)) }
    screen = ann.open_tab(each("/", "/nights/2027-03-01")).screen()
    expect screen.contains(not_shown) and screen.contains(can_reveal)
    expect screen.contains(
      "your rating also goes into that area's average, which can reveal a rating as the neighbourhood's can"
    )
  })
}
