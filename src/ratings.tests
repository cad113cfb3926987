// A scene starts on Monday 1 March 2027, at 7 pm in Brisbane. So last night is Sunday's.
import test_tabs
import server/scenarios { TestClient, anonymous, kill, start }
import ../share/calendar { date }
import ./account { signed_in }
import ./main { play }
import ./people { liaison, resident }

with scenarios

pub const sunday = date("2027-02-28")
pub const saturday = date("2027-02-27")
pub const friday = date("2027-02-26")

// Their ratings of the open nights, with last night's first.
pub fn open_ratings(household: TestClient) -> List<Rating?> {
  household.send(Server.ratings.open_nights()).map(night => night.rating)
}

test "a household has one rating for a night, and it lasts through a restart" {
  play(() => {
    (ann, bo) = (resident("ann"), resident("bo"))
    ann.send(Server.ratings.rate(sunday, :broken))
    ann.send(Server.ratings.rate(sunday, :sleepless))
    bo.send(Server.ratings.rate(friday, :peaceful))
    kill()
    start([])
    expect open_ratings(ann) == [some(:sleepless), none, none]
    expect open_ratings(bo) == [none, none, some(:peaceful)]
  })
}

test "a night that isn't over, or has closed, can't be rated" {
  play(() => {
    ann = resident("ann")
    expect ann.send(Server.ratings.rate(date(each("2027-03-01", "9999-12-31")), :peaceful)) fails e
      and e.message == "That night isn't over yet. Rate it in the morning."
    expect ann.send(Server.ratings.rate(date(each("2027-02-25", "0000-01-01")), :peaceful)) fails e
      and e.message == "That night has closed, so its ratings can no longer change."
  })
}

test "the liaison, the coordinator and a stranger can't rate" {
  play(() => {
    for other in [liaison(), signed_in("admin")] {
      expect other.send(Server.ratings.rate(sunday, :peaceful)) fails e
        and e.message == "Only a household can rate a night."
    }

    expect anonymous().send(Server.ratings.rate(sunday, :peaceful)) fails e
      and e.kind is :signed_out
  })
}

test "one tap rates a night" with test_tabs {
  play(() => {
    ann = resident("ann")
    ann.open_tab("/").click("Saturday: Restless")
    expect open_ratings(ann) == [none, some(:restless), none]
  })
}
