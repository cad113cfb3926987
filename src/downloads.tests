import calls { Edit }
import test_tabs { TestFile }
import server/backend { fake_user }
import server/scenarios
import ../share/calendar
import ./main { play }
import ./ratings
import ./helpers/days { friday, monday, saturday, sunday, wait_until_settled }
import ./helpers/stores { put_log, put_rating }
import ./helpers/stories { after_one_late_log, rate_monday }
import ./helpers/street { Street, log_night, rate_night }

// The rows below the heading, without the quotes that a cell may be given.
fn rows_of(file: TestFile) -> List<Text> {
  file.text().lines()[1..].map(line => line.replace("\"", ""))
}

test "the spreadsheets leave an unrated night blank, and have only what their reader may see"
    with scenarios, test_tabs {
  play(() => {
    street = Street()
    street.record(friday, :west, ["Crushing"], [5, 4, 4])
    street.record(saturday, :west, ["Crushing"], [])
    rate_night(street.homes[1..], saturday, [5])
    street.record(sunday, :west, ["Crushing"], [1, 1, 1])
    _ = street.homes[0].send(Server.ratings.set_note(friday, Edit.of("", "=Beepers")))
    wait_until_settled(saturday)

    tab = street.homes[0].open_tab("/nights")
    tab.click("Download the neighbourhood's nights")
    tab.click("Download your own diary")
    files = tab.downloads()
    expect files[0].text().contains("Wind from,Logged late,Crushing,Train loading")
    expect rows_of(files[0])
      == ["2027-02-26,4.3,W,,Ran,Didn't run", "2027-02-27,,W,,Ran,Didn't run"]
    expect rows_of(files[1])
      == ["2027-02-26,Sleepless,'=Beepers,W,Ran,Didn't run", "2027-02-28,Peaceful,,,,"]
  })
}

test "the neighbourhood's spreadsheet marks a night that was logged late" with scenarios {
  play(() => {
    lines =
      after_one_late_log().homes[0].send(Server.downloads.neighbourhood()).replace("\"", "").lines()
    expect lines[0].ends_with("Wind from,Logged late,Crushing,Train loading")
    expect lines[1..] == [
      "2027-02-28,4.0,W,Yes,Ran,Didn't run",
      "2027-03-01,4.0,W,,Ran,Didn't run",
      "2027-03-02,4.0,W,,Ran,Didn't run",
      "2027-03-03,2.0,W,,Didn't run,Didn't run",
      "2027-03-04,2.0,W,,Didn't run,Didn't run",
      "2027-03-05,2.0,W,,Didn't run,Didn't run",
    ]
  })
}

test "the neighbourhood's spreadsheet has a column for each area, which is blank with no average"
    with scenarios {
  play(() => {
    (in_east, outside, cells): (List<Int>, List<Int>, Text) =
      each(([5, 5, 4], [], "2.9,1.5,4.7"), ([5, 5], [], "2.7,,"), ([5, 5, 4], [1], "2.6,,4.7"))
    lee = rate_monday([1, 1, 2, 2], in_east, outside: outside).lee
    log_night(lee, monday, :west, ["Crushing"])
    wait_until_settled(monday)
    expect lee.send(Server.downloads.neighbourhood()).replace("\"", "").lines() == [
      "Night,Average (1 peaceful to 5 sleepless),Average: West,Average: East,Wind from,Logged late,Crushing,Train loading",
      "2027-03-01,{cells},W,,Ran,Didn't run",
    ]
  })
}

// One version of a log. There are few enough kinds that a correction often puts one back.
data Telling { is_calm: Bool, crushing: Bool? }

fn Telling.conditions(self) -> Conditions {
  var did_run = Map<Text, Bool>()
  if @crushing is some(ran) { did_run["Crushing"] = ran }
  Conditions { wind: if @is_calm { :calm } else { :west }, did_run }
}

// The versions are written a millisecond before the night closes, and then just as it does.
test "a night is marked exactly when its log no longer says what it did at closing" (
  in_time: [Telling?; 2],
  afterwards: [Telling?; 2],
) {
  (early, late) = (in_time.filter_map(it => it), afterwards.filter_map(it => it))
  closing = calendar.closes_at(friday)
  var db = State {}
  for name in ["ann", "bo", "cy"] { put_rating(edit db, name, friday, :broken) }
  for told in early { put_log(edit db, friday, told.conditions(), closing - 1ms) }
  for told in late { put_log(edit db, friday, told.conditions(), closing) }

  cells = neighbourhood(fake_user("ann"), db, closing + 1h).lines()[1].split(',').list()
  expect cells[3..] == [if (early + late).last() != early.last() { "Yes" } else { "" }]
}
