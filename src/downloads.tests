import calls { Edit }
import test_tabs { TestFile }
import server/scenarios
import ./findings { after_one_late_log }
import ./main { play }
import ./mine_log { liaison_with_list, log_night }
import ./nights { households, rate_all, wait_until_settled }
import ./ratings { friday, saturday, sunday }

// The rows below the heading, without the quotes that a cell may be given.
fn rows_of(file: TestFile) -> List<Text> {
  file.text().lines()[1..].map(line => line.replace("\"", ""))
}

test "the spreadsheets leave an unrated night blank, and have only what their reader may see"
    with scenarios, test_tabs {
  play(() => {
    (street, lee) = (households(["ann", "bo", "cy"]), liaison_with_list())
    rate_all(street, friday, [:sleepless, :broken, :broken])
    rate_all(street[1..], saturday, [:sleepless])
    rate_all(street, sunday, [:peaceful, :peaceful, :peaceful])
    _ = street[0].send(Server.ratings.set_note(friday, Edit.of("", "=Beepers")))
    for night in [friday, saturday, sunday] { log_night(lee, night, :west, ["Crushing"]) }
    wait_until_settled(saturday)

    tab = street[0].open_tab("/nights")
    tab.click("Download the neighbourhood's nights")
    tab.click("Download your own diary")
    files = tab.downloads()
    expect files[0].text().contains("Wind from,Crushing,Train loading")
    expect rows_of(files[0]) == ["2027-02-26,4.3,W,Ran,Didn't run", "2027-02-27,,W,Ran,Didn't run"]
    expect rows_of(files[1])
      == ["2027-02-26,Sleepless,'=Beepers,W,Ran,Didn't run", "2027-02-28,Peaceful,,,,"]
  })
}

test "the neighbourhood's spreadsheet marks a night that was logged late" with scenarios {
  play(() => {
    lines = after_one_late_log().0.send(Server.downloads.neighbourhood()).replace("\"", "").lines()
    expect lines[0].ends_with("Wind from,Logged late,Crushing,Train loading")
    expect lines[1..] == [
      "2027-02-28,4.0,W,Yes,Ran,Didn't run",
      "2027-03-01,4.0,W,,Ran,Didn't run",
      "2027-03-02,4.0,W,,Ran,Didn't run",
      "2027-03-03,2.0,W,,Didn't run,Didn't run",
      "2027-03-04,2.0,W,,Didn't run,Didn't run",
      "2027-03-05,2.0,W,,Didn't run,Didn't run",
    ]
  })
}
