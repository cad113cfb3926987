// Nights that were logged after they closed.
import calls { Edit }
import test_tabs { css }
import server/scenarios { move_clock }
import ./findings
import ./main { play }
import ./log_draft { LogDraft }
import ./mine_log
import ./helpers/days { sunday, sunday_plus }
import ./helpers/readings { top_figures }
import ./helpers/stories { after_eleven_nights, after_one_late_log }
import ./helpers/street { log_night }

with scenarios

// The fourth of the eleven is a night without crushing, the ninth has no rating and the last has no
// log.
test "late logs are counted on both sides, and only among the nights that count" {
  play(() => {
    street = after_eleven_nights()
    (ann, lee) = (street.homes[0], street.lee)
    log_night(lee, sunday, :west, ["Crushing", "Train loading"], reason: "Missed a train")
    for i in [3, 8] {
      log_night(lee, sunday_plus(i), :west, ["Train loading"], reason: "Likewise")
    }

    found = ann.send(Server.findings.report_for(:neighbourhood, :all_time))
    expect top_figures(found) == [41, 3, 18, 4]
    expect (found.worst()[0].late_count(), found.logged_late) == (2, 2)

    // Twenty days on, the first of the eleven isn't among the last 30 nights.
    move_clock(24h * 20)
    expect ann.send(Server.findings.report_for(:neighbourhood, :month)).logged_late == 1
  })
}

test "the findings say how many of their nights were logged late" with test_tabs {
  play(() => {
    street = after_one_late_log()
    (ann, lee) = (street.homes[0], street.lee)
    tab = ann.open_tab("/findings?whose={each("neighbourhood", "household")}")
    crushing = ".by-wind article:first-child"
    expect tab.texts(css(".worst .verdict")) == ["Sleep was 2.0 points worse when it ran."]
    expect tab.texts(css(".worst .side small")) == ["3 nights", "3 nights"]
    expect tab.texts(css(".worst .late-count")) == ["1 of these nights was logged late."]
    expect tab.texts(css(".stats .logged-late dd")) == ["1"]

    (third, sixth) = (sunday_plus(2), sunday_plus(5))
    shown = lee.send(Server.mine_log.sheet(third)).form
    remarked = Edit.of(shown, LogDraft { ..shown, remark: "Belt squeal" })
    _ = lee.send(Server.mine_log.save(third, remarked, "Left it out"))
    tab.reload()
    expect tab.texts(css(".stats .logged-late dd")) == ["1"]

    log_night(lee, sixth, :east, [], reason: "Misread the mast")
    tab.reload()
    expect tab.texts(css(".stats .logged-late dd")) == ["2"]
    expect tab.texts(css("{crushing} h3")) == ["Crushing in a westerly"]
    expect tab.texts(css("{crushing} .side small")) == ["3 nights", "2 nights"]
    expect tab.has_text(css("{crushing} .verdict"), "Too few nights")
    expect tab.texts(css("{crushing} .late-count")) == ["1 of these nights was logged late."]

    log_night(lee, sixth, :west, [], reason: "It was right before")
    tab.reload()
    expect tab.texts(css(".stats .logged-late dd")) == ["1"]
  })
}
