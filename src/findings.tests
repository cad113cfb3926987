// Which nights the findings count. Their other subjects are in the findings_*.tests beside this.
import test_tabs { css }
import server/backend { fake_user }
import server/scenarios { move_clock }
import ../share/conditions { Conditions }
import ../share/report
import ../share/scale { Rating }
import ./main { play }
import ./people
import ./helpers/accounts { id_of, signed_in, west }
import ./helpers/days { sunday, sunday_plus }
import ./helpers/readings { top_figures, without_areas }
import ./helpers/stores { put_night, put_placing }
import ./helpers/stories { after_eleven_nights }
import ./helpers/street { Street, let_nights_close, log_night }

with scenarios

test "residents and the liaison get the same findings, and a household can get its own" {
  play(() => {
    street = after_eleven_nights()
    (ann, lee) = (street.homes[0], street.lee)
    shared = ann.send(Server.findings.report_for(:neighbourhood, :all_time))
    expect shared == lee.send(Server.findings.report_for(:neighbourhood, :all_time))
    expect top_figures(shared) == [41, 3, 18, 4]
    expect (shared.night_count(), shared.unrated, shared.unlogged) == (8, 2, 1)

    own = ann.send(Server.findings.report_for(:household, :all_time))
    expect top_figures(own) == [45, 4, 13, 4]
    expect lee.send(Server.findings.report_for(:household, :all_time)).night_count() == 0
  })
}

test "an open night isn't in the findings, even in a household's own" {
  play(() => {
    street = Street()
    street.record(sunday, :west, ["Crushing"], [4, 4, 4])
    reader = if each(true, false) { copy street.lee } else { copy street.homes[0] }
    expect reader.send(Server.findings.report_for(each(without_areas), :all_time)) == report.of([])
  })
}

test "a corrected night counts once, as it was corrected" {
  play(() => {
    street = after_eleven_nights()
    (ann, lee) = (street.homes[0], street.lee)
    log_night(lee, sunday, :west, [], reason: "The crusher was down")
    log_night(lee, sunday_plus(7), :west, ["Crushing"], reason: "Wrong wind")

    // With crushing it's now (4.7 + 3.7 + 1.0) / 3, and without (4.0 + 1.0 + 2.0 + 1.3 + 2.7) / 5.
    found = ann.send(Server.findings.report_for(:neighbourhood, :all_time))
    expect top_figures(found) == [31, 3, 22, 5]
  })
}

test "a household's ratings stay in the findings when it's disabled, or made the liaison" {
  play(() => {
    (street, admin) = (Street(), signed_in("admin"))
    street.live_through(:west, [], [5, 1, 3])
    ann_id = id_of(admin, "ann")
    if each(true, false) {
      admin.send(Server.people.set_disabled(ann_id, true))
    } else {
      admin.send(Server.people.set_role(ann_id, :liaison))
    }

    let_nights_close()
    found = admin.send(Server.findings.report_for(:neighbourhood, :all_time))
    expect found.winds.filter_map(it => it.average) == [30]
  })
}

test "the counts of nights left out don't show that a lone household rated" {
  play(() => {
    street = Street()
    street.live_through(none, [], [5])
    let_nights_close()
    expect street.homes[1].send(Server.findings.report_for(:neighbourhood, :all_time))
      == report.of([])
  })
}

test "a period counts back from the newest closed night" {
  play(() => {
    ann = copy after_eleven_nights().homes[0]
    move_clock(24h * 19)
    expect ann.send(Server.findings.report_for(:neighbourhood, :month)).night_count() == 8
    move_clock(24h)
    expect ann.send(Server.findings.report_for(:neighbourhood, :month)).night_count() == 7
    expect ann.send(Server.findings.report_for(:neighbourhood, :quarter)).night_count() == 8
  })
}

test "a month is 30 nights, a quarter 90 and a year 365, at any time of day" {
  var db = State {}
  db.areas.put(west, state.Area { name: "West" })
  homes: List<Text> = ["ann", "bo", "cy"]
  for home in homes { put_placing(edit db, home, west, Moment.from_ms(0)) }
  for night in calendar.nights_back_from(sunday, 400) {
    given = homes.map(home => (home, Rating.broken))
    put_night(edit db, night, Conditions { wind: :west, did_run: Map() }, given)
  }

  now = calendar.settles_at(sunday) + each(0ms, 6h, 24h - 1ms)
  whose = each(without_areas + [:area(west)])
  counted = [Period.month, :quarter, :year, :all_time].map(period => {
    report_for(fake_user("ann"), db, now, whose, period).night_count()
  })

  expect counted == [30, 90, 365, 400]
}

test "the page asks for the period that's chosen" with test_tabs {
  play(() => {
    ann = copy after_eleven_nights().homes[0]
    move_clock(24h * 20)  // so that the first of the eleven isn't among the last 30
    tab = ann.open_tab("/findings")
    tab.type("Period", "The last 30 nights")
    expect tab.texts(css(".stats dd"))[0] == "7"
    tab.type("Period", each("The last 90 nights", "The last year", "All nights"))
    expect tab.texts(css(".stats dd"))[0] == "8"
  })
}
