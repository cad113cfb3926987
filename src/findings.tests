import calls { Edit }
import random
import test_tabs { BrowserTab, css, open_blank_tab, open_tab, role }
import server/backend { fake_user }
import server/scenarios { TestClient, anonymous, becomes_true, move_clock, start, wait }
import ../share/comparison { Comparison }
import ../share/conditions { Conditions, Wind }
import ../share/report { read_off }
import ../share/scale { Rating }
import ./activities
import ./areas
import ./downloads
import ./main { play, play_with }
import ./mine_log { LogForm }
import ./people
import ./helpers/accounts {
  add_west_and_east, east, id_of, resident, sign_in_by_form, signed_in, west,
}
import ./helpers/days { last_night, monday, saturday, sunday, sunday_plus, wait_until_settled }
import ./helpers/readings { activity_rows, all_averages, top_figures, without_areas }
import ./helpers/stores { put_night, put_placing }
import ./helpers/stories {
  after_east_was_bothered, after_eleven_nights, after_one_late_log, rate_monday,
  weeks_after_east_was_bothered,
}
import ./helpers/street { Street, let_nights_close, log_as_unknown, log_night }

with scenarios

test "residents and the liaison get the same findings, and a household can get its own" {
  play(() => {
    street = after_eleven_nights()
    (ann, lee) = (street.homes[0], street.lee)
    shared = ann.send(Server.findings.report_for(:neighbourhood, :all_time))
    expect shared == lee.send(Server.findings.report_for(:neighbourhood, :all_time))
    expect top_figures(shared) == [41, 3, 18, 4]
    expect (shared.night_count(), shared.unrated, shared.unlogged) == (8, 2, 1)

    own = ann.send(Server.findings.report_for(:household, :all_time))
    expect top_figures(own) == [45, 4, 13, 4]
    expect lee.send(Server.findings.report_for(:household, :all_time)).night_count() == 0
  })
}

test "an open night isn't in the findings, even in a household's own" {
  play(() => {
    street = Street()
    street.record(sunday, :west, ["Crushing"], [4, 4, 4])
    reader = if each(true, false) { copy street.lee } else { copy street.homes[0] }
    expect reader.send(Server.findings.report_for(each(without_areas), :all_time)) == report.of([])
  })
}

test "a corrected night counts once, as it was corrected" {
  play(() => {
    street = after_eleven_nights()
    (ann, lee) = (street.homes[0], street.lee)
    log_night(lee, sunday, :west, [], reason: "The crusher was down")
    log_night(lee, sunday_plus(7), :west, ["Crushing"], reason: "Wrong wind")

    // With crushing it's now (4.7 + 3.7 + 1.0) / 3, and without (4.0 + 1.0 + 2.0 + 1.3 + 2.7) / 5.
    found = ann.send(Server.findings.report_for(:neighbourhood, :all_time))
    expect top_figures(found) == [31, 3, 22, 5]
  })
}

// The fourth is a night without crushing, the ninth has no rating and the last has no log.
test "late logs are counted on both sides, and only among the nights that count" {
  play(() => {
    street = after_eleven_nights()
    (ann, lee) = (street.homes[0], street.lee)
    log_night(lee, sunday, :west, ["Crushing", "Train loading"], reason: "Missed a train")
    for i in [3, 8] {
      log_night(lee, sunday_plus(i), :west, ["Train loading"], reason: "Likewise")
    }

    found = ann.send(Server.findings.report_for(:neighbourhood, :all_time))
    expect top_figures(found) == [41, 3, 18, 4]
    expect (found.worst()[0].late_count(), found.logged_late) == (2, 2)

    // Twenty days on, the first of the eleven isn't among the last 30 nights.
    move_clock(24h * 20)
    expect ann.send(Server.findings.report_for(:neighbourhood, :month)).logged_late == 1
  })
}

// That leaves two nights with crushing, at (4.7 + 3.7) / 2, and the same four without.
test "a night that's corrected to \"Not known\" is on neither side" {
  play(() => {
    street = after_eleven_nights()
    (ann, lee) = (street.homes[0], street.lee)
    log_as_unknown(lee, sunday)
    found = ann.send(Server.findings.report_for(:neighbourhood, :all_time))
    crushing = found.winds[Int(Wind.west)].comparisons.first_where(it => it.activity == "Crushing")
      else never
    expect (crushing.running.average, crushing.running.nights.size) == (some(42), 2)
    expect (crushing.idle.average, crushing.idle.nights.size) == (some(18), 4)
    expect crushing.verdict == :too_few_nights
  })
}

test "a household's ratings stay in the findings when it's disabled, or made the liaison" {
  play(() => {
    (street, admin) = (Street(), signed_in("admin"))
    street.live_through(:west, [], [5, 1, 3])
    ann_id = id_of(admin, "ann")
    if each(true, false) {
      admin.send(Server.people.set_disabled(ann_id, true))
    } else {
      admin.send(Server.people.set_role(ann_id, :liaison))
    }

    let_nights_close()
    found = admin.send(Server.findings.report_for(:neighbourhood, :all_time))
    expect found.winds.filter_map(it => it.average) == [30]
  })
}

test "the counts of nights left out don't show that a lone household rated" {
  play(() => {
    street = Street()
    street.live_through(none, [], [5])
    let_nights_close()
    expect street.homes[1].send(Server.findings.report_for(:neighbourhood, :all_time))
      == report.of([])
  })
}

test "a period counts back from the newest closed night" {
  play(() => {
    ann = copy after_eleven_nights().homes[0]
    move_clock(24h * 19)
    expect ann.send(Server.findings.report_for(:neighbourhood, :month)).night_count() == 8
    move_clock(24h)
    expect ann.send(Server.findings.report_for(:neighbourhood, :month)).night_count() == 7
    expect ann.send(Server.findings.report_for(:neighbourhood, :quarter)).night_count() == 8
  })
}

test "a month is 30 nights, a quarter 90 and a year 365, at any time of day" {
  var db = State {}
  db.areas.put(west, state.Area { name: "West" })
  homes: List<Text> = ["ann", "bo", "cy"]
  for home in homes { put_placing(edit db, home, west, Moment.from_ms(0)) }
  for night in calendar.nights_back_from(sunday, 400) {
    given = homes.map(home => (home, Rating.broken))
    put_night(edit db, night, Conditions { wind: :west, did_run: Map() }, given)
  }

  now = calendar.settles_at(sunday) + each(0ms, 6h, 24h - 1ms)
  whose = each(without_areas + [:area(west)])
  counted = [Period.month, :quarter, :year, :all_time].map(period => {
    report_for(fake_user("ann"), db, now, whose, period).night_count()
  })

  expect counted == [30, 90, 365, 400]
}

// ## Through the page

test "a finding shows its averages, its nights and a dot for each" with test_tabs {
  play(() => {
    tab = after_eleven_nights().homes[0].open_tab("/findings")
    expect tab.texts(css(".worst h3")) == ["Crushing in a westerly", "Train loading in a westerly"]
    expect tab.texts(css(".worst .verdict"))
      == ["Sleep was 2.3 points worse when it ran.", "Sleep was 0.6 points worse when it ran."]
    expect tab.texts(css(".worst .badge")) == ["Could be chance", "Could be chance"]
    expect tab.texts(css(".worst .side small")) == ["3 nights", "4 nights", "3 nights", "4 nights"]
    expect tab.texts(css(".worst .score")) == ["4.1", "1.8", "3.1", "2.5"]
    expect tab.texts(css(".stats dd")) == ["8", "2", "1", "0"]
    expect tab.count(css(".late-count")) == 0

    // The scale runs from 10% to 90% of the way across.
    expect tab.count(css(".worst article:first-child circle")) == 7
    expect tab.attribute(
      css(".worst article:first-child circle[data-tip='Monday night, 1 March: 4.7']"),
      "cx",
    ) == "84%"
    expect tab.attribute(css(".worst article:first-child svg:first-of-type .mean"), "x1") == "72%"

    tab.click("Just us")
    expect tab.texts(css(".worst h3")) == ["Crushing in a westerly"]
    expect tab.texts(css(".worst .score")) == ["4.5", "1.3"]
    expect tab.texts(css(".stats dd")) == ["9", "1", "1", "0"]
  })
}

test "the findings say how many of their nights were logged late" with test_tabs {
  play(() => {
    street = after_one_late_log()
    (ann, lee) = (street.homes[0], street.lee)
    tab = ann.open_tab("/findings?whose={each("neighbourhood", "household")}")
    crushing = ".by-wind article:first-child"
    expect tab.texts(css(".worst .verdict")) == ["Sleep was 2.0 points worse when it ran."]
    expect tab.texts(css(".worst .side small")) == ["3 nights", "3 nights"]
    expect tab.texts(css(".worst .late-count")) == ["1 of these nights was logged late."]
    expect tab.texts(css(".stats .logged-late dd")) == ["1"]

    (third, sixth) = (sunday_plus(2), sunday_plus(5))
    shown = lee.send(Server.mine_log.sheet(third)).form
    remarked = Edit.of(shown, LogForm { ..shown, remark: "Belt squeal" })
    _ = lee.send(Server.mine_log.save(third, remarked, "Left it out"))
    tab.reload()
    expect tab.texts(css(".stats .logged-late dd")) == ["1"]

    log_night(lee, sixth, :east, [], reason: "Misread the mast")
    tab.reload()
    expect tab.texts(css(".stats .logged-late dd")) == ["2"]
    expect tab.texts(css("{crushing} h3")) == ["Crushing in a westerly"]
    expect tab.texts(css("{crushing} .side small")) == ["3 nights", "2 nights"]
    expect tab.has_text(css("{crushing} .verdict"), "Too few nights")
    expect tab.texts(css("{crushing} .late-count")) == ["1 of these nights was logged late."]

    log_night(lee, sixth, :west, [], reason: "It was right before")
    tab.reload()
    expect tab.texts(css(".stats .logged-late dd")) == ["1"]
  })
}

test "on a phone, a finding's nights can be listed and opened with no pointer" with test_tabs {
  play(() => {
    (_, tab) = (after_one_late_log(), open_blank_tab())
    tab.add_touch_screen()
    tab.resize(360, 740)
    tab.visit("/findings")
    sign_in_by_form(tab, "ann", "a-password")
    by_touch = each(true, false)
    opener = css(".worst summary", text: "List the 6 nights")
    if by_touch { tab.tap(opener) } else { tab.press_in(opener, "enter") }
    expect tab.texts(css(".worst li")).map(row => row.words().list().join(" ")) == [
      "With Sunday night, 28 February 2027 Logged late 4.0",
      "With Monday night, 1 March 2027 4.0",
      "With Tuesday night, 2 March 2027 4.0",
      "Without Wednesday night, 3 March 2027 2.0",
      "Without Thursday night, 4 March 2027 2.0",
      "Without Friday night, 5 March 2027 2.0",
    ]
    expect not tab.overflows_horizontally(css("html"))

    link = "Sunday night, 28 February 2027"
    if by_touch { tab.tap(link) } else { tab.press_in(link, "enter") }
    expect tab.address() == "/nights/2027-02-28"
  })
}

test "every comparison lists just the nights that it was sent, in every wind" with test_tabs {
  play(() => {
    street = after_eleven_nights()
    (ann, lee) = (street.homes[0], street.lee)
    log_night(lee, sunday_plus(3), :west, ["Train loading"], reason: "Missed one")
    (whose, name) = each((Whose.neighbourhood, "neighbourhood"), (Whose.household, "household"))
    tab = ann.open_tab("/findings?whose={name}")
    for shown in ann.send(Server.findings.report_for(whose, :all_time)).winds {
      tab.click(role(:tab, shown.wind.short))
      for i, found in shown.comparisons {
        card = ".by-wind article:nth-child({i + 1})"
        tab.press_in(css("{card} summary"), "enter")
        dots = found.running.nights + found.idle.nights
        expect tab.texts(css("{card} li b"))
          == found.running.nights.map(_ => Text("With"))
            + found.idle.nights.map(_ => Text("Without"))
        expect tab.texts(css("{card} li .score")) == dots.map(dot => scale.in_points(dot.score))
        for j, dot in dots {
          row = "{card} li:nth-child({j + 1})"
          expect tab.attribute(css("{row} a"), "href") == "/nights/{dot.date}"
          expect tab.has_text(css(row), "Logged late") == dot.is_logged_late
        }
      }
    }
  })
}

test "better sleep is said to be better, and isn't listed among the worst" with test_tabs {
  play(() => {
    street = Street()
    street.live_through(:calm, ["Crushing"], [1], times: 3)
    street.live_through(:calm, [], [3], times: 3)
    let_nights_close()
    tab = street.homes[0].open_tab("/findings?whose=household")
    expect tab.has_text(css(".worst"), "Nothing stands out so far")
    expect tab.texts(css(".by-wind .verdict"))[0] == "Sleep was 2.0 points better when it ran."
  })
}

test "the page asks for the period that's chosen" with test_tabs {
  play(() => {
    ann = copy after_eleven_nights().homes[0]
    move_clock(24h * 20)  // so that the first of the eleven isn't among the last 30
    tab = ann.open_tab("/findings")
    tab.type("Period", "The last 30 nights")
    expect tab.texts(css(".stats dd"))[0] == "7"
    tab.type("Period", each("The last 90 nights", "The last year", "All nights"))
    expect tab.texts(css(".stats dd"))[0] == "8"
  })
}

test "each wind has its own petal, comparisons and mixes" with test_tabs {
  play(() => {
    tab = after_eleven_nights().lee.open_tab("/findings")
    expect not tab.is_visible("Just us")
    expect tab.texts(css(".wind-summary > *")) == ["Westerly nights", "7 nights, averaging 2.8"]
    expect tab.texts(css(".by-wind td")).chunks(3).map(cells => cells.join(" | ")) == [
      "Crushing + Train loading | only 1 | 4.7",
      "Crushing | only 2 | 3.9",
      "Train loading | only 2 | 2.4",
      "Nothing on the list | only 2 | 1.2",
    ]

    // The commonest wind's petal reaches the outer ring, and it points to where the wind is from.
    expect tab.attribute(css(".petal.tone-3 > g"), "transform") == "rotate(270)"
    expect tab.attribute(css(".petal.tone-3 .fill"), "d")?.contains("A100") == true
    expect tab.attribute(css(".petal.tone-1 .fill"), "d")?.contains("A34.8") == true

    tab.click(role(:tab, "E"))
    expect tab.texts(css(".wind-summary > *")) == ["Easterly nights", "1 night, averaging 1.0"]
    expect tab.texts(css(".by-wind .side small")) == ["1 night", "0 nights", "0 nights", "1 night"]
    expect tab.texts(css(".by-wind .verdict")).all(it => it.starts_with("Too few nights"))
    tab.click(css(".petal .calm"))
    expect tab.texts(css(".wind-summary > *")) == ["Calm nights", "No nights yet"]
  })
}

test "a finding names every activity that comes and goes with its own" with test_tabs {
  play(() => {
    street = Street(more_activities: ["Haul trucks"])
    street.live_through(:calm, ["Crushing", "Haul trucks", "Train loading"], [4, 4, 4], times: 4)
    street.live_through(:calm, [], [1, 1, 1], times: 3)
    let_nights_close()
    worst = street.homes[0].send(Server.findings.report_for(:neighbourhood, :all_time)).worst()
    expect worst.map(found => "{found.activity}: {found.lookalikes.join(", ")}") == [
      "Crushing: Haul trucks, Train loading",
      "Haul trucks: Crushing, Train loading",
      "Train loading: Crushing, Haul trucks",
    ]
    expect street.homes[0].open_tab("/findings")
      .texts(css(".worst .lookalikes"))[0]
      .contains("same nights as Haul trucks and Train loading,")
  })
}

test "an activity with a plus in its name isn't taken for two that ran together" with test_tabs {
  play(() => {
    street = Street(more_activities: ["Crushing + Train loading"])
    street.live_through(:west, ["Crushing", "Train loading"], [4, 4, 4])
    street.live_through(:west, ["Crushing + Train loading"], [1, 1, 1])
    let_nights_close()

    tab = street.homes[0].open_tab("/findings")
    expect tab.texts(css(".by-wind td")).chunks(3).map(cells => cells.join(" | "))
      == ["Crushing + Train loading | only 1 | 4.0", "\"Crushing + Train loading\" | only 1 | 1.0"]
  })
}

test "with no nights, the findings say what they're waiting for" with test_tabs {
  play(() => {
    tab = resident("ann").open_tab("/findings")
    expect tab.has_text(css(".worst"), "Nothing stands out so far")
    expect tab.texts(css(".stats dd")) == ["0", "0", "0", "0"]
  })
}

test "a visitor can see the example, but not the real findings" with test_tabs {
  play(() => {
    tab = open_tab("/findings")
    tab.click("See an example of the findings")
    expect tab.texts(css(".worst h3"))[0] == "Crushing in a north-westerly"
    expect tab.texts(css(".worst .badge")) == List.filled(4, "Clear pattern")
    expect tab.texts(css(".worst .lookalikes"))[0].contains("same nights as Haul trucks")
    tab.click(css(".worst article:first-child summary"))
    expect tab.count(css(".worst li")) > 0 and tab.count(css(".worst li a")) == 0
    tab.click("To the real ones")
    expect tab.is_visible("Forgot your password?")
    expect anonymous().send(Server.findings.report_for(:neighbourhood, :all_time)) fails e
      and e.kind is :signed_out
  })
}

// ## Areas

fn westerly_crushing(found: Report) -> Comparison {
  copy found.winds[Int(Wind.west)].comparisons.first_where(it => it.activity == "Crushing")
    else never
}

test "an area's findings show what the neighbourhood's hide, and everyone gets the same" {
  play(() => {
    lee = after_east_was_bothered().lee
    found = [Whose.neighbourhood, :area(west), :area(east)].map(whose => {
      westerly_crushing(lee.send(Server.findings.report_for(whose, :all_time)))
    })

    expect found.map(it => [it.running.average, it.idle.average]) == [[27, 23], [20, 20], [40, 30]]
    expect found.map(it => it.verdict) == [:about_the_same, :about_the_same, :worse(10)]
    expect found.map(it => it.is_clear) == [false, false, true]

    asking = Server.findings.report_for(:area(east), :all_time)
    for name in ["east1", "west1", "admin"] {
      expect signed_in(name).send(asking) == lee.send(asking)
    }

    expect lee.send(Server.findings.report_for(:area(3), :all_time)) fails e
      and e.kind is :not_found
  })
}

test "anyone can choose an area and a period, and the address keeps them" with test_tabs {
  play(() => {
    _ = after_east_was_bothered()
    tab = signed_in(each("west1", "lee")).open_tab("/findings")
    tab.type("Area", "East")
    tab.type("Period", "The last 30 nights")
    expect tab.address() == "/findings?area=2&period=month"
    tab.reload()
    expect tab.texts(css("h1")) == ["Findings for East"]
    expect tab.texts(css(".worst .verdict")) == ["Sleep was 1.0 points worse when it ran."]
    expect tab.texts(css(".worst .heading .badge")) == ["Clear pattern"]
    expect tab.texts(css(".worst .side small")) == ["4 nights", "4 nights"]
    expect tab.texts(css(".worst .late-count")) == ["1 of these nights was logged late."]
    tab.click(css(".worst summary"))
    expect tab.has_text(css(".worst li:first-child"), "Logged late")
    expect tab.count(css(".worst li .badge")) == 1

    tab.type("Area", "Whole neighbourhood")
    expect tab.address() == "/findings?period=month"
    expect tab.has_text(css(".worst"), "Nothing stands out so far")
    expect tab.texts(css(".stats dt"))[1] == "Left out: not rated"
  })
}

test "a household can go between an area's findings and its own" with test_tabs {
  play(() => {
    _ = after_east_was_bothered()
    tab = signed_in("west1").open_tab("/findings?area=2")
    expect tab.count(css("[aria-pressed=true]")) == 0
    tab.click("Just us")
    expect tab.address() == "/findings?whose=household"
    expect tab.texts(css(".wind-summary p")) == ["8 nights, averaging 2.0"]
    tab.type("Area", "East")
    expect tab.address() == "/findings?area=2"
    expect tab.texts(css(".wind-summary p")) == ["8 nights, averaging 3.5"]
  })
}

// East has too few ratings, and West's average is withheld.
test "a logged night with no average is left out of an area's findings, whatever the reason"
    with test_tabs {
  play(() => {
    lee = rate_monday([1, 1, 2, 2], [5, 5]).lee
    log_night(lee, monday, :west, ["Crushing"])
    wait_until_settled(monday)
    tab = lee.open_tab("/findings?area={each(west, east)}")
    expect tab.texts(css(".stats dt"))[1] == "Left out: no average"
    expect tab.texts(css(".stats dd")) == ["0", "1", "0", "0"]
    expect tab.has_text(
      css(".method"),
      "fewer than 3 of its households rated it, or if it's withheld",
    )
  })
}

test "the neighbourhood's findings have a line for each area, for the same period" with test_tabs {
  play(() => {
    _ = weeks_after_east_was_bothered()
    tab = signed_in("west1").open_tab("/findings?period=quarter")
    expect tab.texts(css(".area-lines a")) == ["West", "East"]
    expect tab.texts(css(".area-lines p")) == [
      "No clear pattern of worse sleep yet.",
      "Clear pattern Crushing in a westerly: 1.0 points worse, from 4 nights with it and 4 without.",
    ]

    // The last 30 nights have only two with crushing.
    tab.type("Period", "The last 30 nights")
    expect tab.texts(css(".area-lines p")) == List.filled(2, "No clear pattern of worse sleep yet.")
    tab.click(css(".area-lines a", text: "East"))
    expect tab.texts(css("h1")) == ["Findings for East"]
    expect tab.texts(css(".stats dd"))[0] == "6" and tab.count(css(".area-lines")) == 0
    tab.click("Just us")
    expect tab.count(css(".area-lines")) == 0
  })
}

test "once there's an area, the neighbourhood's \"Nothing stands out\" says that it's for the whole"
    with test_tabs {
  play(() => {
    plain = "Nothing stands out so far. A finding"
    expect signed_in("admin").open_tab("/findings").has_text(css(".worst"), plain)

    _ = after_east_was_bothered()
    tab = signed_in("west1").open_tab("/findings")
    expect tab.has_text(css(".area-lines"), "Clear pattern")
    expect tab.has_text(
      css(".worst"),
      "Nothing stands out so far for the neighbourhood as a whole. A finding",
    )
    tab.visit(each("/findings?area={west}", "/findings?whose=household"))
    expect tab.has_text(css(".worst"), plain)
  })
}

// The last version without areas saved these after `after_one_late_log`, on 9 March.
const old_store_0: [u8] = embed "before_areas/state.0"
const old_store_1: [u8] = embed "before_areas/state.1"
const old_repeats: [u8] = embed "before_areas/state.repeats"

test "a store from before areas opens as it was, and its areas' averages begin with tonight" {
  files: [(Str, [u8])] = [
    ("data/state.0", old_store_0),
    ("data/state.1", old_store_1),
    ("data/state.repeats", old_repeats),
  ]
  play_with(files, false, () => {
    move_clock(24h * 8 + 1h)
    start([])
    (admin, names) = (signed_in("admin"), ["ann", "bo", "cy"])
    found = admin.send(Server.findings.report_for(:neighbourhood, :all_time))
    expect top_figures(found) == [40, 3, 20, 3]
    expect (found.night_count(), found.unrated, found.unlogged, found.logged_late) == (6, 0, 0, 1)
    expect admin.send(Server.downloads.neighbourhood()).lines() == [
      "Night,Average (1 peaceful to 5 sleepless),Wind from,Logged late,Crushing,Train loading",
      "2027-02-28,4.0,W,Yes,Ran,Didn't run",
      "2027-03-01,4.0,W,,Ran,Didn't run",
      "2027-03-02,4.0,W,,Ran,Didn't run",
      "2027-03-03,2.0,W,,Didn't run,Didn't run",
      "2027-03-04,2.0,W,,Didn't run,Didn't run",
      "2027-03-05,2.0,W,,Didn't run,Didn't run",
    ]

    admin.send(Server.areas.add("East"))
    for name in names { admin.send(Server.people.set_area(id_of(admin, name), 1)) }
    in_east = admin.send(Server.findings.report_for(:area(1), :all_time))
    expect (in_east.night_count(), in_east.unrated, in_east.unlogged) == (0, 6, 0)
    expect admin.send(Server.findings.report_for(:neighbourhood, :all_time)) == found

    street = Street { homes: names.map(name => signed_in(name)), lee: signed_in("lee") }
    already_over = last_night()
    street.live_through(none, [], [3, 3, 3])
    first_placed = last_night()
    street.record(first_placed, none, [], [4, 4, 5])
    wait_until_settled(first_placed)
    expect all_averages(admin, already_over) == [some(30), none]
    expect all_averages(admin, first_placed) == [43, 43]
  })
}

// Seven households rate most of 60 nights, and are sometimes moved. Some nights have no log, and
// some averages are withheld.
test "each area's line is what heads that area's own findings" (seed: u32, period: Period) {
  var db = State {}, rng = random.new(seed)
  for id in [west, east] { db.areas.put(id, state.Area { name: "Road {id}" }) }
  for i, night in calendar.nights_back_from(sunday, 60).reversed() {
    did_run = Map.of(["Crushing", "Trains"], name => (Text(name), rng.below(2) == 0))
    var given = List<(Text, Rating)>()
    for home in 0..7 {
      usual = if home < 3 { west } else { east }
      if i % 20 == 0 {
        placed = if rng.below(15) > 0 { some(usual) } else { none }
        put_placing(edit db, "{home}", placed, night.start_of_day())
      }

      noise = if did_run.get(if home < 3 { "Trains" } else { "Crushing" }) == true { 2 } else { 0 }
      if rng.below(20) > 0 { given.push(("{home}", Rating.all[noise + rng.below(3)])) }
    }

    wind = if rng.below(3) == 0 { Wind.calm } else { :west }
    logged = if rng.below(10) > 0 { some(Conditions { wind, did_run }) } else { none }
    put_night(edit db, night, logged, given)
  }

  (user, now) = (fake_user("ann"), calendar.settles_at(saturday))
  expect area_lines(user, db, now, period) == [west, east].map(id => {
    AreaLine { area: id, headline: read_off(report_for(user, db, now, :area(id), period)) }
  })
}

// Crushing bothers just the seventh area. If the work grows too fast, this goes over its time
// limit.
test "the lines for ten areas, five years and a hundred activities come in time" {
  set_time_limit(60s)
  var db = State {}, rng = random.new(1)
  homes = List.filled_by(30, i => (Text("home {i}"), area.all_ids[i % 10]))
  for id in area.all_ids { db.areas.put(id, state.Area { name: "Road {id}" }) }
  for (home, id) in homes { put_placing(edit db, home, id, Moment.from_ms(0)) }
  names = List.filled_by(99, i => Text("Pit {i}")) + ["Crushing"]
  for night in calendar.nights_back_from(sunday, 5 * 365) {
    did_run = Map.of(names, name => (name, rng.below(2) == 0))
    given = homes.map(((home, id)) => {
      is_bothered = id == 7 and did_run.get("Crushing") == true
      (home, if is_bothered { Rating.sleepless } else { :peaceful })
    })

    put_night(edit db, night, Conditions { wind: :west, did_run }, given)
  }

  lines = area_lines(fake_user("ann"), db, calendar.settles_at(sunday), :all_time)
  expect lines.map(line => line.area) == area.all_ids
  expect lines.filter_map(line => line.headline.map(it => (line.area, it.activity, it.gap)))
    == [(7, "Crushing", 40)]
}

// ## Activity by activity

// Six westerly nights, which score 4.0 for three with crushing and 2.0 for three without. Blasting
// ran on two of the first and one of the others, and train loading never did.
fn after_six_westerlies() -> Street {
  street = Street(more_activities: ["Blasting"])
  street.live_through(:west, ["Crushing", "Blasting"], [4, 4, 4], times: 2)
  street.live_through(:west, ["Crushing"], [4, 4, 4])
  street.live_through(:west, ["Blasting"], [2, 2, 2])
  street.live_through(:west, [], [2, 2, 2], times: 2)
  street
}

test "with one wind, an activity's row says what its comparison does" with test_tabs {
  play(() => {
    street = after_six_westerlies()
    let_nights_close()
    tab = street.homes[0].open_tab("/findings")
    expect activity_rows(tab) == [
      "Crushing | 2.0 points worse | 3 with, 3 without",
      "Blasting | 0.6 points worse | 3 with, 3 without",
      "Train loading | Too few nights |",
    ]
    expect tab.texts(css(".worst .verdict"))[1] == "Sleep was 0.6 points worse when it ran."
    expect tab.texts(css(".worst .score"))[2..] == ["3.3", "2.7"]
    expect tab.texts(css("h2"))[1..3] == ["Activity by activity", "Wind by wind"]
  })
}

test "an activity's row sums up its winds" with test_tabs {
  play(() => {
    street = after_six_westerlies()
    street.live_through(:calm, ["Crushing"], [3, 3, 3], times: 3)
    street.live_through(:calm, [], [2, 2, 2], times: 3)
    let_nights_close()

    // Blasting never ran on a calm night, so those say nothing of it.
    expect activity_rows(street.lee.open_tab("/findings")) == [
      "Crushing | 1.5 points worse | 6 with, 6 without",
      "Blasting | 0.6 points worse | 3 with, 3 without",
      "Train loading | Too few nights |",
    ]
  })
}

test "the rows go from worse to better, with no dots and no \"Clear pattern\"" with test_tabs {
  play(() => {
    street = Street(more_activities: ["Haul trucks", "Blasting", "Drilling"])
    ran_on: List<(Text, List<Int>)> = [
      ("Crushing", [1, 2, 3, 4]),
      ("Haul trucks", [1, 2, 3, 5]),
      ("Blasting", [1, 2, 5, 6]),
      ("Train loading", [4, 6, 7, 8]),
      ("Drilling", [1, 2]),
    ]
    for night in 1..=8 {
      running = ran_on.filter(it => it.1.has(night)).map(it => it.0)
      street.live_through(:west, running, List.filled(3, if night <= 4 { 4 } else { 2 }))
    }

    let_nights_close()
    tab = street.lee.open_tab("/findings")
    expect activity_rows(tab) == [
      "Crushing | 2.0 points worse 2.0 points worse in a westerly | 4 with, 4 without",
      "Haul trucks | 1.0 points worse | 4 with, 4 without",
      "Blasting | About the same | 4 with, 4 without",
      "Train loading | 1.0 points better | 4 with, 4 without",
      "Drilling | Too few nights |",
    ]
    expect tab.has_text(css(".worst"), "Clear pattern")
    expect not tab.has_text(css(".by-activity"), "Clear pattern")
    expect tab.count(css(".by-activity circle")) == 0
  })
}

test "a night that has no average, has \"Not known\" or is still open is on neither side of a row"
    with test_tabs {
  play(() => {
    street = after_six_westerlies()
    street.live_through(:west, ["Crushing"], [1, 1])
    unknown = last_night()
    street.live_through(:west, [], [5, 5, 5])
    log_as_unknown(street.lee, unknown)

    // Two days pass, which closes every night but this one.
    move_clock(24h)
    street.live_through(:west, ["Crushing"], [1, 1, 1])

    tab = signed_in(each("lee", "ann")).open_tab("/findings")
    expect tab.texts(css(".stats dd")) == ["7", "1", "0", "0"]
    expect activity_rows(tab)[0]
      == "Crushing | 2.0 points worse | 3 with, 3 without 1 night doesn't record it"
  })
}

test "the rows follow the period, and whose ratings are chosen" with test_tabs {
  play(() => {
    _ = weeks_after_east_was_bothered()
    tab = signed_in("west1").open_tab("/findings")
    nights = "4 with, 4 without 1 logged late"
    expect activity_rows(tab)[0] == "Crushing | About the same | {nights}"
    tab.type("Area", "East")
    expect activity_rows(tab)[0]
      == "Crushing | 1.0 points worse 1.0 points worse in a westerly | {nights}"
    tab.click("Just us")
    expect activity_rows(tab)[0] == "Crushing | About the same | {nights}"
    tab.type("Area", "West")
    expect activity_rows(tab)[0] == "Crushing | About the same | {nights}"
    expect activity_rows(signed_in("east1").open_tab("/findings?whose=household"))[0]
      == "Crushing | 1.0 points worse 1.0 points worse in a westerly | {nights}"

    // The last 30 nights begin with the third of the eight.
    tab.type("Area", "East")
    tab.type("Period", "The last 30 nights")
    expect tab.texts(css(".stats dd"))[0] == "6"
    expect activity_rows(tab) == ["Crushing | Too few nights |", "Train loading | Too few nights |"]
  })
}

test "the table is left out if no night counts, or none that counts records an activity"
    with test_tabs {
  play(() => {
    (_, street) = (add_west_and_east(), Street())
    street.live_through(:west, ["Crushing"], [4, 4, 4])
    tab = street.lee.open_tab("/findings")
    expect not tab.is_visible("Activity by activity")

    let_nights_close()
    tab.reload()
    expect tab.is_visible("Activity by activity")
    tab.type("Area", "East")
    expect not tab.is_visible("Activity by activity")

    log_as_unknown(street.lee, sunday)
    tab.visit("/findings")
    expect tab.is_visible("Wind by wind") and not tab.is_visible("Activity by activity")
  })
}

// Crushing's gaps are 2.0 in the north-westerly, -0.3 when calm, -0.1 in the easterly and 0.1 in
// the southerly, so its figure is (29 * 2.0 - 17 * 0.3 - 7 * 0.1 + 14 * 0.1) / 88.
test "a visitor sees the table in the example, and it fits on a phone" with test_tabs {
  play(() => {
    tab = open_tab("/example")
    tab.resize(each(320, 360, 1280), 740)
    expect activity_rows(tab) == [
      "Crushing | 0.6 points worse 2.0 points worse in a north-westerly | 88 with, 71 without",
      "Train loading | 0.5 points worse 1.7 points worse on a calm night 1.0 points worse in a southerly | 78 with, 81 without",
      "Drilling | About the same | 61 with, 106 without",
      "Haul trucks | About the same 1.5 points worse in a north-westerly | 85 with, 74 without",
    ]
    expect not tab.overflows_horizontally(css("html"))
    expect not tab.overflows_horizontally(css(".by-activity .figures"))
  })
}

test "a row that's about the same still gives the wind in which sleep was clearly worse"
    with test_tabs {
  play(() => {
    street = Street()
    street.live_through(:west, ["Crushing"], [5, 5, 5], times: 3)
    street.live_through(:west, [], [1, 1, 1], times: 30)
    street.live_through(:east, ["Crushing"], [1, 1, 1], times: 30)
    street.live_through(:east, [], [1, 1, 1], times: 3)
    let_nights_close()
    expect activity_rows(street.lee.open_tab("/findings"))[0]
      == "Crushing | About the same 4.0 points worse in a westerly | 33 with, 33 without"
  })
}

test "a row with the longest name fits on a phone" with test_tabs {
  play(() => {
    name: Text = "W".repeat(40)
    street = Street(more_activities: [name])
    street.live_through(:north_west, [name], [4, 4, 4], times: 4)
    street.live_through(:north_west, [], [2, 2, 2], times: 5)
    log_as_unknown(street.lee, sunday_plus(8))
    street.live_through(none, [], [3, 3, 3])
    let_nights_close()
    tab = street.lee.open_tab("/findings")
    tab.resize(320, 740)
    expect tab.is_visible("The table leaves out 1 rated night that isn't logged.")
    expect activity_rows(tab)[0]
      == "{name} | 2.0 points worse 2.0 points worse in a north-westerly | 4 with, 4 without 1 night doesn't record it"
    expect not tab.overflows_horizontally(css("html"))
    expect not tab.overflows_horizontally(css(".by-activity .figures"))
  })
}

// ## Nights that don't record an activity

// How Crushing's two worst nights are logged.
type Logging = in_full | while_retired | not_known | corrected_to_not_known | not_at_all

// Of eight westerly nights, Crushing ran on two at 5.0 and three at 2.0, and didn't on three at
// 2.0.
fn after_two_bad_nights(logging: Logging) -> Street {
  (street, bad_nights) = (Street(), [sunday, monday])
  street.lee.send(Server.activities.set_retired("Crushing", logging == :while_retired))
  for night in bad_nights {
    wind = if logging == :not_at_all { none } else { some(Wind.west) }
    street.live_through(wind, ["Crushing"], [5, 5, 5])
    if logging == :not_known { log_as_unknown(street.lee, night) }
  }

  street.lee.send(Server.activities.set_retired("Crushing", false))
  street.live_through(:west, ["Crushing"], [2, 2, 2], times: 3)
  street.live_through(:west, [], [2, 2, 2], times: 3)
  let_nights_close()
  if logging == :corrected_to_not_known {
    for night in bad_nights { log_as_unknown(street.lee, night) }
  }

  street
}

const crushing_unrecorded = css(".by-wind article:first-child .unrecorded")

test "bad nights can't leave a finding without a trace" with test_tabs {
  play(() => {
    logging = each(Logging.all)
    tab = after_two_bad_nights(logging).lee.open_tab("/findings")
    (row, card, beside): (Text, List<Text>, List<Text>) = match logging {
      :in_full => ("1.2 points worse | 5 with, 3 without", [], [])
      :not_at_all => (
        "About the same | 3 with, 3 without",
        [],
        ["The table leaves out 2 rated nights that aren't logged."],
      )
      else => (
        "About the same | 3 with, 3 without 2 nights don't record it",
        ["2 nights with this wind don't record it."],
        [],
      )
    }

    expect activity_rows(tab)[0] == "Crushing | {row}"
    expect tab.texts(crushing_unrecorded) == card
    expect tab.texts(css(".by-activity .not-logged")) == beside
  })
}

test "a row's unrecorded nights are from every wind, and are only those that count" with test_tabs {
  play(() => {
    street = after_two_bad_nights(:not_known)
    for (wind, raters) in [(Wind.calm, 3), (Wind.calm, 3), (Wind.west, 2)] {
      night = last_night()
      street.live_through(wind, [], List.filled(raters, 3))
      log_as_unknown(street.lee, night)
    }

    let_nights_close()
    tab = street.lee.open_tab("/findings")
    expect tab.texts(crushing_unrecorded) == ["2 nights with this wind don't record it."]
    expect activity_rows(tab)[0]
      == "Crushing | About the same | 3 with, 3 without 4 nights don't record it"
  })
}

test "an activity that was added later has its unrecorded nights, even with too few"
    with test_tabs {
  play(() => {
    street = after_two_bad_nights(:in_full)
    street.lee.send(Server.activities.add("Blasting"))
    street.live_through(:calm, ["Blasting"], [3, 3, 3])
    let_nights_close()
    expect activity_rows(street.lee.open_tab("/findings"))[1..] == [
      "Blasting | Too few nights | 8 nights don't record it",
      "Train loading | Too few nights |",
    ]
  })
}

// ## While a choice's findings are on their way

const fetching = "Fetching these findings…"
const not_fetched = "These findings couldn't be fetched. The page will keep trying."

test "an area that's chosen offline isn't given the neighbourhood's figures" with test_tabs {
  play(() => {
    street = Street.in_areas(3, 0)
    street.live_through(:west, ["Crushing"], [4, 4, 4], times: 4)
    street.live_through(:west, [], [2, 2, 2], times: 4)
    let_nights_close()
    tab = street.homes[0].open_tab("/findings")
    figures = ["8 nights", "2.0 points worse"]
    expect figures.all(it => tab.screen().contains(it))

    tab.set_network(:offline)
    if each(true, false) {
      tab.type("Area", "East")
    } else {
      tab.click(css(".area-lines a", text: "East"))
    }

    wait(10s)
    expect tab.texts(css("h1")) == ["Findings for East"]
    expect not figures.any(it => tab.screen().contains(it))
    expect tab.is_visible(not_fetched)

    tab.set_network(:ok)
    expect becomes_true(30s, () => tab.screen().contains("From 0 nights with an average"))
    expect not tab.is_visible(not_fetched) and not tab.is_visible(fetching)
  })
}

type Choice = neighbourhood | just_us | west | east | month | quarter
type Connection = good | slow | dead

test "whatever is chosen, on any connection, the only figures are that choice's" (
  steps: [(Choice, Connection); 6],
) with test_tabs {
  set_time_limit(5m)
  play(() => {
    _ = weeks_after_east_was_bothered()
    home = signed_in("west1")
    tab = home.open_tab("/findings")
    var whose = Whose.neighbourhood, period = Period.all_time
    for (choice, connection) in steps {
      tab.set_network(if connection == :dead { :offline } else { :ok })
      if connection == :slow {
        tab.set_network(:late_reply(5s), only: "/findings/report_for", optional: true)
      }

      match choice {
        :neighbourhood => {
          tab.click("Neighbourhood")
          whose = :neighbourhood
        }
        :just_us => {
          tab.click("Just us")
          whose = :household
        }
        :west => {
          tab.type("Area", "West")
          whose = :area(west)
        }
        :east => {
          tab.type("Area", "East")
          whose = :area(east)
        }
        :month => {
          tab.type("Period", "The last 30 nights")
          period = :month
        }
        :quarter => {
          tab.type("Period", "The last 90 nights")
          period = :quarter
        }
      }

      if connection == :good {
        expect becomes_true(30s, () => tab.count(css(".stats")) == 1)
      }

      // East's pattern is only clear over more than the last 30 nights.
      if period == :month { expect tab.count(css(".area-lines b")) == 0 }
      if [fetching, not_fetched].any(it => tab.has_text(css("main > header"), it)) {
        expect tab.count(css("main section:not(.area-lines)")) == 0
        expect not tab.has_text(css("main > header"), "From ")
      } else {
        right = copy home.send(Server.findings.report_for(whose, period)).winds[Int(Wind.west)]
        expect tab.has_text(css("main > header"), "From {right.night_count} nights")
        expect tab.texts(css(".wind-summary p"))
          == ["{right.night_count} nights, averaging {scale.in_points(right.average else never)}"]
      }
    }
  })
}

test "no old figure shows while a reply is slow, and the wind that was picked stays"
    with test_tabs {
  play(() => {
    tab = after_eleven_nights().homes[0].open_tab("/findings?whose=household")
    tab.click(role(:tab, "E"))
    tab.set_network(:late_reply(5s), only: "/findings/report_for")
    if each(true, false) { tab.click("Neighbourhood") } else { tab.type("Period", "The last year") }
    expect tab.is_visible(fetching) and tab.count(css("main section")) == 0
    expect becomes_true(10s, () => tab.is_visible("Easterly nights"))
  })
}

test "\"Area by area\" drops the old period's lines, and says if it can't get the new"
    with test_tabs {
  play(() => {
    tab = after_east_was_bothered().lee.open_tab("/findings")
    tab.set_network(:offline)
    tab.type("Period", "The last year")
    expect tab.texts(css(".area-lines p")) == [fetching, fetching]
    wait(10s)
    expect tab.texts(css(".area-lines p")) == [not_fetched, not_fetched]
    tab.set_network(:ok)
    expect becomes_true(30s, () => tab.has_text(css(".area-lines"), "1.0 points worse"))

    tab.visit("/findings?area=3")
    expect tab.is_visible("There's no such area.") and tab.count(css("main section")) == 0
  })
}
