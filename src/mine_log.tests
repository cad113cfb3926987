import tasks
import test_tabs { css }
import server/scenarios { becomes_true, kill, start, wait }
import ../share/helpers { date }
import ./activities
import ./main { play }
import ./nights
import ./helpers/accounts { liaison_with_list, resident, signed_in }
import ./helpers/days { friday, sunday }
import ./helpers/readings { answers, reasons }
import ./helpers/street { form_of, log_edit, log_night }

with scenarios

test "a night's log lasts through a restart" {
  play(() => {
    lee = liaison_with_list()
    log_night(lee, sunday, :north_west, ["Crushing"])
    kill()
    start([])
    expect form_of(lee, sunday).wind == :north_west and form_of(lee, friday).wind is none
    expect answers(lee, sunday) == ["Crushing ran", "Train loading idle"]
  })
}

test "a resident can neither write the log nor read its form" {
  play(() => {
    (change, ann) = (log_edit(liaison_with_list(), sunday, :calm, []), resident("ann"))
    expect ann.send(Server.mine_log.save(sunday, change, "")) fails e
      and e.message == "Only the liaison can keep the mine's log."
    expect ann.send(Server.mine_log.desk()) fails e and e.kind is :forbidden
    expect ann.send(Server.mine_log.sheet(sunday)) fails e and e.kind is :forbidden
  })
}

test "a log needs a wind, the listed activities and a night that's over" {
  play(() => {
    lee = liaison_with_list()
    blank = form_of(lee, sunday)
    expect lee.send(Server.mine_log.save(sunday, Edit.of(blank, blank), "")) fails e
      and e.message == "Choose where the wind blew from."
    made_up = LogDraft {
      wind: :calm,
      activities: [ActivityAnswer { name: "Frogs", answer: :ran }],
      remark: "",
    }

    expect lee.send(Server.mine_log.save(sunday, Edit.of(blank, made_up), "")) fails e
      and e.message.contains("aren't the activities on the list")
    expect lee.send(
      Server.mine_log.save(date("2027-03-01"), log_edit(lee, sunday, :calm, []), "")
    ) fails e and e.message == "That night isn't over yet. Log it in the morning."
  })
}

test "a correction needs a reason only once the night has closed" {
  play(() => {
    lee = liaison_with_list()
    log_night(lee, friday, :north, [])
    log_night(lee, friday, :south, [])
    wait(9h)
    expect log_night(lee, friday, :east, [], reason: each("", " ")) fails _
    log_night(lee, friday, :west, [], reason: "Misread the mast")
    expect form_of(lee, friday).wind == :west
  })
}

test "the newest version counts, even when there are more than nine" {
  play(() => {
    lee = liaison_with_list()
    winds = Wind.all[..] + [Wind.south, Wind.east]
    for wind in winds { log_night(lee, friday, wind, []) }
    history = lee.send(Server.nights.detail(friday)).log else []
    expect history.map(version => version.conditions.wind) == winds.reversed()
    expect form_of(lee, friday).wind == :east
  })
}

test "a new activity is unknown on nights already logged, and a retired one stays on them" {
  play(() => {
    lee = liaison_with_list()
    log_night(lee, friday, :north, ["Crushing"])
    lee.send(Server.activities.add("Drilling"))
    lee.send(Server.activities.set_retired("Crushing", true))
    expect answers(lee, friday) == ["Crushing ran", "Drilling unknown", "Train loading idle"]
    expect answers(lee, sunday) == ["Drilling idle", "Train loading idle"]
  })
}

test "the gaps go back 30 nights, counting last night" {
  play(() => {
    lee = liaison_with_list()
    log_night(lee, date("2026-12-01"), :calm, [])
    gaps = lee.send(Server.mine_log.desk()).unlogged
    expect gaps == date("2027-01-30").through(date("2027-02-27")).reversed()
  })
}

test "of two people who log a night at the same moment, one is refused" {
  play(() => {
    (keepers, winds) = ([liaison_with_list(), signed_in("admin")], [Wind.north, Wind.south])
    changes = winds.map(wind => log_edit(keepers[0], sunday, wind, []))
    simulate(only: [], () => {
      replies =
        tasks.map_index(2, i => keepers[i].post_call(Server.mine_log.save(sunday, changes[i], "")))
      saved = [0, 1].filter(i => replies[i].status() == 200)
      expect saved.size == 1 and form_of(keepers[0], sunday).wind == winds[saved[0]]
    })
  })
}

// ## Through the page

test "the liaison logs last night, and is asked for the wind if it's missing" with test_tabs {
  play(() => {
    lee = liaison_with_list()
    tab = lee.open_tab("/")
    expect tab.is_visible("Not logged yet") and not tab.is_visible("Sunday: Peaceful")
    tab.click("Crushing: Ran")
    tab.click("Train loading: Not known")
    tab.click("Save log")
    expect tab.is_visible("Choose where the wind blew from.")
    tab.click("South-westerly")
    tab.click("Save log")
    expect tab.is_visible("Logged") and tab.is_checked("South-westerly")
    expect form_of(lee, sunday).wind == :south_west
    expect answers(lee, sunday) == ["Crushing ran", "Train loading unknown"]
  })
}

test "a form that's out of date doesn't overwrite someone else's log unasked" with test_tabs {
  play(() => {
    lee = liaison_with_list()
    tab = lee.open_tab("/")
    tab.click("Calm")
    log_night(signed_in("admin"), sunday, :east, ["Crushing"])
    tab.click(css("form button.primary"))
    expect form_of(lee, sunday).wind == :east
    tab.click("Keep mine")
    tab.click("Save correction")
    expect form_of(lee, sunday).wind == :calm and answers(lee, sunday)[0] == "Crushing ran"
  })
}

test "the liaison is shown the gaps since the log began" with test_tabs {
  play(() => {
    lee = liaison_with_list()
    tab = lee.open_tab("/")
    expect tab.texts(css(".unlogged a"))
      == ["Saturday night, 27 February", "Friday night, 26 February"]
    for night in ["2027-02-24", "2027-02-26", "2027-02-27"] {
      log_night(lee, date(night), :calm, [])
    }

    tab.reload()
    expect tab.texts(css(".unlogged a")) == ["Thursday night, 25 February"]
    tab.click("Thursday night, 25 February")
    tab.click("Calm")
    tab.click("Save log")
    tab.click("Last night")
    expect tab.is_visible("You're up to date.")
  })
}

// ## Corrections

const why = "Why are you correcting it?"

test "a reason with no change is turned down, and stays for the real correction" with test_tabs {
  play(() => {
    (lee, reason) = (liaison_with_list(), "The crusher was down from 9 pm")
    log_night(lee, friday, :west, ["Crushing"])
    wait(9h)
    tab = lee.open_tab("/nights/{friday}")
    tab.type(why, reason)
    tab.click("Save correction")
    expect not tab.screen().contains("log is saved")
    expect tab.is_visible("Nothing was changed. An explanation can go under Remarks.")
    expect tab.value(why) == reason and reasons(lee, friday) == [""]

    tab.click("Crushing: Didn't run")
    tab.set_network(:lost_reply(1))
    tab.click("Save correction")
    expect becomes_true(45s, () => tab.is_visible("Friday night's log is saved."))
    expect not tab.screen().contains("Nothing was changed")
    expect reasons(lee, friday) == [reason, ""] and answers(lee, friday)[0] == "Crushing idle"
  })
}

test "saving an open night's log with nothing changed adds no version" with test_tabs {
  play(() => {
    lee = liaison_with_list()
    log_night(lee, sunday, :west, ["Crushing"])
    tab = lee.open_tab("/")
    tab.click("Save correction")
    expect tab.is_visible("Sunday night's log is saved.") and reasons(lee, sunday) == [""]
  })
}
