// A log that's being filled in, while time passes, the list changes or the liaison goes elsewhere.
import test_tabs { BrowserTab, css, open_tab }
import server/scenarios { TestClient, becomes_true, wait }
import ../share/calendar
import ./activities
import ./main { play }
import ./helpers/accounts { liaison_with_list, sign_in_by_form, signed_in }
import ./helpers/days { friday, monday, saturday, sunday }
import ./helpers/readings { answers, reasons }
import ./helpers/street { form_of, log_night }

with scenarios

// ## At 4 am

// Opens the desk at 3:55 am on Tuesday, when last night is still Sunday's.
fn desk_before_four(keeper: TestClient) -> BrowserTab {
  wait(calendar.opens_at(monday) - 5m - Clock.now())
  keeper.open_tab("/")
}

test "a half-filled log stays on its night past 4 am, and the next follows it" with test_tabs {
  play(() => {
    lee = liaison_with_list()
    tab = desk_before_four(lee)
    tab.click("Westerly")
    tab.click("Crushing: Ran")
    wait(10m)
    expect tab.texts(css("hgroup p")) == ["Sunday night, 28 February"]
    expect tab.is_checked("Westerly") and tab.is_checked("Crushing: Ran")

    tab.click("Save log")
    expect tab.is_visible("Sunday night's log is saved.")
    expect form_of(lee, sunday).wind == :west and form_of(lee, monday).wind is none
    expect answers(lee, sunday) == ["Crushing ran", "Train loading idle"]
    expect tab.texts(css("hgroup p")) == ["Monday night, 1 March"]
    expect tab.count(css(".compass :checked")) == 0 and tab.is_checked("Crushing: Didn't run")
  })
}

test "a log that's kept past 4 am says which night it's for, until it's discarded" with test_tabs {
  play(() => {
    lee = liaison_with_list()
    if each(false, true) { log_night(lee, sunday, :east, []) }
    saved = form_of(lee, sunday)
    tab = desk_before_four(lee)
    tab.click("Westerly")
    tab.set_network(each(:ok, :offline))
    wait(10m)
    tab.set_network(:ok)
    wait(2m)
    expect tab.texts(css("h1")) == ["What ran on Sunday night?"] and tab.is_checked("Westerly")
    expect tab.is_visible("Save or discard this log to move on to Monday night, 1 March.")
    expect tab.texts(css(".unlogged a")) == ["Saturday night, 27 February"]

    tab.click("Discard changes")
    expect tab.texts(css("hgroup > *")) == ["What ran last night?", "Monday night, 1 March"]
    expect tab.count(css(".compass :checked")) == 0 and form_of(lee, sunday) == saved
  })
}

test "a log whose save is slow or refused after 4 am isn't lost" with test_tabs {
  play(() => {
    lee = liaison_with_list()
    tab = desk_before_four(lee)
    tab.click("Crushing: Ran")
    wait(10m)
    tab.click("Save log")
    expect tab.is_visible("Choose where the wind blew from.")
    tab.click("Westerly")
    tab.set_network(each(:lost_request(1), :lost_reply(1), :late_request(5s)))
    tab.click("Save log")
    tab.set_network(:ok)
    expect becomes_true(45s, () => tab.is_visible("Sunday night's log is saved."))
    wait(45s)
    expect tab.texts(css("hgroup p")) == ["Monday night, 1 March"]
    expect answers(lee, sunday)[0] == "Crushing ran" and form_of(lee, monday).wind is none
  })
}

test "a log that wasn't touched moves on at 4 am" with test_tabs {
  play(() => {
    tab = desk_before_four(liaison_with_list())
    wait(10m)
    expect tab.texts(css("hgroup > *")) == ["What ran last night?", "Monday night, 1 March"]
  })
}

// ## When the list of activities changes

test "an activity that's retired while it's being logged is left out, and the rest is saved"
    with test_tabs {
  play(() => {
    lee = liaison_with_list()
    tab = lee.open_tab(each("/", "/nights/2027-02-28"))
    for choice in ["Westerly", "Crushing: Ran", "Train loading: Ran"] { tab.click(choice) }
    tab.type(css("textarea"), "Belt squeal")
    signed_in("admin").send(Server.activities.set_retired("Crushing", true))
    wait(5s)
    expect tab.is_visible("Crushing was retired, so it's left out of this log.")
    save_keeping_mine(tab)
    expect form_of(lee, sunday) == LogDraft {
      wind: :west,
      activities: [ActivityAnswer { name: "Train loading", answer: :ran }],
      remark: "Belt squeal",
    }
  })
}

test "an activity that's retired and brought back keeps the answer that it was given"
    with test_tabs {
  play(() => {
    lee = liaison_with_list()
    tab = lee.open_tab("/")
    for choice in ["Westerly", "Crushing: Ran"] { tab.click(choice) }
    for is_retired in [true, false] {
      lee.send(Server.activities.set_retired("Crushing", is_retired))
      wait(5s)
    }

    expect tab.is_checked("Crushing: Ran") and tab.count(css(".left-out")) == 0
    save_keeping_mine(tab)
    expect answers(lee, sunday) == ["Crushing ran", "Train loading idle"]
  })
}

test "leaving out a retired activity doesn't overwrite someone else's log unasked" with test_tabs {
  play(() => {
    (lee, admin) = (liaison_with_list(), signed_in("admin"))
    tab = lee.open_tab("/")
    for choice in ["Westerly", "Crushing: Ran"] { tab.click(choice) }
    admin.send(Server.activities.set_retired("Crushing", true))
    log_night(admin, sunday, :east, ["Train loading"])
    wait(5s)
    tab.click("Save correction")
    expect form_of(lee, sunday).wind == :east
    tab.click("Keep mine")
    tab.click("Save correction")
    expect form_of(lee, sunday).wind == :west and answers(lee, sunday) == ["Train loading ran"]
  })
}

test "a retirement that the page hasn't heard of yet is told of when the log is saved"
    with test_tabs {
  play(() => {
    lee = liaison_with_list()
    tab = lee.open_tab("/")
    for choice in ["Westerly", "Crushing: Ran", "Train loading: Ran"] { tab.click(choice) }
    tab.set_network(:offline)
    tab.click("Save log")
    lee.send(Server.activities.set_retired("Crushing", true))
    tab.set_network(:ok)
    wait(45s)
    expect tab.is_visible("Crushing was retired, so it's left out of this log.")
    expect form_of(lee, sunday).wind is none
    save_keeping_mine(tab)
    expect form_of(lee, sunday).wind == :west and answers(lee, sunday) == ["Train loading ran"]
  })
}

test "a correction leaves out a retired activity only if the night didn't record it"
    with test_tabs {
  play(() => {
    lee = liaison_with_list()
    log_night(lee, sunday, :west, [])
    lee.send(Server.activities.add("Drilling"))
    tab = lee.open_tab("/")
    for choice in ["Crushing: Ran", "Drilling: Ran", "Train loading: Not known"] {
      tab.click(choice)
    }

    for name in ["Crushing", "Drilling", "Train loading"] {
      lee.send(Server.activities.set_retired(name, true))
    }

    wait(5s)
    expect tab.texts(css(".left-out")) == ["Drilling was retired, so it's left out of this log."]
    is_saved = each(true, false)
    if is_saved { save_keeping_mine(tab) } else { tab.click("Discard changes") }
    wait(5s)
    expect tab.count(css(".left-out")) == 0 and not tab.is_visible("Discard changes")
    expect answers(lee, sunday).join(", ")
      == if is_saved { "Crushing ran" } else { "Crushing idle, Train loading idle" }
  })
}

// The first press is stopped if someone else has changed the form.
fn save_keeping_mine(tab: BrowserTab) {
  tab.click(css("form button.primary"))
  if tab.count(css(".toast", showing: "log is saved")) > 0 { return }
  while tab.count(css("button", text: "Keep mine")) > 0 { tab.click("Keep mine") }
  tab.click(css("form button.primary"))
}

// ## Leaving a log half filled

type Trip = reload | away_and_back | away_and_link

// Leaves Sunday night's log, and returns to it.
fn go_on(trip: Trip, tab: BrowserTab) {
  is_at_desk = tab.address() == "/"
  if trip != :reload { tab.click("Findings") }
  match trip {
    :reload => tab.reload()
    :away_and_back => tab.back()
    :away_and_link if is_at_desk => tab.click("Last night")
    :away_and_link => {
      tab.click("Nights")
      if tab.is_visible("March 2027") { tab.click("The month before") }
      tab.click(css("a[href='/nights/{sunday}']"))
    }
  }
}

const remarks = css("#log > label textarea")

fn half_fill(tab: BrowserTab) {
  for choice in ["Westerly", "Crushing: Ran", "Train loading: Ran"] { tab.click(choice) }
  tab.type(remarks, "Belt squeal")
}

const half_filled = LogDraft {
  wind: :west,
  activities: ["Crushing", "Train loading"].map(name => ActivityAnswer { name, answer: :ran }),
  remark: "Belt squeal",
}

// Whether the form is as a new night's starts out.
fn is_untouched(tab: BrowserTab) -> Bool {
  tab.count(css("#log :checked:not([aria-label$=run])")) == 0 and tab.value(remarks) == ""
}

test "a half-filled log comes back whole, and is saved whole" with test_tabs {
  play(() => {
    lee = liaison_with_list()
    tab = lee.open_tab(each("/", "/nights/2027-02-28"))
    half_fill(tab)
    go_on(each(Trip.all), tab)
    expect ["Westerly", "Crushing: Ran", "Train loading: Ran"].all(it => tab.is_checked(it))
    tab.click("Save log")
    expect form_of(lee, sunday) == half_filled
    tab.reload()
    expect not tab.screen().contains("been saved") and not tab.is_visible("Discard changes")
  })
}

test "a half-made correction comes back whole" with test_tabs {
  play(() => {
    lee = liaison_with_list()
    log_night(lee, sunday, :east, [])
    tab = lee.open_tab("/")
    for choice in ["Crushing: Ran", "Westerly"] { tab.click(choice) }
    tab.reload()
    tab.click("Save correction")
    expect form_of(lee, sunday).wind == :west
    expect answers(lee, sunday) == ["Crushing ran", "Train loading idle"]
  })
}

test "a closed night's correction comes back with its reason" with test_tabs {
  play(() => {
    lee = liaison_with_list()
    log_night(lee, friday, :west, ["Crushing"])
    wait(9h)
    tab = lee.open_tab("/nights/{friday}")
    tab.click("Crushing: Didn't run")
    tab.type("Why are you correcting it?", "Crusher down")
    tab.reload()
    expect tab.is_checked("Crushing: Didn't run")
    expect tab.value("Why are you correcting it?") == "Crusher down"
    tab.click("Save correction")
    expect reasons(lee, friday) == ["Crusher down", ""]
    expect answers(lee, friday) == ["Crushing idle", "Train loading idle"]
  })
}

test "a log that's left to add an activity is saved at the first press" with test_tabs {
  play(() => {
    lee = liaison_with_list()
    tab = lee.open_tab("/")
    for step in ["Westerly", "Crushing: Ran", "Activities", "Add Drilling", "Last night"] {
      tab.click(step)
    }

    tab.click("Save log")
    expect form_of(lee, sunday).wind == :west
    expect answers(lee, sunday) == ["Crushing ran", "Drilling idle", "Train loading idle"]
  })
}

test "a log that comes back doesn't overwrite one that was saved meanwhile" with test_tabs {
  play(() => {
    lee = liaison_with_list()
    tab = lee.open_tab("/")
    for step in ["Westerly", "Crushing: Ran", "Findings"] { tab.click(step) }
    log_night(signed_in("admin"), sunday, :east, ["Train loading"])
    if each(true, false) { tab.back() } else { tab.click("Last night") }
    wait(5s)
    tab.click("Save correction")
    expect tab.is_visible("Keep mine") and tab.is_visible("Use theirs")
    expect form_of(lee, sunday).wind == :east
    expect answers(lee, sunday) == ["Crushing idle", "Train loading ran"]
  })
}

test "the first screen links to each unsaved log, oldest first" with test_tabs {
  play(() => {
    tab = liaison_with_list().open_tab("/nights/{saturday}")
    for step in ["Westerly", "The night before", "Calm", "Last night"] { tab.click(step) }
    expect tab.texts(css(".half-filled a"))
      == ["the log of Friday night, 26 February", "the log of Saturday night, 27 February"]
  })
}

test "a log that's discarded doesn't come back" with test_tabs {
  play(() => {
    lee = liaison_with_list()
    tab = lee.open_tab("/")
    half_fill(tab)
    lee.send(Server.activities.set_retired("Crushing", true))
    wait(5s)
    if each(false, true) { tab.reload() }
    tab.click("Discard changes")
    go_on(each(Trip.all), tab)
    expect is_untouched(tab) and tab.count(css(".left-out")) == 0
    expect not tab.screen().contains("Belt squeal")
  })
}

test "a log that's reloaded after 4 am waits on its own night, and the page says so"
    with test_tabs {
  play(() => {
    lee = liaison_with_list()
    if each(false, true) { log_night(lee, sunday, :east, []) }
    tab = desk_before_four(lee)
    half_fill(tab)
    wait(15m)
    tab.reload()
    expect tab.texts(css("hgroup p")) == ["Monday night, 1 March"] and is_untouched(tab)
    expect tab.texts(css(".half-filled"))
      == ["What you entered for the log of Sunday night, 28 February hasn't been saved."]

    tab.click(css(".half-filled a"))
    tab.click(css("form button.primary"))
    expect form_of(lee, sunday) == half_filled and form_of(lee, monday).wind is none
    tab.click("Last night")
    expect is_untouched(tab) and tab.count(css(".half-filled")) == 0
  })
}

test "a half-filled log goes to no other night, and no other account" with test_tabs {
  play(() => {
    (_, tab) = (liaison_with_list(), open_tab("/nights/{sunday}"))
    sign_in_by_form(tab, "lee", "a-password")
    half_fill(tab)
    tab.click("The night before")
    expect is_untouched(tab)
    for name in ["admin", "lee"] {
      tab.click("Your account")
      tab.click("Sign out")
      sign_in_by_form(tab, name, "a-password")
      expect is_untouched(tab) == (name == "admin")
      expect tab.screen().contains("Belt squeal") == (name == "lee")
    }
  })
}

test "a log that can't all come back doesn't come back at all, and says so" with test_tabs {
  play(() => {
    lee = liaison_with_list()
    tab = lee.open_tab("/")
    half_fill(tab)
    tab.click("Findings")
    lee.send(Server.activities.set_retired("Crushing", true))
    if each(true, false) { tab.back() } else { tab.click("Last night") }
    wait(5s)
    expect is_untouched(tab) and tab.is_visible("These couldn't be put back:")
    expect tab.is_visible("Belt squeal")
  })
}

test "a retired activity's answer is kept while the liaison goes to bring it back" with test_tabs {
  play(() => {
    lee = liaison_with_list()
    tab = lee.open_tab("/")
    half_fill(tab)
    lee.send(Server.activities.set_retired("Crushing", true))
    wait(5s)
    tab.reload()
    expect tab.is_visible("Crushing was retired, so it's left out of this log.")
    tab.click("Activities")
    lee.send(Server.activities.set_retired("Crushing", false))
    if each(true, false) { tab.back() } else { tab.click("Last night") }
    wait(5s)
    save_keeping_mine(tab)
    expect form_of(lee, sunday) == half_filled
  })
}

// ## All of those together

type Chore = drilling | crushing | train_loading

table Chore.title(self) -> Text {
  :drilling      => "Drilling"
  :crushing      => "Crushing"
  :train_loading => "Train loading"
}

// What the liaison does to the form, and what happens around it meanwhile.
type Happening =
  | mark(Chore, Answer)
  | retire(Chore)
  | put_on_list(Chore)
  | ten_minutes_pass
  | leave(Trip)

table button_for(answer: Answer) -> Str {
  :ran     => "Ran"
  :idle    => "Didn't run"
  :unknown => "Not known"
}

test "whatever happens while a log is filled in, what was entered is saved for its night" (
  happenings: [Happening; 6],
) with test_tabs {
  set_time_limit(5m)
  play(() => {
    (lee, admin) = (liaison_with_list(), signed_in("admin"))
    tab = desk_before_four(lee)
    tab.click("Westerly")
    tab.type(css("textarea"), "Belt squeal")
    var marked = Map<Text, Answer>()
    for happening in happenings {
      all_activities = admin.send(Server.activities.list())
      match happening {
        :mark(chore, answer) => if all_activities.any(
          it => it.name == chore.title() and not it.is_retired
        ) {
          tab.click("{chore.title()}: {button_for(answer)}")
          marked[chore.title()] = answer
        }
        :retire(chore) => if all_activities.any(it => it.name == chore.title()) {
          admin.send(Server.activities.set_retired(chore.title(), true))
        }
        :put_on_list(chore) => if all_activities.any(it => it.name == chore.title()) {
          admin.send(Server.activities.set_retired(chore.title(), false))
        } else {
          admin.send(Server.activities.add(chore.title()))
        }
        :ten_minutes_pass => wait(10m)
        :leave(trip) => {
          go_on(trip, tab)
          if tab.is_visible("Monday night, 1 March") {
            expect is_untouched(tab)
            tab.click("Sunday night, 28 February")
          }
        }
      }

      wait(5s)
    }

    all_activities = admin.send(Server.activities.list())
    lost = all_activities.filter(it => it.is_retired and (marked.get(it.name) else :idle) != :idle)
    expect tab.texts(css(".left-out")).sorted()
      == lost.map(it => "{it.name} was retired, so it's left out of this log.")
    save_keeping_mine(tab)
    expect form_of(lee, sunday) == LogDraft {
      wind: :west,
      activities: all_activities
        .filter(it => not it.is_retired)
        .map(it => ActivityAnswer { name: it.name, answer: marked.get(it.name) else :idle }),
      remark: "Belt squeal",
    }
  })
}

// ## Drafts that are already on a device

// An earlier version stored these after `half_fill` on Sunday night's log, and the second once
// Crushing had been retired. They spell out the draft's fields, so never write them afresh.
const old_half_filled: Str = embed "old_drafts/half_filled.json"
const old_set_aside: Str = embed "old_drafts/one_set_aside.json"

test "a log that an earlier version left half filled comes back whole" with test_tabs {
  play(() => {
    (lee, was_retired) = (liaison_with_list(), each(false, true))
    lee.send(Server.activities.set_retired("Crushing", was_retired))
    tab = lee.open_tab("/findings")
    tab.store(
      :unsent,
      "stet-draft/f9654bd3-2f11-4b3a-8208-8584ab928766",
      if was_retired { old_set_aside } else { old_half_filled },
    )
    tab.visit("/")
    expect tab.is_checked("Westerly") and tab.is_checked("Train loading: Ran")
    expect tab.is_visible("Crushing was retired, so it's left out of this log.") == was_retired

    lee.send(Server.activities.set_retired("Crushing", false))
    wait(5s)
    save_keeping_mine(tab)
    expect form_of(lee, sunday) == half_filled
  })
}
