import json
import test_tabs { css }
import server/scenarios
import ./main { play }
import ./helpers/accounts { liaison, liaison_with_list, resident, signed_in }

with scenarios

test "the liaison adds activities, is told of a repeat, and retires one" with test_tabs {
  play(() => {
    lee = liaison()
    tab = lee.open_tab("/activities")
    expect tab.is_visible("There are no activities yet.")
    tab.click("Add Train loading")
    tab.type("Name", " Conveyor ")
    tab.click("Add")
    tab.type("Name", "train LOADING")
    tab.click("Add")
    expect tab.is_visible("Train loading is already on the list.")
    expect tab.texts(css(".activity-name")) == ["Conveyor", "Train loading"]

    tab.click("Retire Conveyor")
    expect lee.send(Server.activities.list()).map(it => it.is_retired) == [true, false]
    tab.click("Bring back Conveyor")
    expect lee.send(Server.activities.list()).map(it => it.is_retired) == [false, false]
  })
}

test "a resident can read the list, but can't change it" with test_tabs {
  play(() => {
    liaison().send(Server.activities.add("Crushing"))
    ann = resident("ann")
    tab = ann.open_tab("/activities")
    expect tab.is_visible("Crushing") and tab.count(css("main button")) == 0
    expect ann.send(Server.activities.add("Drilling")) fails e and e.kind is :forbidden
    expect ann.send(Server.activities.set_retired("Crushing", true)) fails e
      and e.kind is :forbidden
  })
}

test "the list takes a hundred activities and no more, even once one is retired" {
  play(() => {
    lee = liaison()
    for i in 0..100 { lee.send(Server.activities.add("Pit {i}")) }
    lee.send(Server.activities.set_retired("Pit 0", true))
    expect lee.send(Server.activities.add("Crushing")) fails e
      and e.message == "The list is full. It holds 100 activities, including retired ones."
  })
}

test "a name that shows as nothing, or as one that's on the list, is refused" {
  play(() => {
    lee = liaison_with_list()
    name = each("Train  loading", "Train\u{a0}loading", "Crushing\u{200b}", "\u{200b}", "\u{ad}")
    expect lee.post("/_calls/activities/add", json.fill(`{"name": ?}`, name)).status() == 400
    expect lee.send(Server.activities.list()).size == 2
  })
}

// What a browser shows for each, between two words.
table Stray        | typed: Str | shown: Str {
  space            | " "        | " "
  tab              | "\t"       | " "
  line_break       | "\n"       | " "
  no_break_space   | "\u{a0}"   | " "
  zero_width_space | "\u{200b}" | ""
  soft_hyphen      | "\u{ad}"   | ""
  direction_mark   | "\u{200e}" | ""
  byte_order_mark  | "\u{feff}" | ""
}

data Spelling { before: Stray?, between: [Stray; 3], after: Stray? }

fn Spelling.typed(self) -> ActivityName {
  "{@before?.typed else ""}Wash{@between.map(it => it.typed).join("")}plant{@after?.typed else ""}"
}

fn Spelling.is_two_words(self) -> Bool { @between.any(it => it.shown == " ") }

test "a second name is added exactly when it reads differently" (
  first: Spelling,
  second: Spelling,
) {
  play(() => {
    admin = signed_in("admin")
    admin.send(Server.activities.add(first.typed()))
    status = admin.post_call(Server.activities.add(second.typed())).status()
    expect status == if first.is_two_words() == second.is_two_words() { 400 } else { 200 }
  })
}
