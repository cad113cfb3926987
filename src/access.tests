import calls { Edit }
import server/access_test { Customer }
import server/scenarios { TestClient, anonymous, move_clock }
import server/two_worlds
import ../share/area { AreaId }
import ./activities
import ./areas
import ./findings { Period, Whose }
import ./main { play }
import ./mine_log
import ./nights
import ./people
import ./ratings
import ./helpers/accounts {
  add_west_and_east, east, households, households_in, invited, liaison, liaison_with_list, resident,
  signed_in, west,
}
import ./helpers/days { friday, monday, sunday, wait_until_settled }
import ./helpers/readings { without_areas }
import ./helpers/street { log_as_unknown, log_edit, log_night, rate_night }

// This fails if a user can see or change what's another's, or use what isn't for their role. It
// finds each export by itself.
test "each route keeps users apart" with scenarios {
  set_time_limit(5m)
  access_test.run(play_with_shared_lists, set_up_users, [
    :shared("/_calls/reset/*"), :shared("/_calls/activities/*"),
  ])
}

// Each of the tests below plays a scene twice, changing only a secret, and fails if any route then
// sends an outsider something different.
test "only a coordinator can tell what a resident's email address is" with scenarios {
  set_time_limit(5m)
  two_worlds.run(play, worlds => {
    (admin, lee) = (signed_in("admin"), liaison())
    _ = worlds.secretly_either(
      owner: admin,
      outsiders: [resident("bo"), copy lee, anonymous()],
      () => admin.post_call(Server.people.invite("Ann", "ann@example.com", :resident)),
      () => admin.post_call(Server.people.invite("Ann", "amy@example.com", :resident)),
    )
    log_night(lee, sunday, :north, [])
  })
}

test "only a coordinator can tell which area another household is in" with scenarios {
  set_time_limit(5m)
  two_worlds.run(play, worlds => {
    (admin, lee, (_, ann_id)) = (add_west_and_east(), liaison(), invited("ann", :resident))
    _ = worlds.secretly_either(
      owner: admin,
      outsiders: [invited("bo", :resident, area: east).0, copy lee, anonymous()],
      () => admin.post_call(Server.people.set_area(ann_id, east)),
      () => admin.post_call(Server.people.set_area(ann_id, west)),
    )
    log_night(lee, sunday, :north, [])
  })
}

test "nobody else can tell whether a household has rated an open night" with scenarios {
  set_time_limit(5m)
  two_worlds.run(play, worlds => {
    (homes, lee) = (households(["ann", "bo", "cy"]), liaison_with_list())
    rate_night(homes[1..], sunday, [1, 1])
    _ = worlds.secretly(
      owner: homes[0],
      outsiders: [copy homes[1], copy lee, signed_in("admin"), anonymous()],
      () => homes[0].post_call(Server.ratings.rate(sunday, :sleepless)),
    )
    log_night(lee, sunday, :north, ["Crushing"])
  })
}

test "a closed night that only two households rated gives away neither rating" with scenarios {
  set_time_limit(5m)
  two_worlds.run(play, worlds => {
    (ann, bo, lee) = (resident("ann"), resident("bo"), liaison_with_list())
    bo.send(Server.ratings.rate(friday, :peaceful))
    _ = worlds.secretly(
      owner: ann,
      outsiders: [copy bo, copy lee, signed_in("admin")],
      () => ann.post_call(Server.ratings.rate(friday, :sleepless)),
    )
    log_night(lee, friday, :north, ["Crushing"])
    wait_until_settled(friday)
    read_findings([lee, bo])
  })
}

// The average is 3.0 in both worlds, but in one it's from three households and in the other four.
test "a closed night's average doesn't tell who rated, how many did, or what each said"
    with scenarios {
  set_time_limit(5m)
  two_worlds.run(play, worlds => {
    (homes, lee) = (households(["ann", "bo", "cy", "di"]), liaison_with_list())
    homes[3].send(Server.ratings.rate(friday, :restless))
    _ = worlds.secretly_either(
      owner: homes[0],
      outsiders: [copy homes[3], copy lee, signed_in("admin")],
      () => {
        rate_night(homes, friday, [5, 1])
        homes[0].post_call(Server.ratings.set_note(friday, Edit.of("", "Beepers")))
      },
      () => {
        rate_night(homes, friday, [1, 4, 4])
        homes[0].post_call(Server.ratings.set_note(friday, Edit.of("", "Frogs")))
      },
    )
    log_night(lee, friday, :north, ["Crushing"])
    wait_until_settled(friday)
    read_findings([lee, copy homes[3]])
    _ = add_west_and_east().send(Server.areas.rename(east, Edit.of("East", "Creek Road")))
  })
}

// West's average is withheld in one world, and has too few ratings in the other. The
// neighbourhood's is 3.0 in both.
test "nobody can tell a withheld average from one with too few ratings" with scenarios {
  set_time_limit(5m)
  two_worlds.run(play, worlds => {
    (admin, lee) = (add_west_and_east(), liaison_with_list())
    (in_west, other) = (households_in(west, 3), resident("ann"))
    move_clock(24h)
    other.send(Server.ratings.rate(monday, :restless))
    rate_night(in_west[1..], monday, [5, 1])
    _ = worlds.secretly(
      owner: in_west[0],
      outsiders: [copy in_west[1], copy other, copy lee, copy admin],
      () => in_west[0].post_call(Server.ratings.rate(monday, :restless)),
    )
    log_night(lee, monday, :north, ["Crushing"])
    wait_until_settled(monday)
    read_findings([lee, other], areas: [west, east])
    _ = admin.send(Server.areas.rename(east, Edit.of("East", "Creek Road")))
  })
}

test "a resident can't tell what's in the log of a night that they can still rate" with scenarios {
  set_time_limit(5m)
  two_worlds.run(play, worlds => {
    (lee, ann) = (liaison_with_list(), resident("ann"))
    ann.send(Server.ratings.rate(sunday, :broken))
    change = log_edit(lee, sunday, :north, ["Crushing"])
    _ = worlds.secretly(
      owner: lee,
      outsiders: [ann],
      () => lee.post_call(Server.mine_log.save(sunday, change, "")),
    )
  })
}

// There are too many choices here for two_worlds to try them all by itself.
fn read_findings(outsiders: [TestClient], areas: [AreaId] = []) {
  for outsider in outsiders {
    for whose in without_areas + areas.map(id => Whose.area(id)) {
      for period in Period.all { _ = outsider.send(Server.findings.report_for(whose, period)) }
    }
  }
}

fn play_with_shared_lists(scene: fn()) {
  play(() => {
    add_west_and_east().send(Server.activities.add("Crushing"))
    scene()
  })
}

// This is called for each of two households, on one server.
fn set_up_users(name: Str) -> Customer {
  (household, signed_out, admin) = (resident(name), resident("old-{name}"), signed_in("admin"))
  expect signed_out.post("/_calls/sign_out", "").status() == 204
  ((clerk, _), (leaver, leaver_id)) =
    (invited("clerk-{name}", :liaison), invited("left-{name}", :liaison))
  household.send(Server.ratings.rate(sunday, :broken))
  _ = household.send(Server.ratings.set_note(sunday, Edit.of("", "Heard by {name}")))
  log_night(clerk, sunday, :north, ["Crushing"])
  log_night(clerk, friday, :calm, [])
  log_as_unknown(clerk, friday)
  _ = household.send(Server.nights.month(sunday.year_month()))
  _ = admin.send(Server.areas.rename(east, Edit.of("East", "East")))
  Customer {
    people: [household],
    staff: [copy admin, copy clerk],
    staff_only: [
      "/_calls/people/*", "/_calls/activities/add", "/_calls/activities/set_retired",
      "/_calls/mine_log/*", "/_calls/areas/add", "/_calls/areas/rename",
    ],
    refused: [
      (signed_out, "/_calls/account/me"),
      (clerk, "/_calls/people/*"),
      (clerk, "/_calls/areas/add"),
      (clerk, "/_calls/areas/rename"),
    ],
    leavers: [(leaver, admin.new_call(Server.people.set_disabled(leaver_id, true)))],
  }
}
