// Data that an earlier version saved still opens.
import server/scenarios { move_clock, start }
import ./areas
import ./downloads
import ./findings
import ./main { play_with }
import ./people
import ./helpers/accounts { id_of, signed_in }
import ./helpers/days { last_night, wait_until_settled }
import ./helpers/readings { all_averages, top_figures }
import ./helpers/street { Street }

with scenarios

// The last version without areas saved these after `after_one_late_log`, on 9 March.
const old_store_0: [u8] = embed "before_areas/state.0"
const old_store_1: [u8] = embed "before_areas/state.1"
const old_repeats: [u8] = embed "before_areas/state.repeats"

test "a store from before areas opens as it was, and its areas' averages begin with tonight" {
  files: [(Str, [u8])] = [
    ("data/state.0", old_store_0),
    ("data/state.1", old_store_1),
    ("data/state.repeats", old_repeats),
  ]
  play_with(files, false, () => {
    move_clock(24h * 8 + 1h)
    start([])
    (admin, names) = (signed_in("admin"), ["ann", "bo", "cy"])
    found = admin.send(Server.findings.report_for(:neighbourhood, :all_time))
    expect top_figures(found) == [40, 3, 20, 3]
    expect (found.night_count(), found.unrated, found.unlogged, found.logged_late) == (6, 0, 0, 1)
    expect admin.send(Server.downloads.neighbourhood()).lines() == [
      "Night,Average (1 peaceful to 5 sleepless),Wind from,Logged late,Crushing,Train loading",
      "2027-02-28,4.0,W,Yes,Ran,Didn't run",
      "2027-03-01,4.0,W,,Ran,Didn't run",
      "2027-03-02,4.0,W,,Ran,Didn't run",
      "2027-03-03,2.0,W,,Didn't run,Didn't run",
      "2027-03-04,2.0,W,,Didn't run,Didn't run",
      "2027-03-05,2.0,W,,Didn't run,Didn't run",
    ]

    admin.send(Server.areas.add("East"))
    for name in names { admin.send(Server.people.set_area(id_of(admin, name), 1)) }
    in_east = admin.send(Server.findings.report_for(:area(1), :all_time))
    expect (in_east.night_count(), in_east.unrated, in_east.unlogged) == (0, 6, 0)
    expect admin.send(Server.findings.report_for(:neighbourhood, :all_time)) == found

    street = Street { homes: names.map(name => signed_in(name)), lee: signed_in("lee") }
    already_over = last_night()
    street.live_through(none, [], [3, 3, 3])
    first_placed = last_night()
    street.record(first_placed, none, [], [4, 4, 5])
    wait_until_settled(first_placed)
    expect all_averages(admin, already_over) == [some(30), none]
    expect all_averages(admin, first_placed) == [43, 43]
  })
}
