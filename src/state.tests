// These tests break each rule in `State.rules` on purpose. The mutations never do, so nothing else
// would notice if a rule were weakened or removed.
import ../share/helpers { date }
import ./helpers/stores { put_placing, put_rating }

const friday = date("2027-03-05")
const saturday_morning = calendar.opens_at(friday) + 3h

// Ann has rated Friday night as sleepless, and Lee has logged it. She's in the only area.
fn sample_state() -> State {
  var sample = State {}
  rate(edit sample, "ann", :sleepless)
  sample.activities.put("Crushing", Activity {})
  sample.log.put((friday, 1), version_by("lee"))
  sample.areas.put(1, Area { name: "West" })
  put_placing(edit sample, "ann", 1, saturday_morning - 24h)
  sample
}

fn rate(edit current: State, household: Str, rating: Rating) {
  put_rating(edit current, household, friday, rating)
}

fn version_by(
  author_id: Str,
  written_at: Moment = saturday_morning,
  reason: Note = "",
) -> LogVersion {
  conditions = Conditions { wind: :calm, did_run: Map() }
  LogVersion { conditions, remark: "", reason, author_id, written_at }
}

fn may_log(user_id: Str, role: Role, version: LogVersion, now: Moment = saturday_morning) -> Bool {
  is_allowed(user_id, role: role, now: now, current => current.log.put((friday, 2), version))
}

fn is_allowed(
  user_id: Str,
  role: Role = :resident,
  now: Moment = saturday_morning,
  make_edit: fn(edit State),
) -> Bool {
  before = sample_state()
  var after = copy before, tx = saved_state.fake_tx(user_id, now, role.rank())
  make_edit(edit after)
  saved_state.run_rules(before, after, edit tx)
  tx.broken_rule is none
}

test "only a coordinator can set someone else's name" {
  expect is_allowed("ann", current => current.names.put("ann", "Ann"))
  expect not is_allowed(
    "bo",
    role: each(:resident, :liaison),
    current => current.names.put("ann", "Ann"),
  )
  expect is_allowed("bo", role: :coordinator, current => current.names.put("ann", "Ann"))
}

test "only a household switches its reminders" {
  expect is_allowed("ann", current => current.reminders.put("ann", Reminder {}))
  expect not is_allowed(
    "bo",
    role: each(Role.all),
    current => current.reminders.put("ann", Reminder {}),
  )
}

test "a household can give, change and take back its rating" {
  expect is_allowed("bo", current => rate(edit current, "bo", :peaceful))
  expect is_allowed("ann", current => rate(edit current, "ann", :peaceful))
  expect is_allowed("ann", current => current.entries.remove((friday, "ann")))
}

test "nobody else can, whatever their role" {
  role = each(Role.all)
  expect not is_allowed(
    "bo",
    role: role,
    current => rate(edit current, each("ann", "cy"), :peaceful),
  )
  expect not is_allowed("bo", role: role, current => current.entries.remove((friday, "ann")))
  in_anns_name = Private("ann", Entry { rating: :peaceful })
  expect not is_allowed(
    "bo",
    role: role,
    current => current.entries.put((friday, "bo"), in_anns_name),
  )
}

test "only residents rate" {
  expect not is_allowed(
    "lee",
    role: each(:liaison, :coordinator),
    current => rate(edit current, "lee", :peaceful),
  )
}

test "a rating only changes while its night is open" {
  now = each(calendar.opens_at(friday) - 1ms, calendar.closes_at(friday))
  expect not is_allowed("bo", now: now, current => rate(edit current, "bo", :peaceful))
  expect not is_allowed("ann", now: now, current => rate(edit current, "ann", :peaceful))
  expect not is_allowed("ann", now: now, current => current.entries.remove((friday, "ann")))
}

test "only a keeper of the log changes an activity, and none is removed" {
  (name, retired) = (each("Crushing", "Drilling"), Activity { is_retired: true })
  expect is_allowed("lee", role: :liaison, current => current.activities.put(name, retired))
  expect not is_allowed("ann", current => current.activities.put(name, retired))
  expect not is_allowed("lee", role: :liaison, current => current.activities.remove("Crushing"))
}

test "the list of activities doesn't grow past a hundred" {
  added = each(99, 100)
  is_kept = is_allowed("lee", role: :liaison, current => {
    for i in 0..added {
      current.activities.put("Pit {i}", Activity { is_retired: true })
    }
  })

  expect is_kept == (added == 99)
}

test "nothing in the log is changed or erased" {
  rewritten = version_by("lee", reason: "Tidying")
  expect not is_allowed("lee", role: :liaison, current => current.log.put((friday, 1), rewritten))
  expect not is_allowed("lee", role: :liaison, current => current.log.remove((friday, 1)))
}

test "a version is added after all those before it" {
  expect is_allowed(
    "lee",
    role: :liaison,
    current => current.log.put((friday, 2), version_by("lee")),
  )
  expect not is_allowed(
    "lee",
    role: :liaison,
    current => current.log.put((friday, 0), version_by("lee")),
  )
}

test "only a keeper logs a night, once it's over, and under their own name" {
  too_early = calendar.opens_at(friday) - 1ms
  expect may_log("lee", :liaison, version_by("lee"))
  expect not may_log("ann", :resident, version_by("ann"))
  expect not may_log("kim", :liaison, version_by("lee"))
  expect not may_log("lee", :liaison, version_by("lee", written_at: too_early))
  expect not may_log("lee", :liaison, version_by("lee", written_at: too_early), now: too_early)
}

test "correcting a closed night takes a reason" {
  closed = calendar.closes_at(friday)
  expect may_log(
    "lee",
    :liaison,
    version_by("lee", written_at: closed, reason: "Typo"),
    now: closed,
  )
  expect not may_log("lee", :liaison, version_by("lee", written_at: closed), now: closed)
}

test "only a coordinator adds or renames an area, and none is removed" {
  (id, role): (AreaId, Role) = (each(1, 2), each(Role.all))
  expect is_allowed("bo", role: role, current => current.areas.put(id, Area { name: "East" }))
    == (role == :coordinator)
  expect not is_allowed("bo", role: role, current => current.areas.remove(1))
}

fn may_place(role: Role, household: Str, area: AreaId?, at: Moment = saturday_morning) -> Bool {
  is_allowed("ann", role: role, current => put_placing(edit current, household, area, at))
}

test "only a coordinator places a household, from now on, and in an area that exists" {
  (household, role) = (each("ann", "bo"), each(Role.all))
  expect may_place(role, household, each(some(1), none)) == (role == :coordinator)
  expect not may_place(role, household, 2)
  expect not may_place(role, household, 1, at: saturday_morning + each(-1ms, 1ms))
}

test "an earlier placing is never changed or erased" {
  replaced: List<Placing> = each([], [Placing { area: none, placed_at: saturday_morning }])
  expect not is_allowed("bo", role: :coordinator, current => current.placings.put("ann", replaced))
  expect not is_allowed("bo", role: :coordinator, current => current.placings.remove("ann"))
}
