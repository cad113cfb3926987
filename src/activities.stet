// The list of the mine's activities, which the log asks about each night.
import calls
import server/backend { Tx, User }
import ./access
import ./short_name { ShortName }
import ./state { State, max_activities }

pub type ActivityName = ShortName

pub data Activity { key name: Text, is_retired: Bool }

export query list(_user: User, db: State) -> List<Activity> {
  db.activities.all().map(row => Activity { name: row.key(), is_retired: row.value().is_retired })
}

export mutation add(edit db: State, edit tx: Tx, name: ActivityName) {
  access.check_keeps_log(tx.role)
  taken = db.activities.all().keys()
  checked = short_name.checked(name, taken, existing => "{existing} is already on the list.")
  if db.activities.size() >= max_activities {
    fail calls.invalid(
      "The list is full. It holds {max_activities} activities, including retired ones."
    )
  }

  db.activities.put(checked, state.Activity {})
}

// The log stops asking about a retired activity, but its nights stay in the findings.
export mutation set_retired(edit db: State, edit tx: Tx, name: Text, is_retired: Bool) {
  access.check_keeps_log(tx.role)
  if not db.activities.has(name) { fail calls.not_found("That activity isn't on the list.") }
  db.activities.put(name, state.Activity { is_retired })
}
