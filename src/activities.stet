// The list of the mine's activities, which the log asks about each night.
import calls
import unicode
import server/backend { Tx, User }
import ./access
import ./state { State, max_activities }

pub type ActivityName = state.ActivityName

pub data Activity { key name: Text, is_retired: Bool }

export query list(_user: User, db: State) -> List<Activity> {
  db.activities.all().map(row => Activity { name: row.key(), is_retired: row.value().is_retired })
}

export mutation add(edit db: State, edit tx: Tx, name: ActivityName) {
  access.check_keeps_log(tx.role)
  wanted = as_read(name)
  if wanted.is_empty() { fail calls.invalid("Enter a name.", field: "name") }
  same_name = db.activities.all().keys().first_where(it => as_read(it) == wanted)
  if same_name is some(existing) {
    fail calls.invalid("{existing} is already on the list.", field: "name")
  }

  if db.activities.size() >= max_activities {
    fail calls.invalid(
      "The list is full. It holds {max_activities} activities, including retired ones."
    )
  }

  db.activities.put(unicode.trim(name), state.Activity {})
}

// A name without its case, its spacing or any invisible characters. Two that read the same would
// split one activity's nights between two findings.
pub fn as_read(name: Str) -> Text {
  var visible = ""
  for character in name.chars {
    if not unicode.is_default_ignorable(character) { visible.push_char(character) }
  }

  unicode.name_key(unicode.words(visible).join(" "))
}

// The log stops asking about a retired activity, but its nights stay in the findings.
export mutation set_retired(edit db: State, edit tx: Tx, name: Text, is_retired: Bool) {
  access.check_keeps_log(tx.role)
  if not db.activities.has(name) { fail calls.not_found("That activity isn't on the list.") }
  db.activities.put(name, state.Activity { is_retired })
}
