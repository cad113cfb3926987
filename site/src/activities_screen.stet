// The activities that the log asks about. Only those who keep the log get the controls.
import icons { Icon }
import ../../src/account
import ../../src/activities { Activity }
import ./layout { Field, Shell }

const common_activities: List<Text> = [
  "Crushing", "Train loading", "Haul trucks", "Drilling", "Dozers", "Dragline", "Wash plant",
]

view ActivitiesScreen() at "/activities" in Shell {
  live me = await Server.account.me()
  live all_activities = await Server.activities.list()
  live may_change = @me.duties.has(:keep_log)

  <title>"Activities"</title>
  <main class="flow narrow">
    <hgroup>
      <h1>"Activities"</h1>
      <p>
        "The log asks about each of these every night. One that's added counts only on the nights that record it."
      </p>
    </hgroup>
    if @all_activities.is_empty() { <p class="empty">"There are no activities yet."</p> }
    <ul class="list">
      for activity in @all_activities {
        <ActivityRow activity={activity} may_change={@may_change}/>
      }
    </ul>
    if @may_change { <NewActivityForm all_activities={@all_activities}/> }
  </main>
}

view ActivityRow(activity: Activity, may_change: Bool) {
  <li>
    <div>
      <span class="activity-name">{activity.name}</span>
      if activity.is_retired {
        <small>"Retired. Its past nights stay in the findings."</small>
      }
    </div>
    if may_change {
      verb = if activity.is_retired { "Bring back" } else { "Retire" }
      <button
        class="small"
        aria-label="{verb} {activity.name}"
        on.click={await Server.activities.set_retired(activity.name, not activity.is_retired)}
      >
        {verb}
      </button>
    }
  </li>
}

view NewActivityForm(all_activities: List<Activity>) {
  live suggestions = common_activities.filter(
    name => not all_activities.any(it => it.name.equals_no_case_ascii(name))
  )

  <form
    class="card"
    on.submit={
      await Server.activities.add(form)
      form.reset()
    }
  >
    <h2>"Add an activity"</h2>
    <div class="row">
      for name in @suggestions {
        <button
          type="button"
          class="small"
          aria-label="Add {name}"
          on.click={await Server.activities.add(name)}
        >
          <Icon name={icons.plus}/>{name}
        </button>
      }
    </div>
    <Field label="Name" name="name" required autocomplete="off"/>
    <p class="muted">"A name can't be changed later, so that old logs keep their meaning."</p>
    <button class="primary">"Add"</button>
  </form>
}
