// The coordinator's list of accounts. For anyone else the query is refused.
import icons { Icon }
import extra/data_table
import widgets/dialog
import widgets/menus { MenuItem }
import widgets/toasts
import ../../src/areas { Area }
import ../../src/people { Person }
import ../../src/roles { Role }
import ./area_list { AreaList }
import ./layout { Field, Shell }

table role_label(role: Role) -> Str {
  :resident    => "Resident"
  :liaison     => "Liaison"
  :coordinator => "Coordinator"
}

const coordinator_warning = "A coordinator could work out a household's ratings, so this role mustn't go to the liaison or anyone from the mine."

view PeopleScreen() at "/people" in Shell {
  live everyone = await Server.people.list()
  live all_areas = await Server.areas.list()
  live columns = [
    data_table.column("name", "Name"),
    data_table.column("email", "Email"),
    data_table.column("role", "Role", width: 120),
    data_table.column(
      "area",
      "Area",
      hidden: @all_areas.is_empty(),
      width: 120,
      cell_class: "wrap",
    ),
    data_table.column("status", "Status", width: 110, has_data: false),
    data_table.actions_column("Changes"),
  ]
  live table = data_table.table(
    @everyone,
    person => person.id,
    @columns,
    default_sort: "name",
    is_paged: false,
  )

  <title>"People"</title>
  <main class="flow">
    <hgroup>
      <h1>"People"</h1>
      <p>"Each household has one account. You aren't shown what it rates, and can't change it."</p>
    </hgroup>
    <div class="columns">
      <div class="wide">
        <data_table.Table table={@table} label="People">
          view cell(person, field) {
            match field {
              "role" => "{role_label(person.role)}"
              "status" => <Status person={person}/>
              "actions" => if person.may_change {
                <Changes person={person} all_areas={@all_areas}/>
              }
              else => "{@table.cell_text(person, field)}"
            }
          }
        </data_table.Table>
      </div>
      <InviteForm all_areas={@all_areas}/>
    </div>
    <AreaList all_areas={@all_areas} everyone={@everyone}/>
  </main>
}

view Status(person: Person) {
  if person.is_disabled {
    <span class="status danger">"Disabled"</span>
  } else if person.is_invited {
    <span class="status warning">"Invited"</span>
  } else {
    <span class="status success">"Active"</span>
  }
}

view Changes(person: Person, all_areas: List<Area>) {
  fn give(role: Role) {
    if role != :coordinator
        or await dialog.confirm(
          "Make {person.name} a coordinator?",
          detail: coordinator_warning,
          accept: "Give the role",
        ) {
      await Server.people.set_role(person.id, role)
    }
  }

  <menus.Menu class="ghost icon" aria-label="Change {person.email}">
    view label() { <Icon name={icons.ellipsis}/> }
    if person.role == :resident {
      for area in all_areas if area.name != person.area {
        <MenuItem on.click={await Server.people.set_area(person.id, area.id)}>
          <span class="area-name">"Put in {area.name}"</span>
        </MenuItem>
      }
      if person.area is some(name) {
        <MenuItem on.click={await Server.people.set_area(person.id, none)}>
          <span class="area-name">"Take out of {name}"</span>
        </MenuItem>
      }
    }
    for role in Role.all if role != person.role {
      <MenuItem on.click={await give(role)}>"Make {role.name}"</MenuItem>
    }
    <MenuItem on.click={await Server.people.set_disabled(person.id, not person.is_disabled)}>
      if person.is_disabled { "Enable" } else { "Disable" }
    </MenuItem>
    if person.is_invited {
      <MenuItem on.click={await Server.people.withdraw(person.id)}>
        "Withdraw the invitation"
      </MenuItem>
    }
  </menus.Menu>
}

view InviteForm(all_areas: List<Area>) {
  <form
    class="card"
    on.submit={
      await Server.people.invite(form)
      form.reset()
      toasts.show("The invitation is on its way.", kind: :success)
    }
  >
    <h2>"Invite someone"</h2>
    <Field label="Name or household" name="name" required autocomplete="off"/>
    <Field label="Their email" name="email" type="email" required autocomplete="off"/>
    <label>
      "Their role"
      <select name="role">
        for role in Role.all { <option value={role}>{role_label(role)}</option> }
      </select>
    </label>
    if not all_areas.is_empty() {
      <label>
        "Their area"
        <select name="area">
          <option value="">"None"</option>
          for area in all_areas { <option value={area.id}>{area.name}</option> }
        </select>
      </label>
    }
    <p class="muted">
      "Residents rate nights, and a liaison keeps the mine's log. A coordinator can keep it too, and can demote or disable anyone, including you."
    </p>
    <p class="alert warning">{coordinator_warning}</p>
    <button class="primary">"Invite"</button>
  </form>
}
