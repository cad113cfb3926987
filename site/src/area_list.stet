// The coordinator's list of areas, on the People screen.
import editing { Draft }
import ../../share/area { max_areas }
import ../../share/scale { min_households }
import ../../src/areas { Area }
import ../../src/people { Person }
import ./layout { Field }

pub view AreaList(listed: List<Area>, everyone: List<Person>) {
  <section class="areas">
    <hgroup>
      <h2>"Areas"</h2>
      <p>
        "The homes on one side of the mine can have averages and findings of their own. Putting a household in an area, moving it or taking it out counts from the first night that isn't over yet. So nights from before there were areas have no area averages."
      </p>
    </hgroup>
    <div class="columns">
      <div class="wide">
        if listed.is_empty() { <p class="empty">"There are no areas yet."</p> }
        <ul class="list">
          for area in listed {
            <AreaRow area={area} households={everyone.count(it => is_active_in(it, area))}/>
          }
        </ul>
      </div>
      <NewAreaForm/>
    </div>
  </section>
}

fn is_active_in(person: Person, area: Area) -> Bool {
  person.area == area.name and not person.is_invited and not person.is_disabled
}

view AreaRow(area: Area, households: Int) {
  var is_renaming = false

  <li>
    if @is_renaming {
      <RenameForm area={area} on.close={@is_renaming = false}/>
    } else {
      <div>
        <span class="area-name">{area.name}</span>
        <small class="households">
          {households.with_noun("active household", "active households")}
        </small>
        if households < min_households {
          <div class="warning">"Too few for an average, which takes {min_households}."</div>
        }
      </div>
      <button class="small" aria-label="Rename {area.name}" on.click={@is_renaming = true}>
        "Rename"
      </button>
    }
  </li>
}

view RenameForm(area: Area, on.close) {
  var draft = Draft.of(area.name)

  <form
    edits={edit @draft}
    key={area.id}
    on.submit={
      await Server.areas.rename(area.id, form)
      on.close()
    }
  >
    <label>"New name" <input value={edit @draft} required autocomplete="off" autofocus/></label>
    <footer>
      <button class="primary">"Save name"</button>
      <button type="button" on.click={on.close()}>"Cancel"</button>
    </footer>
  </form>
}

view NewAreaForm() {
  <form
    class="card"
    on.submit={
      await Server.areas.add(form)
      form.reset()
    }
  >
    <h3>"Add an area"</h3>
    <Field label="Area's name" name="name" required autocomplete="off"/>
    <p class="muted">"There can be up to {max_areas}. An area can be renamed, but not deleted."</p>
    <button>"Add area"</button>
  </form>
}
