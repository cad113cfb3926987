// The coordinator's list of areas, on the People screen.
import editing { Draft }
import ../../share/area { max_areas }
import ../../share/scale { min_households }
import ../../src/areas { Area }
import ../../src/people { Person }
import ./layout { Field }

pub view AreaList(all_areas: List<Area>, everyone: List<Person>) {
  <section class="areas">
    <hgroup>
      <h2>"Areas"</h2>
      <p>
        "The homes on one side of the mine can have averages and findings of their own. Putting a household in an area, moving it or taking it out counts from the first night that isn't over yet. So nights from before there were areas have no area averages."
      </p>
    </hgroup>
    <div class="columns">
      <div class="wide">
        if all_areas.is_empty() { <p class="empty">"There are no areas yet."</p> }
        <ul class="list">
          for area in all_areas {
            <AreaRow area={area} households={active_in(everyone, area.name)}/>
          }
        </ul>
        if not all_areas.is_empty() { <Unplaced households={active_in(everyone, none)}/> }
      </div>
      <NewAreaForm/>
    </div>
  </section>
}

// How many active households are in the area with this name, or in none.
fn active_in(everyone: [Person], area: Text?) -> Int {
  everyone.count(it => {
    it.role == :resident and it.area == area and not it.is_invited and not it.is_disabled
  })
}

view Unplaced(households: Int) {
  <div class="unplaced stack">
    <p>"{households.with_noun("active household has", "active households have")} no area."</p>
    if 0 < households < min_households {
      <p class="alert warning">
        "This can cost the largest area nearly all its averages. When just one or two households are left over on a night, that area's average is withheld, so that nobody can work out what they said."
      </p>
    }
  </div>
}

view AreaRow(area: Area, households: Int) {
  var is_renaming = false

  <li>
    if @is_renaming {
      <RenameForm area={area} on.close={@is_renaming = false}/>
    } else {
      <div>
        <span class="area-name">{area.name}</span>
        <small class="households">
          {households.with_noun("active household", "active households")}
        </small>
        if households < min_households {
          <div class="warning">"Too few for an average, which takes {min_households}."</div>
        }
      </div>
      <button class="small" aria-label="Rename {area.name}" on.click={@is_renaming = true}>
        "Rename"
      </button>
    }
  </li>
}

view RenameForm(area: Area, on.close) {
  var draft = Draft.of(area.name)

  <form
    edits={edit @draft}
    key={area.id}
    on.submit={
      await Server.areas.rename(area.id, form)
      on.close()
    }
  >
    <label>"New name" <input value={edit @draft} required autocomplete="off" autofocus/></label>
    <footer>
      <button class="primary">"Save name"</button>
      <button type="button" on.click={on.close()}>"Cancel"</button>
    </footer>
  </form>
}

view NewAreaForm() {
  <form
    class="card"
    on.submit={
      await Server.areas.add(form)
      form.reset()
    }
  >
    <h3>"Add an area"</h3>
    <Field label="Area's name" name="name" required autocomplete="off"/>
    <p class="muted">"There can be up to {max_areas}. An area can be renamed, but not deleted."</p>
    <button>"Add area"</button>
  </form>
}
