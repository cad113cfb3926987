import json
import tasks
import test_tabs { css }
import server/scenarios { TestClient }
import ./account { signed_in }
import ./main { play }
import ./people { invited }

with scenarios

pub const west: AreaId = 1
pub const east: AreaId = 2

// Returns the coordinator, who has added West and then East.
pub fn add_west_and_east() -> TestClient {
  admin = signed_in("admin")
  for name in ["West", "East"] { admin.send(Server.areas.add(name)) }
  admin
}

fn names(reader: TestClient) -> List<Text> {
  reader.send(Server.areas.list()).map(area => Text(area.name))
}

test "a coordinator adds areas, which stay in that order, and renames one" with test_tabs {
  play(() => {
    tab = signed_in("admin").open_tab("/people")
    expect tab.is_visible("There are no areas yet.")
    for name in [" West ", "East", "west"] {
      tab.type("Area's name", name)
      tab.click("Add area")
    }

    expect tab.is_visible("There's already an area called West.")
    expect tab.texts(css(".area-name")) == ["West", "East"]

    tab.click("Rename East")
    tab.type("New name", "WEST")
    tab.click("Save name")
    expect tab.has_text(css(".areas li form"), "There's already an area called West.")
    tab.type("New name", " Creek Road")
    tab.click("Save name")
    expect tab.texts(css(".area-name")) == ["West", "Creek Road"]
  })
}

test "neither a liaison nor a resident can add or rename an area" {
  play(() => {
    (_, (lee, _)) = (add_west_and_east(), invited("lee", each(:liaison, :resident)))
    expect lee.send(Server.areas.add("North")) fails e and e.kind is :forbidden
    expect lee.send(Server.areas.rename(east, Edit.of("East", "North"))) fails e
      and e.kind is :forbidden
    expect names(lee) == ["West", "East"]
  })
}

test "a name that's blank, too long or reads as another area's is refused, new or changed" {
  play(() => {
    admin = add_west_and_east()
    name: Text = each(" east ", "Ea\u{ad}st", "\u{200b}", " ", "x".repeat(41))
    expect admin.post("/_calls/areas/add", json.fill(`{"name": ?}`, name)).status() == 400
    if AreaName.of(name) is some(sendable) {
      expect admin.send(Server.areas.rename(west, Edit.of("West", sendable))) fails e
        and e.kind is :invalid
    }

    expect names(admin) == ["West", "East"]
  })
}

test "an area can take another spelling of its own name, but not from a screen that's behind" {
  play(() => {
    admin = add_west_and_east()
    expect admin.send(Server.areas.rename(east, Edit.of("East", "EAST"))) == "EAST"
    expect admin.send(Server.areas.rename(east, Edit.of("East", "Creek Road"))) fails _
    expect admin.send(Server.areas.rename(3, Edit.of("East", "North"))) fails e
      and e.kind is :not_found
    expect names(admin) == ["West", "EAST"]
  })
}

test "an eleventh area is refused" {
  play(() => {
    admin = signed_in("admin")
    for i in 1..=10 { admin.send(Server.areas.add("Road {i}")) }
    expect admin.send(Server.areas.add("Road 11")) fails e
      and e.message == "There can't be more than 10 areas."
    expect names(admin) == List.filled_by(10, i => Text("Road {i + 1}"))
  })
}

test "of two coordinators who want the same name or the last place at once, one gets it" {
  play(() => {
    both = [signed_in("admin"), invited("cy", :coordinator).0]
    (taken, wanted) = each((0, ["East", "east"]), (9, ["East", "West"]))
    for i in 0..taken { both[0].send(Server.areas.add("Road {i}")) }
    statuses = simulate(only: [:slow], () => {
      tasks.map_index(2, i => both[i].post_call(Server.areas.add(wanted[i])).status())
    })

    expect statuses.sorted() == [200, 400]
    expect names(both[0]).size == taken + 1
  })
}
