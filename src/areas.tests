import json
import tasks
import test_tabs { css }
import server/scenarios { TestClient, anonymous, checkpoint }
import ./account
import ./main { play }
import ./people
import ./reset
import ./helpers/accounts {
  add_west_and_east, east, households_in, id_of, invited, mailed_code, signed_in, west,
}

with scenarios

fn names(reader: TestClient) -> List<Text> {
  reader.send(Server.areas.list()).map(area => Text(area.name))
}

test "a coordinator adds areas, which stay in that order, and renames one" with test_tabs {
  play(() => {
    tab = signed_in("admin").open_tab("/people")
    expect tab.is_visible("There are no areas yet.") and not tab.has_text(css("thead"), "Area")
    for name in [" West ", "East", "west"] {
      tab.type("Area's name", name)
      tab.click("Add area")
    }

    expect tab.is_visible("There's already an area called West.")
    expect tab.texts(css(".area-name")) == ["West", "East"]
    expect tab.has_text(css("thead"), "Area")

    tab.click("Rename East")
    tab.type("New name", "WEST")
    tab.click("Save name")
    expect tab.has_text(css(".areas li form"), "There's already an area called West.")
    tab.type("New name", " Creek Road")
    tab.click("Save name")
    expect tab.texts(css(".area-name")) == ["West", "Creek Road"]
  })
}

test "neither a liaison nor a resident can add or rename an area" {
  play(() => {
    (_, (lee, _)) = (add_west_and_east(), invited("lee", each(:liaison, :resident)))
    expect lee.send(Server.areas.add("North")) fails e and e.kind is :forbidden
    expect lee.send(Server.areas.rename(east, Edit.of("East", "North"))) fails e
      and e.kind is :forbidden
    expect names(lee) == ["West", "East"]
  })
}

test "a name that's blank, too long or reads as another area's is refused, new or changed" {
  play(() => {
    admin = add_west_and_east()
    name: Text = each(" east ", "Ea\u{ad}st", "\u{200b}", " ", "x".repeat(41))
    expect admin.post("/_calls/areas/add", json.fill(`{"name": ?}`, name)).status() == 400
    if AreaName.of(name) is some(sendable) {
      expect admin.send(Server.areas.rename(west, Edit.of("West", sendable))) fails e
        and e.kind is :invalid
    }

    expect names(admin) == ["West", "East"]
  })
}

test "an area can take another spelling of its own name, but not from a screen that's behind" {
  play(() => {
    admin = add_west_and_east()
    expect admin.send(Server.areas.rename(east, Edit.of("East", "EAST"))) == "EAST"
    expect admin.send(Server.areas.rename(east, Edit.of("East", "Creek Road"))) fails _
    expect admin.send(Server.areas.rename(3, Edit.of("East", "North"))) fails e
      and e.kind is :not_found
    expect names(admin) == ["West", "EAST"]
  })
}

test "an eleventh area is refused" {
  play(() => {
    admin = signed_in("admin")
    for i in 1..=10 { admin.send(Server.areas.add("Road {i}")) }
    expect admin.send(Server.areas.add("Road 11")) fails e
      and e.message == "There can't be more than 10 areas."
    expect names(admin) == List.filled_by(10, i => Text("Road {i + 1}"))
  })
}

test "of two coordinators who want the same name or the last place at once, one gets it" {
  play(() => {
    both = [signed_in("admin"), invited("cy", :coordinator).0]
    (taken, wanted) = each((0, ["East", "east"]), (9, ["East", "West"]))
    for i in 0..taken { both[0].send(Server.areas.add("Road {i}")) }
    statuses = simulate(only: [:slow], () => {
      tasks.map_index(2, i => both[i].post_call(Server.areas.add(wanted[i])).status())
    })

    expect statuses.sorted() == [200, 400]
    expect names(both[0]).size == taken + 1
  })
}

// ## Placing households

test "a household that's invited into an area is told so when it signs in" with test_tabs {
  play(() => {
    (office, since) = (add_west_and_east().open_tab("/people"), checkpoint())
    area = each("East", "None")
    office.type("Name or household", "ann")
    office.type("Their email", "ann@example.com")
    office.type("Their area", area)
    office.click("Invite")
    anonymous().send(Server.reset.set_password(mailed_code("ann", since), "a-password"))

    told = signed_in("ann").open_tab(each("/", "/account")).texts(css(".own-area"))
    expect told == if area == "East" { ["Your household is in East."] } else { [] }
  })
}

test "a coordinator puts a household in an area, moves it and takes it out" with test_tabs {
  play(() => {
    (admin, (ann, _)) = (add_west_and_east(), invited("ann", :resident))
    tab = admin.open_tab("/people")
    expect tab.has_text(css(".areas"), "nights from before there were areas have no area averages")
    for (item, area) in [
      ("Put in East", "East"), ("Put in West", "West"), ("Take out of West", ""),
    ] {
      tab.click("Change ann@example.com")
      tab.click(item)
      expect tab.texts(css("td:nth-child(4)")) == [area, ""]
      expect (ann.send(Server.account.me()).area else "") == area
    }
  })
}

test "People counts each area's active households, and warns of fewer than three" with test_tabs {
  play(() => {
    admin = add_west_and_east()
    for name in ["ann", "bo", "cy"] { _ = invited(name, :resident, area: west) }
    for name in ["di", "ed", "flo", "gus"] { _ = invited(name, :resident, area: east) }
    admin.send(Server.people.invite("hal", "hal@example.com", :resident, east))
    admin.send(Server.people.set_disabled(id_of(admin, "di"), true))
    admin.send(Server.people.set_role(id_of(admin, "ed"), :liaison))

    tab = admin.open_tab("/people")
    expect tab.texts(css(".households")) == ["3 active households", "2 active households"]
    expect tab.count(css(".areas li:first-child .warning")) == 0
    expect tab.texts(css(".areas li:last-child .warning"))
      == ["Too few for an average, which takes 3."]

    admin.send(Server.people.set_role(id_of(admin, "ed"), :resident))
    tab.reload()
    expect tab.count(css(".areas .warning")) == 0
  })
}

test "People counts the active households with no area, and warns of one or two" with test_tabs {
  play(() => {
    (admin, _) = (signed_in("admin"), households_in(none, 2))
    tab = admin.open_tab("/people")
    expect tab.count(css(".unplaced")) == 0

    _ = (add_west_and_east(), households_in(east, 4), invited("lee", :liaison))
    admin.send(Server.people.set_disabled(invited("di", :resident).1, true))
    since = checkpoint()
    admin.send(Server.people.invite("hal", "hal@example.com", :resident))
    tab.reload()
    expect tab.texts(css(".unplaced p:first-child")) == ["2 active households have no area."]
    expect tab.has_text(css(".unplaced .warning"), "cost the largest area nearly all its averages")

    anonymous().send(Server.reset.set_password(mailed_code("hal", since), "a-password"))
    tab.reload()
    expect tab.texts(css(".unplaced p")) == ["3 active households have no area."]

    for name in ["other1", "other2"] {
      admin.send(Server.people.set_area(id_of(admin, name), west))
    }

    tab.reload()
    expect tab.texts(css(".unplaced p:first-child")) == ["1 active household has no area."]
    expect tab.count(css(".unplaced .warning")) == 1

    tab.click("Change hal@example.com")
    tab.click("Put in West")
    expect tab.texts(css(".unplaced p")) == ["0 active households have no area."]
  })
}

test "neither a liaison nor a resident can place a household, even their own" {
  play(() => {
    (admin, (_, ann_id)) = (add_west_and_east(), invited("ann", :resident, area: west))
    (lee, lee_id) = invited("lee", each(:liaison, :resident))
    expect lee.send(Server.people.set_area(each(ann_id, lee_id), each(some(east), none))) fails e
      and e.kind is :forbidden
    expect admin.send(Server.people.list()).filter_map(it => it.area) == ["West"]
  })
}

test "only a household is placed, and only in an area that exists" {
  play(() => {
    admin = add_west_and_east()
    ((_, ann_id), (_, lee_id)) = (invited("ann", :resident), invited("lee", :liaison))
    expect admin.send(Server.people.set_area(lee_id, east)) fails e and e.kind is :invalid
    expect admin.send(Server.people.set_area("nobody", east)) fails e and e.kind is :not_found
    expect admin.send(Server.people.set_area(ann_id, 3)) fails e and e.kind is :not_found
    expect admin.send(Server.people.invite("cy", "cy@example.com", :liaison, east)) fails e
      and e.message == "Only a household can be in an area."
    expect admin.send(Server.people.invite("cy", "cy@example.com", :resident, 3)) fails e
      and e.kind is :not_found
    expect admin.send(Server.people.list()).map(it => it.area) == [none, none, none]
  })
}

test "inviting someone again sets the area that's given, or none" {
  play(() => {
    admin = add_west_and_east()
    for (area, name) in [(some(east), some("East")), (some(west), some("West")), (none, none)] {
      admin.send(Server.people.invite("cy", "cy@example.com", :resident, area))
      expect admin.send(Server.people.list()).first_where(it => it.name == "cy")?.area == name
    }
  })
}

test "ten areas with the longest names fit on a phone" with test_tabs {
  play(() => {
    admin = signed_in("admin")
    for i in 0..10 { admin.send(Server.areas.add("{i}{"W".repeat(39)}")) }
    (ann, _) = invited("ann", :resident, area: 1)
    (tab, office) = (ann.open_tab("/"), admin.open_tab("/people"))
    tab.resize(360, 740)
    for address in ["/", "/account", "/findings", "/findings?area=1", "/nights/2027-02-25"] {
      tab.visit(address)
      expect tab.screen().contains("0WWW") and not tab.overflows_horizontally(css("html"))
    }

    office.resize(360, 740)
    office.click("Change ann@example.com")
    expect not office.overflows_horizontally(css("html"))
    expect not office.overflows_horizontally(css("[role=menu]"))
  })
}
