import test_tabs { css }
import server/scenarios { anonymous, checkpoint }
import ./main { play }
import ./people
import ./reset
import ./helpers/accounts { id_of, invited, liaison, mailed_code, signed_in }

test "a coordinator invites someone, changes their role, and disables them"
    with scenarios, test_tabs {
  play(() => {
    (office, since) = (signed_in("admin").open_tab("/people"), checkpoint())
    office.type("Name or household", "ann")
    office.type("Their email", "ann@example.com")
    office.type("Their role", "Liaison")
    office.click("Invite")
    anonymous().send(Server.reset.set_password(mailed_code("ann", since), "a-password"))

    ann = signed_in("ann")
    expect ann.send(Server.account.me()).duties == [:keep_log]
    office.click("Change ann@example.com")
    office.click("Make resident")
    expect ann.send(Server.account.me()).duties == [:rate]
    office.click("Change ann@example.com")
    office.click("Disable")
    expect ann.send(Server.account.me()) fails e and e.kind is :signed_out
  })
}

test "neither a liaison nor a resident can list, invite, promote or shut out anyone"
    with scenarios {
  play(() => {
    ((lee, lee_id), (_, ann_id)) =
      (invited("lee", each(:liaison, :resident)), invited("ann", :resident))
    expect lee.send(Server.people.list()) fails e and e.kind is :forbidden
    expect lee.send(Server.people.invite("cy", "cy@example.com", :resident)) fails e
      and e.kind is :forbidden
    expect lee.send(Server.people.set_role(lee_id, :coordinator)) fails e and e.kind is :forbidden
    expect lee.send(Server.people.set_disabled(ann_id, true)) fails e and e.kind is :forbidden
  })
}

test "the coordinator's table has each person's role and status" with scenarios, test_tabs {
  play(() => {
    (admin, _, (_, bo_id)) = (signed_in("admin"), liaison(), invited("bo", :resident))
    admin.send(Server.people.set_disabled(bo_id, true))
    admin.send(Server.people.invite("di", "di@example.com", :resident))
    tab = admin.open_tab("/people")
    expect tab.texts(css("td:nth-child(1)")) == ["bo", "Coordinator", "di", "lee"]
    expect tab.texts(css("td:nth-child(3)")) == ["Resident", "Coordinator", "Resident", "Liaison"]
    expect tab.texts(css("td .status")) == ["Disabled", "Active", "Invited", "Active"]
    tab.click("Change di@example.com")
    tab.click("Withdraw the invitation")
    expect tab.texts(css("td:nth-child(1)")) == ["bo", "Coordinator", "lee"]
  })
}

test "a coordinator can disable another, even the first, but not themselves" with scenarios {
  play(() => {
    ((ann, ann_id), first) = (invited("ann", :coordinator), signed_in("admin"))
    ann.send(Server.people.set_disabled(id_of(ann, "admin"), true))
    expect first.send(Server.people.list()) fails e and e.kind is :signed_out
    expect ann.send(Server.people.set_disabled(ann_id, true)) fails e and e.kind is :forbidden
  })
}

const warning = "could work out a household's ratings, so this role mustn't go to the liaison or anyone from the mine"

test "the invitation form warns who mustn't be a coordinator" with scenarios, test_tabs {
  play(() => {
    tab = signed_in("admin").open_tab("/people")
    tab.type("Their role", "Coordinator")
    expect tab.has_text(css("main form"), warning)
  })
}

test "nobody is made a coordinator from the list until that warning is accepted"
    with scenarios, test_tabs {
  play(() => {
    (ann, _) = invited("ann", each(:resident, :liaison))
    tab = signed_in("admin").open_tab("/people")
    is_accepted = each(true, false)
    tab.click("Change ann@example.com")
    tab.click("Make coordinator")
    expect ann.send(Server.account.me()).role != :coordinator
    expect tab.has_text(css("dialog"), warning)
    tab.click(if is_accepted { "Give the role" } else { "Cancel" })
    expect (ann.send(Server.account.me()).role == :coordinator) == is_accepted
  })
}
