import test_tabs { open_tab }
import server/scenarios { move_clock }
import ./main { play }
import ./helpers/accounts { resident, sign_in_by_form }

test "signing in takes the right password, which its owner can change" with scenarios, test_tabs {
  play(() => {
    (_, tab) = (resident("ann"), open_tab("/"))
    sign_in_by_form(tab, "ann", "a-wrong-one")
    expect tab.is_visible("Those details don't match an account.")
    sign_in_by_form(tab, "ann", "a-password")
    tab.visit("/account")
    tab.type("Current password", "a-password")
    tab.type("New password", "another-password")
    tab.click("Change password")
    expect tab.is_visible("Your password has been changed.")
  })
}

test "a sign-in ends when it has gone unused for 30 days" with scenarios {
  play(() => {
    (ann, bo) = (resident("ann"), resident("bo"))
    move_clock(24h * 29)
    expect ann.send(Server.account.me()).name == "ann"
    move_clock(24h * 2)
    expect ann.send(Server.account.me()).name == "ann"
    expect bo.send(Server.account.me()) fails e and e.kind is :signed_out
  })
}

test "a sign-in that's in use lasts for a year" with scenarios {
  play(() => {
    ann = resident("ann")
    for _ in 0..13 {
      move_clock(24h * 28)
      expect ann.send(Server.account.me()).name == "ann"
    }

    move_clock(24h * 2)
    expect ann.send(Server.account.me()) fails e and e.kind is :signed_out
  })
}
