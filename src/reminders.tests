import test_tabs
import server/scenarios { Checkpoint, checkpoint, kill, last_as_reply, set_peer, start, wait }
import ../share/helpers { date }
import ./main { play }
import ./people
import ./ratings
import ./helpers/accounts { households, invited, liaison, resident, signed_in }

with scenarios

fn mails_to(name: Str, since: Checkpoint) -> Int {
  since.outgoing_calls("MAIL {name}@example.com").size
}

test "only a household that asked, and hasn't rated last night, is reminded" {
  play(() => {
    homes = households(["ann", "bo", "cy", "di"])
    (ed, ed_id) = invited("ed", :resident)
    for household in homes[..3] + [ed] { household.send(Server.reminders.set_on(true)) }
    homes[2].send(Server.reminders.set_on(false))
    signed_in("admin").send(Server.people.set_disabled(ed_id, true))

    // It's now 9 am on Tuesday in Brisbane.
    wait(14h)
    homes[1].send(Server.ratings.rate(date("2027-03-01"), :peaceful))
    since = checkpoint()
    wait(2h)
    expect ["ann", "bo", "cy", "di", "ed"].map(name => mails_to(name, since)) == [1, 0, 0, 0, 0]
    sent = last_as_reply(since.outgoing_calls("MAIL ann@example.com")).body
    expect sent.contains("Monday night, 1 March") and sent.contains("https://app.example/account")

    kill()
    start([])
    wait(1h)
    expect mails_to("ann", since) == 1
  })
}

test "a reminder comes at 10 am in Brisbane, and not to someone who has become the liaison" {
  play(() => {
    (ann, (bo, bo_id)) = (resident("ann"), invited("bo", :resident))
    for household in [ann, bo] { household.send(Server.reminders.set_on(true)) }
    signed_in("admin").send(Server.people.set_role(bo_id, :liaison))
    since = checkpoint()
    wait(14h + 58m)
    expect mails_to("ann", since) == 0
    wait(4m)
    expect (mails_to("ann", since), mails_to("bo", since)) == (1, 0)
  })
}

test "a resident switches reminders on, and the liaison can't" with test_tabs {
  play(() => {
    (ann, lee) = (resident("ann"), liaison())
    ann.open_tab("/account").click("Remind us each morning")
    expect ann.send(Server.reminders.is_on())
    expect not lee.open_tab("/account").is_visible("Remind us each morning")
    expect lee.send(Server.reminders.set_on(true)) fails e and e.kind is :forbidden
  })
}

test "a server that comes back at 4 am sends one reminder that day, and waits until 10" {
  play(() => {
    resident("ann").send(Server.reminders.set_on(true))
    set_peer("smtp", :down)
    wait(15h + 5m)
    kill()
    set_peer("smtp", :ok)

    // Tuesday's reminder is still waiting at 4:10 am on Thursday in Brisbane.
    wait(42h + 5m)
    since = checkpoint()
    start([])
    wait(5h)
    expect mails_to("ann", since) == 0
    wait(1h)
    expect mails_to("ann", since) == 1
  })
}

type Trouble = no_trouble | relay_down | server_down
type Hours = Int where 1 <= it <= 36
data Spell { trouble: Trouble, hours: Hours }

fn live_through(spell: Spell) {
  if spell.trouble == :relay_down { set_peer("smtp", :down, optional: true) }
  if spell.trouble == :server_down { kill() }
  wait(1h * spell.hours, jumps: spell.hours)
  if spell.trouble == :relay_down { set_peer("smtp", :ok) }
  if spell.trouble == :server_down { start([]) }
}

test "whatever goes down, a night gets at most one reminder, and none before 10 am" (
  spells: [Spell; 3],
) {
  play(() => {
    resident("ann").send(Server.reminders.set_on(true))
    since = checkpoint()
    wait(30m)
    for spell in spells { live_through(spell) }

    // With everything working again, the next morning's reminder has to come.
    tonight = time.date(Clock.now())
    wait(tonight.start_of_day() + 24h + 30m - Clock.now())
    mails = since.outgoing_calls("MAIL ann@example.com")
    sent_at = mails.map(mail => Moment.from_ms(since.at + mail.at - since.since))
    nights = sent_at.map(moment => calendar.last_night(moment))
    expect Set.of(nights).size == nights.size and nights.last() == tonight
    for i, mail in mails {
      expect sent_at[i] >= calendar.opens_at(nights[i]) + 6h
      expect mail.contains(dates.night_name(nights[i]))
    }
  })
}
