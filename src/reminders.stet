// A morning email for households that ask for one. People remember to rate a bad night, and forget
// a good one, which would make the findings look worse than the nights were.
import error
import smtp
import time { Date }
import server/backend { Tx, User }
import server/jobs
import server/mail
import ../share/calendar
import ../share/dates
import ./access
import ./account_mail
import ./mail_settings { Mailer }
import ./state { database, Reminder, State }

export query is_on(user: User, db: State) -> Bool { db.reminders.has(user.id) }

export mutation set_on(edit db: State, edit tx: Tx, is_wanted: Bool) {
  if not is_wanted { return db.reminders.remove(tx.user_id) }
  access.check_rates(tx.role)
  db.reminders.put(tx.user_id, Reminder {})
}

// Each job is a household's id.
data Reminders {}

Reminders is jobs.Queue { name = "reminders" }

// A period of a day starts at midnight UTC, which is between 8 and 11 am in Australia.
pub fn queue_each_morning() {
  jobs.every(database, "morning reminders", 24h, (db, tx) => {
    for household in db.reminders.all().keys() { Reminders {}.add(edit tx, "everyone", household) }
  })
}

// The night that a job asks about. After an outage a job is queued late, but it's still for the
// midnight that was missed.
fn night_for(queued_at: Moment) -> Date { calendar.last_night(time.date(queued_at).start_of_day()) }

// `account_mail.send_links` logs what's wrong with the settings.
pub fn send_queued() {
  (mailer, site_url) = account_mail.read_settings() catch _ { return }
  options = jobs.Options { give_up: :after(6h) }
  Reminders {}.run_calls(
    database,
    :one_peer,
    job => remind(mailer, site_url, job.value, night_for(job.added_at)),
    options: options,
  )
}

// A job may have waited, so this decides from how things stand when it's sent.
fn remind(mailer: Mailer, site_url: Href, household: Str, night: Date) {
  member = database.members().get(household) else return
  if night != calendar.last_night(Clock.now())
      or member.disabled
      or not access.may(member.role, :rate)
      or not is_due(database.state(), household, night) {
    return
  }

  address =
    smtp.Address.parse_international(member.name) else fail jobs.give_up(error.other("bad address"))
  message = smtp.Mail {
    sender: smtp.Mailbox { name: "How Was Last Night", address: mailer.sender },
    to: [smtp.Mailbox { name: "", address }],
    subject: "How was {dates.weekday(night)} night?",
    text: reminder_text(site_url, night),
  }

  with mail.Transport = mailer.relay { jobs.require_sent(mail.try_send("", message)) }
}

fn is_due(db: State, household: Str, night: Date) -> Bool {
  db.reminders.has(household) and not db.entries.has((night, household))
}

fn reminder_text(site_url: Href, night: Date) -> Text {
  account_url: Href = "{site_url}/account"
  """
    You haven't rated {dates.night_name(night)}. A peaceful night counts as much as a bad one.

    {site_url}

    To stop these reminders, go to {account_url}

    """
}
