// Mails the notices that ./notices has queued. Each is written as it's sent, so one that was held
// up doesn't give a day, an end or a cutoff that has since changed.
import error
import smtp
import time { Date }
import zone
import server/jobs { Job, Queue }
import server/mail
import ./access
import ./mail_settings { Mailer }
import ./notices { Notice, Notices }
import ./state { State, Subscription, database }

// Runs until the server stops. A mail is tried for as long as one of its days is still ahead.
pub fn send_all() {
  (mailer, site_url) = mail_settings.load() catch _ { return }
  Notices {}.run_calls(
    database,
    :one_peer,
    job => send(mailer, site_url, job),
    options: jobs.Options { give_up: :not_ever },
  )
}

fn send(mailer: Mailer, site_url: Href, job: Job<Notice>) {
  letter = write(database.state(), Clock.now(), job) else return
  address = smtp.Address.parse_international(letter.to)
    else fail jobs.give_up(error.other("a customer's address can't be mailed"))
  message = smtp.Mail {
    sender: smtp.Mailbox { name: "", address: mailer.sender },
    to: [smtp.Mailbox { name: "", address }],
    subject: "A new date for your flowers",
    text: "{letter.text}\n\nAll your dates are at {site_url}\n",
  }

  with mail.Transport = mailer.relay { jobs.require_sent(mail.try_send("", message)) }
}

data Letter { to: Text, text: Text }

// Returns none if there's nothing left to tell.
fn write(db: State, now: Moment, job: Job<Notice>) -> Letter? {
  var to: Text? = none, text: Text = "{db.settings().name} has changed its deliveries."
  for news in job.value.news {
    subscription = access.for_notice(db, job, news.id) else continue
    email = subscription.customer.email else continue
    paragraph = describe(db, now, subscription, Set.of(news.days)) else continue
    to = "{email}"
    text.add("\n\n{paragraph}")
  }

  Letter { to: try to, text }
}

// Returns none if no bouquet is still to come on one of those days.
fn describe(db: State, now: Moment, subscription: Subscription, days: Set<Date>) -> Text? {
  run = subscription.run
  calendar = db.calendar(now, run.rota)
  ahead = run.schedule(db.closed_weeks(run.rota)).filter(week => week >= calendar.upcoming_week())
  first = try ahead.first_where(week => days.has(calendar.delivery_date(week)))
  (day, ends) = (calendar.delivery_date(first), calendar.delivery_date(try ahead.last()))
  advice: Text = match calendar.coming_cutoff(first) {
    some(cutoff) => {
      hour = zone.format("%-I %p", cutoff.date.at(cutoff.time))
      "You can pause it until {long_day(cutoff.date)} at {hour}, shop time."
    }
    none => "Its cutoff has passed, so contact the shop if you can't take it."
  }

  place = subscription.delivery.address
  "A bouquet now comes to {place} on {long_day(day)}, and your run ends on {long_day(ends)}. {advice}"
}

fn long_day(date: Date) -> Text { zone.format("%A, %B %-d, %Y", date.start_of_day()) }
