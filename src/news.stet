// The emails that tell someone that a job is waiting for them. Each is queued in the change that
// causes it, so a crash can't lose one. They have a link, and never a price or a message.
import error
import json { Json }
import smtp
import server/backend { Tx }
import server/jobs as queues  // In this app, a job is a repair.
import server/mail
import server/rate
import ./mail_settings { Mailer }
import ./state { database }

// A queued letter has its case's name, and so does its key, so these can't be renamed. Both
// `wording_restored` and `quote_revived` tell of a wording that's put back.
pub table News     | subject: Str {
  quote_complete   | "A quote is ready to accept"
  line_reopened    | "A line of your quote needs a fresh answer"
  job_shortened    | "Your quote is waiting for you to confirm a shorter job"
  wording_restored | "Your quote is waiting for you to confirm wording that was put back"
  quote_revived    | "Your quote can be accepted again"
  hired            | "Your quote was accepted"
  new_message      | "You have a new message"
  order_started    | "The homeowner has started a change order"
  order_unsigned   | "A change order that you signed has been edited"
  order_signed     | "A change order is waiting for your approval"
  order_approved   | "Your change order was approved"
  order_canceled   | "A change order was canceled"
}

pub News is Json

data Letter { news: News, job_id: Text, user_id: Text }

Letter is Json { is_saved = true }

// Letters with the same key would be the same email.
fn Letter.key(self) -> Text { "{@user_id} {@job_id} {@news.name}" }

// Anyone can join, and cause the same email again and again.
const repeats = rate.Rate { name: "repeated news", n: 1, per: 15m, burst: 3 }

data Letters {}

Letters is queues.Queue {
  name = "news"
  Value = Letter
}

pub fn tell(edit tx: Tx, user_id: Str, news: News, job_id: Str) {
  letter = Letter { news, job_id, user_id }
  is_waiting = Letters {}.count_for(tx, letter.key()) > 0
  if not is_waiting { Letters {}.add(edit tx, letter.key(), letter) }
}

// Sends what's queued until the server stops. account_mail.stet logs what's wrong with the
// settings.
pub fn send_queued() {
  (mailer, site_url) = (mail_settings.mailer(), mail_settings.site_url()) catch _ { return }
  Letters {}.run_calls(database, :one_peer, queued => send(mailer, site_url, queued.value))
}

// If this fails, it's called again later.
fn send(mailer: Mailer, site_url: Href, letter: Letter) {
  member = database.members().get(letter.user_id) else return
  if member.disabled { return }

  // Only one letter waits for each key, so nothing else can spend this before it's sent.
  allowance = rate.remaining(repeats, letter.key())
  if allowance.n == 0 { fail queues.again_in(Duration.from_ms(allowance.wait_ms)) }

  address = smtp.Address.parse_international(member.name)
    else fail queues.give_up(error.other("bad address"))
  job = database.state().jobs.get(letter.job_id) else return
  link: Href = if job.owner_id == letter.user_id {
    "{site_url}/jobs/{letter.job_id}"
  } else {
    "{site_url}/board/{letter.job_id}"
  }

  email = smtp.Mail {
    sender: smtp.Mailbox { name: "Quotes That Keep Up", address: mailer.sender },
    to: [smtp.Mailbox { name: "", address }],
    subject: letter.news.subject,
    text: "{letter.news.subject}: {job.heading.title}\n\n{link}\n",
  }

  with mail.Transport = mailer.relay { queues.require_sent(mail.try_send("", email)) }
  _ = rate.spend(repeats, letter.key(), 1)
}
