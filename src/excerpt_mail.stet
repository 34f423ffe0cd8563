// The mail that tells a customer that an excerpt is waiting for them. It has none of their words,
// since mail isn't private and can't be taken back.
import error
import smtp
import server/jobs
import server/mail
import server/saved_state { Tx }
import ./mail_settings
import ./state { database, State }

// Each job holds a review's id.
data Requests {}

Requests is jobs.Queue { name = "approval-requests" }

// The job is saved with the excerpt, so a crash or a relay that's down only delays the mail. It
// replaces any job for an earlier cut.
pub fn ask_for_answer(edit tx: Tx, review_id: Str) {
  cancel(edit tx, review_id)
  Requests {}.add(edit tx, review_id, review_id)
}

pub fn cancel(edit tx: Tx, review_id: Str) { Requests {}.remove_for(edit tx, review_id) }

// For an author who has just been enabled, since nothing was mailed to them while they weren't.
pub fn ask_for_missed_answers(db: State, edit tx: Tx, author_id: Str) {
  for id in db.reviews.all_with_key(it => it.author, author_id).keys() {
    if db.reviews.find(it => it.to_ask, id) is not none { ask_for_answer(edit tx, id) }
  }
}

// Sends them until the server stops.
pub fn send_requests() {
  Requests {}.run_calls(database, :one_peer, job => send(job.value))
}

fn send(review_id: Str) {
  db = database.state()
  (_, stored) = db.reviews.find(it => it.to_ask, review_id) else return
  author = database.members().get(stored.owner) else return
  if author.disabled { return }

  address =
    smtp.Address.parse_international(author.name) else fail jobs.give_up(error.other("bad address"))
  mailer = mail_settings.mailer()
  link: Href = "{mail_settings.site_url()}/reviews/{review_id}"
  message = smtp.Mail {
    sender: smtp.Mailbox { name: "", address: mailer.sender },
    to: [smtp.Mailbox { name: "", address }],
    subject: "May we quote you?",
    text: "{db.firm.name} would like to quote your review.\n\n{link}\n\n{closing}",
  }

  // A relay can be slow, so this looks again just before the mail's last line.
  verdict = mail.try_send_smtp_if(mailer.relay, "", message, () => {
    database.state().reviews.find(it => it.to_ask, review_id) is not none
  })

  jobs.require_sent(verdict)
}

const closing =
  "Open that link to compare both versions.\nNothing is published unless you approve.\n"
