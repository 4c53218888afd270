// Tells a guest that they've been admitted, since they may not open the app for weeks.
import server/backend { Tx }
import server/jobs
import server/mail
import ./mail_settings
import ./member_mail { Message }
import ./state { database }

// Each job holds a new member's id.
data Welcomes {}

Welcomes is jobs.Queue { name = "welcomes" }

// The job is saved with the admission, so there's never one without the other.
pub fn add(edit tx: Tx, member_id: Str) { Welcomes {}.add(edit tx, member_id, member_id) }

// A welcome is given up at the relay's first refusal, or after three days of an outage. A notice or
// an ask outlasts both, so this doesn't use member_mail's `queue_options` or its `send`.
const queue_options = jobs.Options { give_up: :after(72h) }

// Runs until the server stops.
pub fn send_all() {
  Welcomes {}.run_calls(database, :one_peer, job => send(job.value), options: queue_options)
}

fn send(member_id: Str) {
  member = database.members().get(member_id) else return
  message = Message {
    reader_id: member_id,
    guest_id: member_id,
    subject: "Welcome to the collective",
    text: "You're now a member of the collective. See who vouched for you:",
  }

  mailer = mail_settings.mailer()
  email = message.as_email(mailer, member.name)
  with mail.Transport = mailer.relay { jobs.require_sent(mail.try_send("", email)) }
}
