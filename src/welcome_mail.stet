// Tells a guest that they've been admitted, since they may not open the app for weeks.
import server/backend { Tx }
import server/jobs
import server/mail
import ./mail_settings
import ./state { database }

// Each job holds a new member's id.
data Welcomes {}

Welcomes is jobs.Queue { name = "welcomes" }

// The job is saved with the admission, so there's never one without the other.
pub fn add(edit tx: Tx, member_id: Str) { Welcomes {}.add(edit tx, member_id, member_id) }

// Runs until the server stops. A mail that can't be sent is tried again later.
pub fn send_all() {
  Welcomes {}.run_calls(database, :one_peer, job => send(job.value))
}

fn send(member_id: Str) {
  member = database.members().get(member_id) else return
  mailer = mail_settings.mailer()
  link: Href = "{mail_settings.site_url()}/people/{member_id}"
  text = "You're now a member of the collective. See who vouched for you:\n\n{link}\n"
  message = mailer.message(member.name, "Welcome to the collective", text)
  with mail.Transport = mailer.relay { jobs.require_sent(mail.try_send("", message)) }
}
