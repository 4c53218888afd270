// How mail to a member about a guest is sent, and for how long it's tried.
import error
import server/jobs
import server/mail
import ./mail_settings
import ./state { database }

const patience = 24h * 30

// `send` decides when to give up. With `:after`, the queue would stop at the relay's first refusal,
// which may only mean that a mailbox is full.
pub const queue_options = jobs.Options { give_up: :not_ever }

// A link to the guest's screen follows `text`.
pub data Message { reader_id: Text, guest_id: Text, subject: Text, text: Text }

// Makes one try, and returns true if the relay took the mail, or false if its reader has no
// account. A relay can be slow, so this calls `is_wanted` just before the mail's last line.
pub fn send<J>(job: jobs.Job<J>, message: Message, is_wanted: fn() -> Bool) -> Bool {
  claim if succeeds and result { mail.try_send_smtp_if returned :done(_) }

  if Clock.now() - job.added_at > patience {
    fail jobs.give_up(error.other("this mail has been tried for 30 days"))
  }

  reader = database.members().get(message.reader_id) else return false
  mailer = mail_settings.mailer()
  link: Href = "{mail_settings.site_url()}/people/{message.guest_id}"
  email = mailer.message(reader.name, message.subject, "{message.text}\n\n{link}\n")
  verdict =
    mail.try_send_smtp_if(mailer.relay, job.idempotency_key, email, confirm: () => is_wanted())
  jobs.require_sent(verdict)
  true
}

// Guests choose their own names, and a line break in a subject would stop the mail from being sent.
pub fn one_line(text: Str) -> Text {
  var line = ""
  for char in text.chars {
    line.push_char(if char.is_unsafe_to_print() { ' ' } else { char })
  }

  line
}
