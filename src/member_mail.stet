// Mail to a member that links to a guest's screen. A notice or an ask goes by `send`, which tries
// for 30 days. A welcome only uses `Message`, and welcome_mail.stet gives up on it much sooner.
import error
import smtp
import server/jobs
import server/mail
import ./mail_settings { Mailer }
import ./state { database }

const patience = 24h * 30

// `send` decides when to give up. With `:after`, the queue would stop at the relay's first refusal,
// which may only mean that a mailbox is full.
pub const queue_options = jobs.Options { give_up: :not_ever }

// A link to the guest's screen follows `text`.
pub data Message { reader_id: Text, guest_id: Text, subject: Text, text: Text }

pub fn Message.as_email(self, mailer: Mailer, address: Str) -> smtp.Mail {
  link: Href = "{mail_settings.site_url()}/people/{@guest_id}"
  mailer.message(address, @subject, "{@text}\n\n{link}\n")
}

// How a job ends, if it doesn't fail. Either the relay has taken its mail, or that will never be
// sent, since it's no longer wanted or its reader has no account.
pub type Outcome = taken | dropped

// Makes one try. A relay can be slow, so this calls `is_wanted` just before the mail's last line.
pub fn send<J>(job: jobs.Job<J>, message: Message, is_wanted: fn() -> Bool) -> Outcome {
  claim if succeeds and result is :taken { mail.try_send_smtp_if returned :done(_) }

  if Clock.now() - job.added_at > patience {
    fail jobs.give_up(error.other("this mail has been tried for 30 days"))
  }

  reader = database.members().get(message.reader_id) else return :dropped
  mailer = mail_settings.mailer()
  email = message.as_email(mailer, reader.name)
  verdict =
    mail.try_send_smtp_if(mailer.relay, job.idempotency_key, email, confirm: () => is_wanted())
  jobs.require_sent(verdict)
  :taken
}

// Guests choose their own names, and a line break in a subject would stop the mail from being sent.
pub fn one_line(text: Str) -> Text {
  var line = ""
  for char in text.chars {
    line.push_char(if char.is_unsafe_to_print() { ' ' } else { char })
  }

  line
}
