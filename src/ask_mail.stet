// Tells members that a guest has asked them for a vouch. The guest can't see who gets this mail, so
// it's here that a member who has already cited the project is spared.
import json { Json }
import server/backend { Tx }
import server/jobs
import ./member_mail { Message, one_line }
import ./rows { AskedMember }
import ./state { database, State }

pub data Letter { reader_id: Text, guest_id: Text, project_id: Text }

Letter is Json { is_saved = true }

data Letters {}

Letters is jobs.Queue {
  name = "asks"
  Value = Letter
}

// The jobs are saved with the ask, so there's never one without the other.
pub fn add(db: State, edit tx: Tx, guest_id: Str, project_id: Str, members: [AskedMember]) {
  for member in members {
    letter = Letter { reader_id: member.id, guest_id, project_id }
    if not has_cited(db, letter) { Letters {}.add(edit tx, guest_id, letter) }
  }
}

// Runs until the server stops.
pub fn send_all() {
  Letters {}.run_calls(database, :one_peer, send, options: member_mail.queue_options)
}

fn send(job: jobs.Job<Letter>) {
  message = message_for(database.state(), job.value) else return
  _ = member_mail.send(job, message, () => is_wanted(database.state(), job.value))
}

// Returns none if the letter is no longer to be sent.
pub fn message_for(db: State, letter: Letter) -> Message? {
  claim (result is not none)
    == (db.standing(letter.reader_id) is :member
      and db.is_on_team(letter.reader_id, letter.project_id)
      and db.standing(letter.guest_id) is :guest
      and db.vouches.row((letter.guest_id, letter.reader_id))?.project_ids.has(letter.project_id)
        != true)
  claim if result is some(message) {
    message.reader_id == letter.reader_id and message.guest_id == letter.guest_id
  }

  if not is_wanted(db, letter) { return none }
  Letter { reader_id, guest_id, project_id } = letter
  (guest, title) = (one_line(db.name_of(guest_id)), one_line(db.title_of(project_id)))
  text = """
    {guest} is asking the members who worked on {title} for a vouch.

    If you can speak to their work on it, you can vouch for them here:
    """
  Message { reader_id, guest_id, subject: "{guest} asks for a vouch on {title}", text }
}

fn is_wanted(db: State, letter: Letter) -> Bool {
  project = db.projects.get(letter.project_id) else return false
  db.standing(letter.reader_id) is :member
    and db.standing(letter.guest_id) is :guest
    and project.team.has(letter.reader_id)
    and not has_cited(db, letter)
}

fn has_cited(db: State, letter: Letter) -> Bool {
  vouch = db.vouches.get((letter.guest_id, letter.reader_id)) else return false
  vouch.project_ids.has(letter.project_id)
}
