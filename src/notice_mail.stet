// Tells members that notice has been given, and coordinators that it has ended.
import json { Json }
import time
import server/backend { Tx }
import server/jobs
import ./member_mail { Message, Outcome, one_line }
import ./roles
import ./rows { Notice }
import ./state { database, State }

pub type News = given | ended

pub data Letter { news: News, reader_id: Text, guest_id: Text, notice_id: Text }

Letter is Json { is_saved = true }

data Letters {}

Letters is jobs.Queue {
  name = "notices"
  Value = Letter
}

// Counts every member as not yet mailed about a new notice, and adds their mail.
pub fn announce(edit db: State, edit tx: Tx, guest_id: Str, notice_id: Str) {
  members = db.member_ids()
  for reader_id in members { db.unmailed.put((guest_id, reader_id), notice_id) }
  add(edit tx, :given, members, guest_id, notice_id)
}

// Adds the coordinators' mail about a notice's end.
pub fn announce_end(db: State, edit tx: Tx, guest_id: Str, notice_id: Str) {
  coordinators = db.member_ids().filter(id => tx.members.get(id)?.role == roles.coordinator)
  add(edit tx, :ended, coordinators, guest_id, notice_id)
}

// The jobs are saved with the change that they tell of, so there's never one without the other.
fn add(edit tx: Tx, news: News, reader_ids: [Text], guest_id: Str, notice_id: Str) {
  for reader_id in reader_ids {
    Letters {}.add(edit tx, notice_id, Letter { news, reader_id, guest_id, notice_id })
  }
}

// Runs until the server stops.
pub fn send_all() {
  Letters {}.run(database, :one_peer, send, mark_sent, options: member_mail.queue_options)
}

fn send(job: jobs.Job<Letter>) -> Outcome {
  claim if succeeds and result is :taken { member_mail.send returned :taken }

  message = message_for(database.state(), job.value) else return :dropped
  member_mail.send(job, message, () => notice_for(database.state(), job.value) is not none)
}

// A letter that's dropped or given up leaves its reader as not yet mailed.
fn mark_sent(edit db: State, edit _tx: Tx, letter: Letter, outcome: Outcome) {
  claim every key: (Text, Text) {
    row = (old db).unmailed.row(key)
    is_this_one = key == (letter.guest_id, letter.reader_id) and row == letter.notice_id
    db.unmailed.row(key)
      == if is_this_one and outcome is :taken and letter.news is :given { none } else { row }
  }

  due = (letter.guest_id, letter.reader_id)
  if outcome is :taken and letter.news is :given and db.unmailed.get(due) == letter.notice_id {
    db.unmailed.remove(due)
  }
}

// The notice that a letter is about, or none if that's no longer to be sent. An admission doesn't
// stop it, so the notice may be in the record by now.
fn notice_for(db: State, letter: Letter) -> Notice? {
  claim if result is some(found) {
    db.standing(letter.reader_id) is :member
      and found.id == letter.notice_id
      and (db.notices.row(letter.guest_id) == found
        or db.admissions.row(letter.guest_id)?.notice == found)
  }

  if db.standing(letter.reader_id) is not :member { return none }
  notice = db.notices.get(letter.guest_id) else try db.admissions.get(letter.guest_id)?.notice
  if notice.id == letter.notice_id { notice } else { none }
}

// Returns none if the letter is no longer to be sent.
pub fn message_for(db: State, letter: Letter) -> Message? {
  claim (result is none) == (notice_for(db, letter) is none)
  claim if result is some(message) {
    message.reader_id == letter.reader_id and message.guest_id == letter.guest_id
  }

  notice = try notice_for(db, letter)
  Letter { news, reader_id, guest_id, .. } = letter
  (guest, end) = (one_line(db.name_of(guest_id)), in_utc(notice.ends_at))
  if news is :ended {
    text = "The notice about {guest} ended on {end}. See where things stand:"
    return Message { reader_id, guest_id, subject: "The notice about {guest} has ended", text }
  }

  vouches =
    notice.vouches.map(it => one_line("- {db.name_of(it.link.member_id)}, on {it.project_title}"))
  text = """
    {guest} has three separate vouches:

    {vouches.join("\n")}

    This notice ends on {end}. From then on, a coordinator can admit them to the collective.

    To read the vouches, or to raise a concern before then:
    """
  Message { reader_id, guest_id, subject: "Notice: {guest} may be admitted", text }
}

fn in_utc(at: Moment) -> Text {
  (date, clock) = (time.date(at), time.time_of_day(at))
  day = "{date.day} {time.month_names[date.month - 1]} {date.year}"
  "{day} at {clock.hour.zero_pad(2)}:{clock.minute.zero_pad(2)} UTC"
}
