// The notice that members get before a guest is admitted, so that they have time to speak up.
import calls
import server/backend { Staff, Tx, User }
import server/jobs
import ./access
import ./matching { needed }
import ./notice_mail
import ./rows { Notice }
import ./state { database, State }
import ./tally
import ./terms

pub type Days = Int where 3 <= it <= 30, "Choose from 3 to 30 days."

// A notice as members see it. `given_by` is a name.
pub data Shown { id: Text, given_by: Text, given_at: Moment, ends_at: Moment, has_ended: Bool }

pub fn Shown.new(db: State, notice: Notice) -> Shown {
  given_by = db.name_of(notice.given_by)
  Notice { id, given_at, ends_at, has_ended, .. } = notice
  Shown { id, given_by, given_at, ends_at, has_ended }
}

export mutation give(staff: Staff, edit db: State, edit tx: Tx, guest_id: Text, days: Days) {
  claim succeeds
    == (old db.standing(User.of_staff(staff).id) is :member
      and terms.deserves_notice(old db, guest_id)
      and old db.concerns.count_under(guest_id) == 0
      and not old db.notices.has(guest_id))
  claim if succeeds {
    db.notices.row(guest_id) is some(given) and given.ends_at - given.given_at == 24h * days
  }

  _ = access.candidacy(db, User.of_staff(staff), guest_id)
  name = db.name_of(guest_id)
  if db.notices.has(guest_id) {
    fail calls.invalid("Members have already been given notice about {name}.")
  }

  if db.concerns.count_under(guest_id) > 0 {
    fail calls.invalid("Notice wasn't given, because a member has an open concern about {name}.")
  }

  links = tally.counted(db, guest_id)
  if links.size < needed {
    fail calls.invalid(
      "Notice wasn't given, because {name} has {links.size} of the 3 separate vouches."
    )
  }

  notice = Notice {
    id: tx.new_id(),
    vouches: tally.with_titles(db, links),
    given_by: tx.user_id,
    given_at: tx.now,
    ends_at: tx.now + 24h * days,
  }

  db.notices.insert(guest_id, notice)
  notice_mail.announce(edit db, edit tx, guest_id, notice.id)
}

// No two notices have one id, and no end ever moves, so its id says what the coordinator saw.
export mutation cancel(staff: Staff, edit db: State, guest_id: Text, id: Text) {
  claim succeeds
    == (old db.standing(User.of_staff(staff).id) is :member
      and old db.standing(guest_id) is :guest
      and (old db).notices.row(guest_id)?.id == id)
  claim if succeeds {
    db.notices.row(guest_id) is none and db.notices.differs_only_at(old db.notices, guest_id)
  }

  _ = access.candidacy(db, User.of_staff(staff), guest_id)
  notice = db.notices.get(guest_id)
    else fail calls.invalid("That notice has already been cancelled, or has lapsed.")
  if notice.id != id {
    fail calls.invalid("Nothing was cancelled, because a later notice has taken that one's place.")
  }

  remove(edit db, guest_id)
}

pub fn remove(edit db: State, guest_id: Str) {
  db.notices.remove(guest_id)
  _ = db.unmailed.remove_range(:under(guest_id))
}

// Runs until the server stops. Saving each end is what moves open screens on. A query that took the
// time instead would be run again every two seconds for each of them.
pub fn mark_ends() {
  jobs.when_due(database, db => db.notices.times(it => it.ends), mark_end)
}

pub fn mark_end(edit db: State, edit tx: Tx, guest_id: Str) {
  notice = db.notices.get(guest_id) else panic("a row that's due is there")
  if notice.has_ended or tx.now < notice.ends_at { return }
  db.notices.put(guest_id, Notice { ..notice, has_ended: true })
  notice_mail.announce_end(db, edit tx, guest_id, notice.id)
}

// Removes each notice whose guest has left, or no longer has three. Call this in any change that
// could lower a count. `State.rules` proves that none is missed.
pub fn remove_lapsed(edit db: State) {
  claim identical(db, State { ..old db, notices: db.notices, unmailed: db.unmailed })
  claim every id: Text {
    db.notices.row(id)
      == if terms.deserves_notice(old db, id) { (old db).notices.row(id) } else { none }
  }

  claim every id: Text { db.notices.row(id) is none or terms.deserves_notice(db, id) }

  lapsed = db.notices.all().keys().filter(id => has_lapsed(db, id))
  for done, guest_id in lapsed {
    invariant every id: Text {
      db.notices.row(id) == if lapsed[..done].has(id) { none } else { (old db).notices.row(id) }
    }

    remove(edit db, guest_id)
  }
}

fn has_lapsed(db: State, guest_id: Str) -> Bool {
  claim result != terms.deserves_notice(db, guest_id)

  db.standing(guest_id) is not :guest or tally.counted(db, guest_id).size < needed
}
