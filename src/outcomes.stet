// Proofs of what comes of one call after another. Nothing calls these functions, but `stet prove`
// shows that each returns true, whatever it's given.
import calls { Seen }
import server/backend { Staff, Tx, User }
import ./account
import ./admissions { Pairing }
import ./concerns
import ./rows
import ./state { State }
import ./terms

// A coordinator who presses Admit on a fresh screen succeeds just if it said that the guest was
// ready, and that guest is then told that they're a member.
pub fn ready_guests_are_admitted(edit db: State, edit tx: Tx, staff: Staff, guest: User) -> Bool
    fails nothing {
  claim result

  coordinator = User.of_staff(staff)
  if db.standing(coordinator.id) is not :member or db.standing(guest.id) is not :guest {
    return true
  }

  // A screen isn't fresh between the end of a notice and the job that marks it.
  if db.notices.get(guest.id) is some(notice) and notice.has_ended != (notice.ends_at <= tx.now) {
    return true
  }

  shown = admissions.readiness(coordinator, db, guest.id) catch _ { return false }
  admissions.admit(staff, edit db, edit tx, guest.id, Seen.of(shown.counted)) catch _ {
    return shown.stage is not :ready
  }

  me = account.me(guest, db) catch _ { return false }
  shown.stage is :ready and me.is_member
}

// Any member can raise a concern about any guest, unless they already have five open. Either way,
// the admission that comes next is refused.
pub fn a_new_concern_stops_admission(
  edit db: State,
  edit raising: Tx,
  edit admitting: Tx,
  author: User,
  staff: Staff,
  guest_id: Text,
  text: rows.ConcernText,
  seen: Seen<List<Pairing>>,
) -> Bool fails nothing {
  claim result

  if db.standing(author.id) is not :member or db.standing(guest_id) is not :guest { return true }
  _ = concerns.raise(author, edit db, edit raising, guest_id, text) catch _ { "" }
  spec own = terms.concerns_by(db, author.id, guest_id)
  prove own.size > 0 and db.concerns.row(own[0]) is not none and own[0].0 == guest_id
  prove db.concerns.count_in(:under(guest_id)) > 0
  admissions.admit(staff, edit db, edit admitting, guest_id, seen) catch _ {
    return db.standing(guest_id) is :guest
  }

  false
}
