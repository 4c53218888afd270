// Proofs that a guest learns nothing about concerns, notices or their mail, or about who vouched.
// Nothing calls these functions, but `stet prove` shows that each returns true, whatever it's
// given.
import calls { CallError }
import error
import server/backend { Tx, User }
import ./account
import ./admissions
import ./asks
import ./board
import ./concerns
import ./guests
import ./history
import ./notice_mail { Letter }
import ./progress
import ./rules
import ./state { State }
import ./rows
import ./tally
import ./vouches

// The exports that show vouches or notices, or show or change concerns, give a guest the same
// answer, whatever is saved.
pub fn guests_are_turned_away(
  edit db: State,
  edit tx: Tx,
  user: User,
  guest_id: Text,
  concern_id: Text,
  text: rows.ConcernText,
) -> Bool fails nothing {
  claim result

  if db.standing(user.id) is :member { return true }
  (board.cards(user, db) catch _ { return false }) is none
    and is_refused(() => { _ = concerns.about(user, db, guest_id) })
    and is_refused(() => { _ = guests.case_for(user, db, guest_id) })
    and is_refused(() => { _ = admissions.readiness(user, db, guest_id) })
    and is_refused(() => { _ = history.of(user, db, guest_id) })
    and is_refused(() => { _ = vouches.mine(user, db, guest_id) })
    and is_refused(() => { _ = concerns.raise(user, edit db, edit tx, guest_id, text) })
    and is_refused(() => concerns.withdraw(user, edit db, guest_id, concern_id))
}

fn is_refused(call: fn() fails CallError | error.Error) -> Bool {
  call() catch failure {
    return failure is CallError(refusal) and refusal.message == "That's only for members."
  }

  false
}

// Swaps each table that a guest must learn nothing of for the one in `other`. This lists those that
// are kept, so a new table is secret unless it's added here. A guest is sent their count, so each
// proof deals with the vouches itself.
fn swap_secrets(edit db: State, other: State) {
  var swapped = copy other
  swapped.people = copy db.people
  swapped.projects = copy db.projects
  swapped.vouches = copy db.vouches
  swapped.admissions = copy db.admissions
  swapped.asks = copy db.asks
  db = swapped
}

// A guest's own screen is the same whatever the secret tables hold.
pub fn progress_ignores_secrets(edit db: State, user: User, other: State) -> Bool fails nothing {
  claim result

  before = progress.mine(user, db) catch _ { return false }
  swap_secrets(edit db, other)
  after = progress.mine(user, db) catch _ { return false }
  before == after
}

// The same screen shows their account, which owes nothing to the vouches either.
pub fn account_ignores_secrets(edit db: State, user: User, other: State) -> Bool fails nothing {
  claim result

  before = own_account(db, user)
  swap_secrets(edit db, other)
  db.vouches = copy other.vouches
  own_account(db, user) == before
}

fn own_account(db: State, user: User) -> account.Me? {
  account.me(user, db) catch _ { return none }
}

// The wording of mail about a notice owes nothing to concerns, and there's none for a guest.
pub fn mail_keeps_secrets(edit db: State, letter: Letter, other: State) -> Bool fails nothing {
  claim result

  before = notice_mail.message_for(db, letter)
  db.concerns = copy other.concerns
  notice_mail.message_for(db, letter) == before
    and (before is none or db.standing(letter.reader_id) is :member)
}

// Nobody is sent a concern about themselves, even once they're a member. `State.rules` proves that
// every change keeps the condition on the first line.
pub proof fn nobody_reads_their_own(db: State, user: User) {
  require rules.concerns_predate_joining(db)
  claim if concerns.about(user, db, user.id) returns shown { shown.is_empty() }
}

// A guest's screen is the same for any two sets of vouches that come to the same count.
pub fn progress_hides_who_vouched(edit db: State, user: User, other: State) -> Bool fails nothing {
  claim result

  before = progress.mine(user, db) catch _ { return false }
  db.vouches = copy other.vouches
  after = progress.mine(user, db) catch _ { return false }
  prove if before.count == after.count { before.projects == after.projects }
  before.count != after.count or before == after
}

// An ask is refused in the same words, or saved with the same names, whatever the secret tables
// hold, and for any two sets of vouches that come to the same count.
pub fn asking_tells_nothing(
  edit db: State,
  user: User,
  handle: Text,
  now: Moment,
  other: State,
) -> Bool fails nothing {
  claim result

  spec earlier = db
  (count, before) = (tally.counted(db, user.id).size, answer_to_ask(db, user, handle, now))
  swap_secrets(edit db, other)
  db.vouches = copy other.vouches
  if tally.counted(db, user.id).size != count { return true }
  after = answer_to_ask(db, user, handle, now)
  if before is :accepted(project_id, _) and db.projects.get(project_id) is some(project) {
    proof filter_same(
      project.team,
      id => earlier.standing(id) is :member,
      id => db.standing(id) is :member,
    )
  }

  before == after
}

type Answer = accepted(project_id: Text, ask: rows.Ask) | refused(CallError)

fn answer_to_ask(db: State, user: User, handle: Str, now: Moment) -> Answer {
  (project_id, ask) = asks.decide(db, user, handle, now) catch refusal { return :refused(refusal) }
  :accepted(project_id, ask)
}
