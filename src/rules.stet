// The rules that `State.rules` names, under the same headings. Most compare the State before a
// change with the State after it. The definitions that they share with other files are in
// terms.stet.
import server/members { Members, NewRole }
import server/private_rows { Reader }
import ./matching { Link }
import ./roles
import ./rows { Notice }
import ./state { State }
import ./tally
import ./terms
import ./titles

// Whoever is making the change.
pub data Caller { id: Text, is_coordinator: Bool }

// ## People

pub fn coordinator_keeps_the_roll(before: State, after: State, caller: Caller) -> Bool {
  caller.is_coordinator
    or after.people.all_changes(before.people, (_, was, now) => was?.has_left == now?.has_left)
}

pub fn profiles_are_personal(before: State, after: State, caller: Caller) -> Bool {
  after.people.all_changes(before.people, (id, was, now) => {
    id == caller.id or was is none or now is none or was?.profile == now?.profile
  })
}

// ## Projects

pub fn coordinator_records_projects(before: State, after: State, caller: Caller) -> Bool {
  after.projects.all_changes(before.projects, (_, _, _) => caller.is_coordinator)
}

pub fn titles_differ(before: State, after: State) -> Bool {
  after.projects.all_changes(before.projects, (_, _, now) => {
    project = now else return true
    after.projects.count_by(it => it.title, titles.title_key(project.title)) == 1
  })
}

// ## Vouches

pub fn vouches_are_personal(before: State, after: State, caller: Caller) -> Bool {
  after.vouches.all_changes(before.vouches, ((_, member_id), _, _) => member_id == caller.id)
}

// A citation is tested when it's added. It can stay after it has lapsed, though it doesn't count.
pub fn new_citations_are_shared(before: State, after: State) -> Bool {
  after.vouches.all_changes(before.vouches, ((guest_id, member_id), was, now) => {
    if before.standing(guest_id) is not :guest { return false }
    vouch = now else return true
    after.standing(member_id) is :member and vouch.project_ids.all(project_id => {
      terms.stands(after, guest_id, Link { member_id, project_id })
        or was?.project_ids.has(project_id) == true
    })
  })
}

// ## Asks

pub fn guests_ask_their_teammates(before: State, after: State, caller: Caller, at: Moment) -> Bool {
  after.asks.all_changes(before.asks, ((project_id, guest_id), _, now) => {
    ask = now else return true
    project = before.projects.get(project_id) else return false
    guest_id == caller.id
      and before.standing(guest_id) is :guest
      and project.team.has(guest_id)
      and tally.counted(before, guest_id).size < 3
      and ask.asked_at == at
      and not ask.members.is_empty()
      and ask.members.map(it => it.id) == project.team.filter(id => before.standing(id) is :member)
  })
}

pub fn asks_are_final(before: State, after: State) -> Bool {
  after.asks.all_changes(before.asks, ((project_id, _), was, now) => {
    was is none or (now is none and not after.projects.has(project_id))
  })
}

// ## Concerns

pub fn concerns_are_personal(before: State, after: State, caller: Caller, reader: Reader) -> Bool {
  after.concerns.all_changes(before.concerns, (_, was, now) => {
    if was is some(stored) and stored.read(reader)?.author_id != caller.id { return false }
    if now is some(stored) and stored.read(reader)?.author_id != caller.id { return false }
    before.standing(caller.id) is :member
  })
}

pub fn concerns_are_about_guests(before: State, after: State) -> Bool {
  after.concerns.all_changes(before.concerns, ((guest_id, _), _, now) => {
    now is none or after.standing(guest_id) is :guest
  })
}

// ## Notices

pub fn coordinator_gives_notice(before: State, after: State, caller: Caller, at: Moment) -> Bool {
  after.notices.all_changes(before.notices, (guest_id, was, now) => {
    if was is not none { return true }
    notice = now else return true
    caller.is_coordinator
      and notice.given_by == caller.id
      and notice.given_at == at
      and not notice.has_ended
      and 72h <= notice.ends_at - at <= 720h
      and is_guest_with_three(after, guest_id)
      and after.concerns.count_under(guest_id) == 0
  })
}

// The only edit is to mark that the end has come.
pub fn notices_are_fixed(before: State, after: State, at: Moment) -> Bool {
  after.notices.all_changes(before.notices, (_, was, now) => {
    earlier = was else return true
    now is none or (earlier.ends_at <= at and now == Notice { ..earlier, has_ended: true })
  })
}

pub fn coordinator_cancels_notice(before: State, after: State, caller: Caller) -> Bool {
  after.notices.all_changes(before.notices, (guest_id, _, now) => {
    now is not none or caller.is_coordinator or not is_guest_with_three(after, guest_id)
  })
}

// The job that sends the mail has no caller.
pub fn mail_is_due_until_sent(before: State, after: State, caller: Caller) -> Bool {
  after.unmailed.all_changes(before.unmailed, ((guest_id, reader_id), _, now) => {
    if now is none { return caller.id == "" or not after.notices.has(guest_id) }
    not before.notices.has(guest_id)
      and after.notices.get(guest_id)?.id == now
      and after.standing(reader_id) is :member
  })
}

fn is_guest_with_three(db: State, id: Str) -> Bool {
  db.standing(id) is :guest and tally.counted(db, id).size == 3
}

// ## Becoming a member

pub fn admission_takes_three(before: State, after: State, caller: Caller) -> Bool {
  after.admissions.all_changes(before.admissions, (guest_id, _, now) => {
    admission = now else return true
    [a, b, c] = admission.vouches else return false
    caller.is_coordinator
      and before.standing(guest_id) is :guest
      and terms.are_enough(before, guest_id, a.link, b.link, c.link)
  })
}

pub fn concerns_stop_admission(before: State, after: State) -> Bool {
  after.admissions.all_changes(before.admissions, (guest_id, _, _) => {
    after.concerns.count_under(guest_id) == 0
  })
}

pub fn admission_waits_for_notice(before: State, after: State, at: Moment) -> Bool {
  after.admissions.all_changes(before.admissions, (guest_id, _, now) => {
    notice = before.notices.get(guest_id) else return false
    notice.ends_at <= at and now?.notice == Notice { ..notice, has_ended: true }
  })
}

pub fn admissions_are_final(before: State, after: State) -> Bool {
  after.admissions.all_old_rows(before.admissions, _ => false)
}

// The only person who adds themselves is a coordinator that the server's settings name.
pub fn founders_come_first(before: State, after: State, caller: Caller) -> Bool {
  after.people.all_changes(before.people, (id, was, now) => {
    person = now else return true
    if was is some(earlier) { return earlier.invited_as == person.invited_as }
    person.invited_as is :guest or before.admissions.size() == 0 or id == caller.id
  })
}

// ## Coordinators

// The other rules all trust the caller's rank.
pub fn coordinator_gives_roles(caller: Caller, given: [NewRole]) -> Bool {
  caller.is_coordinator or given.is_empty()
}

pub fn coordinators_are_members(after: State, given: [NewRole]) -> Bool {
  given.all(it => it.role == roles.ordinary or after.standing(it.id) is :member)
}

// This tests those who come back too, since an earlier release let people leave with their role.
pub fn leaving_ends_the_role(before: State, after: State, accounts: Members) -> Bool {
  after.people.all_changes(before.people, (id, was, now) => {
    if was is none or now is none or was?.has_left == now?.has_left { return true }
    account = accounts.get(id) else return true
    account.role < roles.coordinator
  })
}

// ## What the rules are for
// These say what must never happen, whichever tables a change edits.

// A guest, even one who had left, never turns into a member without earning it.
pub spec fn nobody_slips_in(before: State, after: State, caller: Caller) -> Bool {
  every id: Text {
    if is_yet_to_join(before, id) and after.standing(id) is :member {
      caller.is_coordinator
        and tally.has_three(before, id)
        and before.concerns.count_in(:under(id)) == 0
    }
  }
}

// A guest only turns into a member once the end of their notice has come.
pub spec fn nobody_is_rushed_in(before: State, after: State, at: Moment) -> Bool {
  every id: Text {
    if is_yet_to_join(before, id) and after.standing(id) is :member {
      before.notices.row(id) is some(notice) and notice.ends_at <= at
    }
  }
}

// Each notice that stands is for at least three days, and of a guest with three vouches. As every
// change keeps this, a notice can't outlive even a moment without them.
pub spec fn notices_are_deserved(db: State) -> Bool {
  every id: Text {
    if db.notices.row(id) is some(notice) {
      notice.ends_at - notice.given_at >= 72h and terms.deserves_notice(db, id)
    }
  }
}

pub proof fn a_new_server_has_no_undeserved_notice() { claim notices_are_deserved(State {}) }

// While its guest keeps three, a notice only goes by a change that does nothing else but forget
// whom it hadn't reached.
pub spec fn no_notice_is_lost(before: State, after: State) -> Bool {
  every id: Text {
    if before.notices.row(id) is not none
        and after.notices.row(id) is none
        and terms.deserves_notice(after, id) {
      after.notices.differs_only_at(before.notices, id)
        and identical(after, State { ..before, notices: after.notices, unmailed: after.unmailed })
    }
  }
}

// When notice is given, every member starts out as not yet mailed.
pub spec fn no_member_is_overlooked(before: State, after: State) -> Bool {
  every key: (Text, Text) {
    if before.notices.row(key.0) is none
        and after.notices.row(key.0) is some(notice)
        and after.standing(key.1) is :member {
      after.unmailed.row(key) == notice.id
    }
  }
}

// The change that saves an ask saves no other, and touches no other table. So no count moves.
pub spec fn asking_does_nothing_else(before: State, after: State) -> Bool {
  every key: (Text, Text) {
    if before.asks.row(key) is none and after.asks.row(key) is not none {
      after.asks.differs_only_at(before.asks, key)
        and identical(after, State { ..before, asks: after.asks })
    }
  }
}

// Whatever role someone had, the change that brings them back makes it the ordinary one.
pub spec fn nobody_returns_in_charge(before: State, after: State, given: [NewRole]) -> Bool {
  every id: Text {
    if before.people.row(id)?.has_left == true and after.people.row(id)?.has_left == false {
      given.last_where(it => it.id == id)?.role == roles.ordinary
    }
  }
}

// Whoever raises a concern then has at most five open about that guest. This only speaks of new
// ones, since an earlier release may have saved more.
pub spec fn nobody_is_buried(before: State, after: State, caller: Caller) -> Bool {
  every key: (Text, Text) {
    if before.concerns.row(key) is none and after.concerns.row(key) is not none {
      terms.concerns_by(after, caller.id, key.0).size <= 5
    }
  }
}

// A concern is never edited, and the change that removes one does nothing else.
pub spec fn concerns_only_go_by_withdrawal(before: State, after: State) -> Bool {
  every key: (Text, Text) {
    if before.concerns.row(key) is some(stored) and after.concerns.row(key) != stored {
      after.concerns.row(key) is none
        and after.concerns.differs_only_at(before.concerns, key)
        and identical(after, State { ..before, concerns: after.concerns })
    }
  }
}

// Members read every concern, so none may be saved about someone who has joined.
pub spec fn concerns_predate_joining(db: State) -> Bool {
  every key: (Text, Text) {
    if db.concerns.row(key) is not none { is_yet_to_join(db, key.0) }
  }
}

pub proof fn a_new_server_has_no_such_concern() { claim concerns_predate_joining(State {}) }

spec fn is_yet_to_join(db: State, id: Str) -> Bool {
  db.people.row(id)?.invited_as == :guest and db.admissions.row(id) is none
}
