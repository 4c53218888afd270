// A member's own vouch for a guest.
import calls { Edit, Seen }
import server/backend { Tx, User }
import ./access { Candidacy }
import ./names { Named }
import ./notices
import ./rows { Citations, Vouch }
import ./state { State }

// What a member fills in. It's blank until they've vouched.
pub data Backing { project_ids: List<Text> = [], note: rows.Paragraph = "" }

pub data OwnVouch {
  is_given: Bool,
  backing: Backing,
  shared_projects: List<Named>,
  lapsed_projects: List<Named>,  // cited, but no longer shared
}

export query mine(user: User, db: State, guest_id: Text) -> OwnVouch {
  // The form starts from this, so whatever it left out would be lost at the next save.
  claim if succeeds and db.vouches.row((guest_id, user.id)) is some(saved) {
    result.backing.project_ids == saved.project_ids and result.backing.note == saved.note
  }

  candidacy = access.candidacy(db, user, guest_id)
  backing = own_backing(db, candidacy)
  lapsed = backing.project_ids.filter(id => not db.worked_together(user.id, guest_id, id))
  OwnVouch {
    is_given: access.own_vouch(db, candidacy) is not none,
    backing,
    shared_projects: db.shared_projects(user.id, guest_id).map(id => names.project(db, id)),
    lapsed_projects: lapsed.map(id => names.project(db, id)),
  }
}

// Gives a vouch, or changes the one that's there.
export mutation give(
  user: User,
  edit db: State,
  edit tx: Tx,
  guest_id: Text,
  change: Edit<Backing>,
) -> Backing {
  // What's saved is just what was ticked, and a citation that's already there is never refused.
  claim succeeds
    == (mine(user, old db, guest_id) returns own
      and change.over(own.backing) returns ticked
      and Citations.of(ticked.project_ids) is not none
      and every id in ticked.project_ids { may_cite(old db, user.id, guest_id, id) })
  claim if succeeds and mine(user, old db, guest_id) returns own {
    change.over(own.backing) returns ticked
      and db.vouches.row((guest_id, user.id)) is some(given)
      and given.project_ids == ticked.project_ids
      and given.note == ticked.note
  }

  saved = own_backing(db, access.candidacy(db, user, guest_id))
  backing = change.over(saved)
  if not backing.project_ids.all(
    id => db.worked_together(user.id, guest_id, id) or saved.project_ids.has(id)
  ) {
    fail calls.invalid(
      "You can only cite a project that you and {db.name_of(guest_id)} both worked on."
    )
  }

  project_ids = Citations.of(backing.project_ids)
    else fail calls.invalid("Choose at least one project, and each only once.")
  db.vouches.put((guest_id, user.id), Vouch { project_ids, note: backing.note, given_at: tx.now })
  notices.remove_lapsed(edit db)
  backing
}

export mutation withdraw(user: User, edit db: State, guest_id: Text, seen: Seen<Backing>) {
  seen.check_unchanged(own_backing(db, access.candidacy(db, user, guest_id)))
  db.vouches.remove((guest_id, user.id))
  notices.remove_lapsed(edit db)
}

fn own_backing(db: State, candidacy: Candidacy) -> Backing {
  vouch = access.own_vouch(db, candidacy) else return Backing {}
  Backing { project_ids: vouch.project_ids, note: vouch.note }
}

// ## What the claims mean

spec fn may_cite(db: State, member_id: Str, guest_id: Str, project_id: Str) -> Bool {
  (db.is_on_team(member_id, project_id) and db.is_on_team(guest_id, project_id))
    or db.vouches.row((guest_id, member_id))?.project_ids.has(project_id) == true
}
