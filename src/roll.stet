// How coordinators keep the roll: who is invited, who coordinates and who has left. Nobody can do
// these to their own account, so a coordinator is always left.
//
// Nothing here sets a password or an address, since whoever could would be able to vouch, or
// withdraw a concern, as anyone. People choose their own passwords, by a link that's mailed to
// them.
import calls
import server/backend { After, Staff, Tx }
import server/members
import server/password_reset
import ./access
import ./account_mail
import ./addresses { Address }
import ./notices
import ./roles
import ./rows { Person, Profile }
import ./state { database, State }

pub type InvitedAs = rows.InvitedAs

// The first coordinator comes from the server's settings, so a stranger can't take over a new one.
// If no coordinator can sign in, a new ADMIN_EMAIL adds another.
pub fn add_first_coordinator() {
  members.add_admin_from_env_with(
    "ADMIN_EMAIL",
    "ADMIN_PASSWORD",
    database,
    roles.coordinator,
    (draft, added) => {
      if draft.tx.user_id != added.id or draft.tx.role != roles.coordinator {
        panic("this change is made as the coordinator that it adds")
      }

      profile = Profile { name: "Coordinator" }
      person = Person { profile, invited_as: :founder, invited_at: draft.tx.now }
      draft.state.people.insert(added.id, person)
    },
  )
}

export query is_founding(_: Staff, db: State) -> Bool { db.is_founding() }

pub data Invitation { name: rows.Name, email: Address, craft: rows.Line, invited_as: InvitedAs }

// Checking the mail settings needs a port, which a transaction can't use. So this returns `After`,
// and Invitation's `save` is the transaction.
export mutation invite(_: Staff, invitation: Invitation) -> After<Invitation, Text> {
  account_mail.check_can_send()
  After(invitation)
}

Invitation is backend.Change {
  fn save(self, staff: Staff, edit db: State, edit tx: Tx) -> Text {
    if @invited_as is :founder and not db.is_founding() {
      fail calls.invalid(
        "Since the first admission, everyone needs three vouches. Invite them as a guest."
      )
    }

    if addresses.refusal_of(@email) is some(reason) { fail calls.invalid(reason, field: "email") }
    invitee = password_reset.invite(edit tx, @email.trim(), members.as_staff(staff), database)

    // A second invitation could otherwise turn a guest into a founding member.
    if db.people.has(invitee.id) {
      name = db.name_of(invitee.id)
      fail calls.invalid("{name} has already been invited at that address.", field: "email")
    }

    profile = Profile { name: @name, craft: @craft }
    db.people.insert(invitee.id, Person { profile, invited_as: @invited_as, invited_at: tx.now })
    invitee.id
  }
}

// Mails a new link to someone who hasn't accepted, and ends their old one.
export mutation invite_again(_: Staff, id: Text) -> After<Reminder, ()> {
  account_mail.check_can_send()
  After(Reminder { id })
}

data Reminder { id: Text }

Reminder is backend.Change {
  fn save(self, staff: Staff, edit _db: State, edit tx: Tx) {
    invitee = tx.members.get(@id) else fail calls.not_found("That invitation has been deleted.")
    if not invitee.invited {
      fail calls.invalid("They've already accepted their invitation.")
    }

    if invitee.disabled {
      fail calls.invalid("They've left, so bring them back first.")
    }

    _ = password_reset.invite(edit tx, invitee.name, members.as_staff(staff), database)
  }
}

// Removes someone who hasn't accepted, which ends their link and frees their address.
export mutation delete_invitation(staff: Staff, edit db: State, edit tx: Tx, id: Text) {
  members.withdraw_invitation(edit tx, id, members.as_staff(staff), database)
  if is_mentioned(db, id) {
    fail calls.invalid(
      "They're already in the collective's records. Mark them as having left instead."
    )
  }

  db.people.remove(id)
}

fn is_mentioned(db: State, id: Str) -> Bool {
  not db.projects_of(id).is_empty()
    or db.vouches.count_under(id) > 0
    or db.concerns.count_under(id) > 0
}

export mutation set_coordinator(
  staff: Staff,
  edit db: State,
  edit tx: Tx,
  id: Text,
  is_coordinator: Bool,
) {
  claim identical(db.concerns, old db.concerns)

  if is_coordinator and db.standing(id) is not :member {
    fail calls.invalid("Only a member can be a coordinator.")
  }

  rank = if is_coordinator { roles.coordinator } else { roles.ordinary }
  members.set_role(edit tx, id, rank, members.as_staff(staff), database)
}

// Someone who has left is signed out, can't sign in, and is no longer a coordinator. Their rows
// stay, in case they come back.
export mutation set_left(staff: Staff, edit db: State, edit tx: Tx, id: Text, has_left: Bool) {
  claim identical(db.concerns, old db.concerns)

  person = access.person(db, access.as_coordinator(db, staff), id)

  // A screen that's out of date can offer to bring back someone who has since been appointed.
  if not has_left and not person.has_left { return }
  db.people.put(id, Person { ..person, has_left })
  notices.remove_lapsed(edit db)

  // The role is taken on the way back too, since an earlier release let people leave with it.
  members.set_role(edit tx, id, roles.ordinary, members.as_staff(staff), database)
  if has_left {
    members.disable(edit tx, id, members.as_staff(staff), database)
  } else {
    members.enable(edit tx, id, members.as_staff(staff), database)
  }
}
