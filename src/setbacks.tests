// The ways in which a guest can lose a vouch. These steps work with any cast of people.
import server/scenarios { wait }
import ./admissions
import ./helpers { Actor, coordinator, delete_project, details_of, project_of, set_team }
import ./roll
import ./vouches

// With `ends_sharing`, the two people no longer share the project that was cited.
pub table Setback | ends_sharing: Bool {
  vouch_withdrawn | false
  vouch_moved     | false
  member_off_team | true
  guest_off_team  | true
  project_deleted | true
  member_leaves   | false
  guest_leaves    | false
}

// The setback befalls this member's vouch for this guest, on this project.
pub fn Setback.befall(self, member: Actor, candidate: Actor, project_id: Str) {
  match self {
    :vouch_withdrawn => member.withdraw_vouch(candidate)
    :vouch_moved => cite_what_another_counts_for(member, candidate)
    :member_off_team => take_off_team(member, project_id)
    :guest_off_team => take_off_team(candidate, project_id)
    :project_deleted => delete_project(project_id)
    :member_leaves => coordinator().send(Server.roll.set_left(member.id, true))
    :guest_leaves => coordinator().send(Server.roll.set_left(candidate.id, true))
  }
}

// The setback befalls a vouch that cites one project, and a minute later it's put right.
pub fn Setback.befall_briefly(self, member: Actor, candidate: Actor) {
  [cited] = member.send(Server.vouches.mine(candidate.id)).backing.project_ids
    else panic("the vouch cites one project")
  project = details_of(cited)
  @befall(member, candidate, cited)
  wait(1m)
  match self {
    :vouch_withdrawn | :vouch_moved => member.vouch(candidate, [cited])
    :member_off_team | :guest_off_team => set_team(cited, project.team)
    :project_deleted => member.vouch(candidate, [project_of(project.title, project.team)])
    :member_leaves => coordinator().send(Server.roll.set_left(member.id, false))
    :guest_leaves => coordinator().send(Server.roll.set_left(candidate.id, false))
  }
}

fn take_off_team(person: Actor, project_id: Str) {
  set_team(project_id, details_of(project_id).team.filter(id => id != person.id))
}

fn cite_what_another_counts_for(member: Actor, candidate: Actor) {
  counted = coordinator().send(Server.admissions.readiness(candidate.id)).counted
  taken = counted.first_where(it => it.member.id != member.id)?.project.id
    else panic("another member has vouched")
  team = details_of(taken).team
  if not team.has(member.id) { set_team(taken, team + [member.id]) }
  member.vouch(candidate, [taken])
}
