// What the server saves, and the rules that every change has to follow.
import server/members
import server/private_rows { Private }
import server/saved_state
import server/store
import ./roles
import ./rows { Admission, Ask, Concern, Notice, Person, Project, Vouch }
import ./rules
import ./titles

pub type State {
  pub people: store.Table<Text, Person> = store.Table(),  // by account id
  pub projects: store.Table<Text, Project, store.InMemory, ProjectIndexes> = store.Table(),
  pub vouches: store.Table<(Text, Text), Vouch> = store.Table(),  // by guest and member
  pub admissions: store.Table<Text, Admission> = store.Table(),   // by guest

  // The open concerns, by guest and id. A key isn't private, so the author is only in the row.
  pub concerns: store.Table<(Text, Text), Private<Concern>> = store.Table(),

  // The notices that stand, by guest.
  pub notices: store.Table<Text, Notice, store.InMemory, NoticeIndexes> = store.Table(),

  // Those who were due the first mail about a notice that stands, until the relay takes theirs.
  // It's by guest and reader, and each row is that notice's id.
  pub unmailed: store.Table<(Text, Text), Text> = store.Table(),

  pub asks: store.Table<(Text, Text), Ask> = store.Table(),  // by project and guest
}

pub State is store.Tables

// A private row needs an owner, and concerns belong to the members as a whole.
pub const concerns_owner = "members"

pub data ProjectIndexes { title: store.Index<Text>, worker: store.Index<Text> }

pub ProjectIndexes is store.Indexes<Text, Project> {
  fn add_keys(edit self, _id: Text, project: Project) {
    claim every id: Text {
      @worker.has(id) == ((old @worker).has(id) or project.team.has(id))
    }

    // A rule keeps titles apart. With `add_unique`, the server wouldn't start on two projects whose
    // titles an earlier release took to be different.
    @title.add(titles.title_key(project.title))
    for person_id in project.team { @worker.add(person_id) }
  }
}

pub data NoticeIndexes { ends: store.Due }

pub NoticeIndexes is store.Indexes<Text, Notice> {
  fn add_keys(edit self, _guest_id: Text, notice: Notice) {
    if not notice.has_ended { @ends.add(notice.ends_at) }
  }
}

pub const database = saved_state.Database<State>.new()

// People sign in with the address that they were invited at. Their session is in a cookie.
pub const store_options: saved_state.Options = saved_state.Options {
  members: members.Options {
    token_transport: :cookie,
    names: :confirmed_emails,
    top_role: roles.coordinator,  // so that a coordinator who leaves can be removed by another
  },
}

pub State is saved_state.Stored {
  keeps_members = true
  keeps_jobs = true
  staff_role = roles.coordinator

  // These run after every change, and nothing is saved if one is broken. Each `proved require` also
  // has the prover show that no mutation ever breaks that rule.
  fn rules(before: State, after: State, edit tx: saved_state.Tx) {
    // A new table won't compile until it's listed here, as a reminder to give it a rule.
    State {
      people: _,
      projects: _,
      vouches: _,
      admissions: _,
      concerns: _,
      notices: _,
      unmailed: _,
      asks: _,
    } = after

    caller = rules.Caller { id: tx.user_id, is_coordinator: tx.role >= roles.coordinator }

    // ## People

    kept_roll = tx.keeps_rule(
      "only a coordinator adds people, or marks them as having left",
      rules.coordinator_keeps_the_roll(before, after, caller),
    )
    proved require kept_roll

    kept_profiles = tx.keeps_rule(
      "only you can edit your profile",
      rules.profiles_are_personal(before, after, caller),
    )
    proved require kept_profiles

    // ## Projects

    kept_projects = tx.keeps_rule(
      "only a coordinator records projects and who worked on them",
      rules.coordinator_records_projects(before, after, caller),
    )
    proved require kept_projects

    tx.guard_rule("no project is saved with another's title", rules.titles_differ(before, after))

    // ## Vouches

    kept_own_vouches = tx.keeps_rule(
      "nobody can give, change or withdraw a vouch in someone else's name",
      rules.vouches_are_personal(before, after, caller),
    )
    proved require kept_own_vouches

    kept_citations = tx.keeps_rule(
      "a member vouches for a guest, and only adds citations of projects that they share",
      rules.new_citations_are_shared(before, after),
    )
    proved require kept_citations

    // ## Asks

    kept_fair_asks = tx.keeps_rule(
      "a guest with fewer than three asks the members of a project that they worked on",
      rules.guests_ask_their_teammates(before, after, caller, tx.now),
    )
    proved require kept_fair_asks

    kept_asks = tx.keeps_rule(
      "an ask is never changed, and only goes with its project",
      rules.asks_are_final(before, after),
    )
    proved require kept_asks

    // ## Concerns

    kept_own_concerns = tx.keeps_rule(
      "only its author raises or withdraws a concern",
      rules.concerns_are_personal(before, after, caller, private_rows.read_as(concerns_owner)),
    )
    proved require kept_own_concerns

    kept_concerns_on_guests = tx.keeps_rule(
      "a concern is only ever about a guest",
      rules.concerns_are_about_guests(before, after),
    )
    proved require kept_concerns_on_guests

    // ## Notices

    kept_fair_notice = tx.keeps_rule(
      "a coordinator gives 3 to 30 days' notice, of a guest with three vouches and no concern",
      rules.coordinator_gives_notice(before, after, caller, tx.now),
    )
    proved require kept_fair_notice

    kept_notices_fixed = tx.keeps_rule(
      "a notice is never replaced, and nothing moves its end",
      rules.notices_are_fixed(before, after, tx.now),
    )
    proved require kept_notices_fixed

    kept_notices_standing = tx.keeps_rule(
      "a notice stands until it lapses, or a coordinator ends it",
      rules.coordinator_cancels_notice(before, after, caller),
    )
    proved require kept_notices_standing

    kept_unmailed = tx.keeps_rule(
      "members are due mail as notice is given, and no caller can clear that while it stands",
      rules.mail_is_due_until_sent(before, after, caller),
    )
    proved require kept_unmailed

    // ## Becoming a member

    kept_three_vouches = tx.keeps_rule(
      "only a coordinator admits a guest, and only on three separate vouches",
      rules.admission_takes_three(before, after, caller),
    )
    proved require kept_three_vouches

    kept_holds = tx.keeps_rule(
      "nobody is admitted while a concern about them is open",
      rules.concerns_stop_admission(before, after),
    )
    proved require kept_holds

    kept_wait = tx.keeps_rule(
      "nobody is admitted before the end of a notice, which goes in their record",
      rules.admission_waits_for_notice(before, after, tx.now),
    )
    proved require kept_wait

    kept_admissions = tx.keeps_rule(
      "the record of an admission is never changed",
      rules.admissions_are_final(before, after),
    )
    proved require kept_admissions

    kept_one_way_in = tx.keeps_rule(
      "a guest never becomes a founder, and none is invited after the first admission",
      rules.founders_come_first(before, after, caller),
    )
    proved require kept_one_way_in

    // ## Coordinators

    tx.guard_rule(
      "only a coordinator says who is a coordinator",
      rules.coordinator_gives_roles(caller, tx.members.new_roles()),
    )

    tx.guard_rule(
      "only a member can be made a coordinator",
      rules.coordinators_are_members(after, tx.members.new_roles()),
    )

    tx.guard_rule(
      "nobody leaves, or comes back, as a coordinator",
      rules.leaving_ends_the_role(before, after, tx.members),
    )

    // ## What the rules are for
    // These are only proved, and never run. The `if` leaves out the tests that break rules.
    if not tx.skips_proof {
      proved require rules.nobody_slips_in(before, after, caller)
      proved require rules.nobody_is_rushed_in(before, after, tx.now)
      proved require rules.no_notice_is_lost(before, after)
      proved require if rules.notices_are_deserved(before) { rules.notices_are_deserved(after) }
      proved require rules.no_member_is_overlooked(before, after)
      proved require rules.asking_does_nothing_else(before, after)
      proved require rules.nobody_returns_in_charge(before, after, tx.members.new_roles())
      proved require rules.nobody_is_buried(before, after, caller)
      proved require rules.concerns_only_go_by_withdrawal(before, after)
      proved require if rules.concerns_predate_joining(before) {
        rules.concerns_predate_joining(after)
      }
    }
  }
}

pub type Standing = guest | member | left

// An id that belongs to nobody has no more rights than someone who has left.
pub fn State.standing(self, id: Str) -> Standing {
  // The rules and the code both call this, so only these claims would notice a mistake in it.
  spec is_here = @people.get(id)?.has_left == false
  spec has_joined = @people.get(id)?.invited_as == :founder or @admissions.has(id)
  claim (result is :member) == (is_here and has_joined)
  claim (result is :guest) == (is_here and not has_joined)

  person = @people.get(id) else return :left
  if person.has_left { return :left }
  if person.invited_as is :founder or @admissions.has(id) { :member } else { :guest }
}

pub fn State.member_ids(self) -> List<Text> {
  claim result.all_distinct(id => id)
  claim every id: Text { result.has(id) == (@standing(id) is :member) }

  @people.all().keys().filter(id => @standing(id) is :member)
}

// Until its first admission, the collective can still list the members that it began with.
pub fn State.is_founding(self) -> Bool { @admissions.size() == 0 }

pub fn State.name_of(self, id: Str) -> Text { @people.get(id)?.profile.name else "Someone" }

pub fn State.title_of(self, id: Str) -> Text { @projects.get(id)?.title else "A deleted project" }

pub fn State.worked_together(self, one_id: Str, other_id: Str, project_id: Str) -> Bool {
  @projects.get(project_id) is some(project)
    and project.team.has(one_id)
    and project.team.has(other_id)
}

// The ids of the projects that someone worked on, in the order that they were recorded.
pub fn State.projects_of(self, person_id: Str) -> List<Text> {
  claim every id: Text { result.has(id) == @is_on_team(person_id, id) }

  @projects.all_with_key(it => it.worker, person_id).keys()
}

pub fn State.shared_projects(self, member_id: Str, guest_id: Str) -> List<Text> {
  claim every id: Text {
    result.has(id) == (@is_on_team(member_id, id) and @is_on_team(guest_id, id))
  }

  // This is asked of each of a guest's teammates, so it goes through the shorter list.
  has_fewer =
    @projects.count_by(it => it.worker, member_id) < @projects.count_by(it => it.worker, guest_id)
  @projects_of(if has_fewer { member_id } else { guest_id })
    .filter(id => @worked_together(member_id, guest_id, id))
}

// The ids of everyone on this person's projects, including their own.
pub fn State.teammates(self, person_id: Str) -> List<Text> {
  claim every id: Text {
    every project_id: Text {
      if @people.has(id) and @is_on_team(id, project_id) and @is_on_team(person_id, project_id) {
        result.has(id)
      }
    }
  }

  their_projects = @projects.all_with_key(it => it.worker, person_id).values()
  @people.all().keys().filter(id => their_projects.any(project => project.team.has(id)))
}

// This reads the project itself, so that claims can judge what the index finds.
pub spec fn State.is_on_team(self, person_id: Str, project_id: Str) -> Bool {
  @projects.get(project_id) is some(project) and project.team.has(person_id)
}
