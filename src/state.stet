// What the server saves, and the rules that every change has to follow.
import server/members
import server/saved_state
import server/store
import ./roles
import ./rows { Person, Project }
import ./rules

pub type State {
  pub people: store.Table<Text, Person> = store.Table(),  // by account id
  pub projects: store.Table<Text, Project, store.InMemory, ProjectIndexes> = store.Table(),
}

pub State is store.Tables

pub data ProjectIndexes { title: store.Index<Text> }

pub ProjectIndexes is store.Indexes<Text, Project> {
  fn add_keys(edit self, _id: Text, project: Project) {
    @title.add_unique(rows.title_key(project.title))
  }
}

pub const database = saved_state.Database<State>.new()

// People sign in with the address that they were invited at. Their session is in a cookie.
pub const store_options: saved_state.Options = saved_state.Options {
  members: members.Options {
    token_transport: :cookie,
    names: :confirmed_emails,
    top_role: roles.coordinator,  // so that a coordinator who leaves can be removed by another
  },
}

pub State is saved_state.Stored {
  keeps_members = true
  keeps_jobs = true
  staff_role = roles.coordinator

  // These run after every change, and nothing is saved if one is broken. Each `proved require` also
  // has the prover show that no mutation ever breaks that rule.
  fn rules(before: State, after: State, edit tx: saved_state.Tx) {
    // A new table won't compile until it's listed here, as a reminder to give it a rule.
    State { people: _, projects: _ } = after
    caller = rules.Caller { id: tx.user_id, is_coordinator: tx.role >= roles.coordinator }

    kept_roll = tx.keeps_rule(
      "only a coordinator adds people, or marks them as having left",
      rules.coordinator_keeps_the_roll(before, after, caller),
    )
    proved require kept_roll

    kept_profiles = tx.keeps_rule(
      "only you can edit your profile",
      rules.profiles_are_personal(before, after, caller),
    )
    proved require kept_profiles

    kept_projects = tx.keeps_rule(
      "only a coordinator records projects and who worked on them",
      rules.coordinator_records_projects(before, after, caller),
    )
    proved require kept_projects
  }
}

pub type Standing = guest | member | left

// An id that belongs to nobody has no more rights than someone who has left.
pub fn State.standing(self, id: Str) -> Standing {
  person = @people.get(id) else return :left
  if person.has_left { return :left }
  if person.invited_as is :founder { :member } else { :guest }
}

pub fn State.name_of(self, id: Str) -> Text { @people.get(id)?.profile.name else "Someone" }
