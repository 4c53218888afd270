// The rules that state.stet names. Each compares the State before a change with the State after it.
import ./state { State }

// Whoever is making the change.
pub data Caller { id: Text, is_coordinator: Bool }

// ## People

pub fn coordinator_keeps_the_roll(before: State, after: State, caller: Caller) -> Bool {
  caller.is_coordinator
    or after.people.all_changes(before.people, (_, was, now) => was?.has_left == now?.has_left)
}

pub fn profiles_are_personal(before: State, after: State, caller: Caller) -> Bool {
  after.people.all_changes(before.people, (id, was, now) => {
    id == caller.id or was is none or now is none or was?.profile == now?.profile
  })
}

// ## Projects

pub fn coordinator_records_projects(before: State, after: State, caller: Caller) -> Bool {
  after.projects.all_changes(before.projects, (_, _, _) => caller.is_coordinator)
}
