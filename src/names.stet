// How one screen refers to a person or a project that has a screen of its own.
import ./state { State }

pub data Named { key id: Text, name: Text }

pub fn person(db: State, id: Str) -> Named { Named { id, name: db.name_of(id) } }

pub fn project(db: State, id: Str) -> Named { Named { id, name: db.title_of(id) } }
