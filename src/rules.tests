// These tests break each rule on purpose. The mutations never do, so nothing else would notice if
// one were weakened.
import server/members
import server/private_rows { Private }
import server/saved_state
import ./roles
import ./rows {
  Admission, Ask, AskedMember, Concern, CountedVouch, InvitedAs, Notice, Person, Profile, Project,
  Vouch,
}

// Cora is the coordinator, and Gil is a guest. Ann, Bo and Cy are members who worked with Gil on
// Atlas, Birch and Coral, and each has cited all three. Ann did Dune alone.
fn sample() -> State {
  var db = State {}
  for id in ["cora", "ann", "bo", "cy"] { db.people.put(id, person(:founder)) }
  db.people.put("gil", person(:guest))
  for id in ["atlas", "birch", "coral"] { put_project(edit db, id, ["ann", "bo", "cy", "gil"]) }
  put_project(edit db, "dune", ["ann"])
  for id in ["ann", "bo", "cy"] { put_vouch(edit db, "gil", id, ["atlas", "birch", "coral"]) }
  db
}

fn person(invited_as: InvitedAs) -> Person {
  Person { profile: Profile { name: "Someone" }, invited_as, invited_at: Moment.epoch() }
}

fn put_project(edit db: State, id: Str, team: List<Text>) {
  db.projects.put(id, Project { title: id, year: 2026, team })
}

fn put_vouch(edit db: State, guest_id: Str, member_id: Str, project_ids: List<Text>) {
  db.vouches.put((guest_id, member_id), Vouch { project_ids, note: "", given_at: Moment.epoch() })
}

fn put_concern(edit db: State, guest_id: Str, author_id: Str) {
  concern = Concern { author_id, text: "Late.", raised_at: Moment.epoch() }
  db.concerns.put((guest_id, "1"), Private(state.concerns_owner, concern))
}

fn with_anns_concern() -> State {
  var db = sample()
  put_concern(edit db, "gil", "ann")
  db
}

// `pairs` is as in "ann:atlas bo:birch cy:coral".
fn admit_gil(edit db: State, pairs: Str = "ann:atlas bo:birch cy:coral") {
  vouches = matching.links_in(pairs).map(link => CountedVouch { link, project_title: "" })
  notice = db.notices.get("gil").map(it => Notice { ..it, has_ended: true })
  admission = Admission { vouches, admitted_by: "cora", admitted_at: Moment.epoch(), notice }
  db.admissions.put("gil", admission)
  db.notices.remove("gil")
}

// Gil's notice ends just now.
fn ready() -> State { with_notice(notice_for(72h, age: 72h)) }

fn with_gil_admitted() -> State {
  var db = ready()
  admit_gil(edit db)
  db
}

fn is_allowed(caller_id: Str, before: State = sample(), change: fn(edit State)) -> Bool {
  role = if caller_id == "cora" { roles.coordinator } else { roles.ordinary }
  var after = copy before, tx = saved_state.fake_tx(caller_id, Moment.epoch(), role)
  change(edit after)
  saved_state.run_rules(before, after, edit tx)
  tx.broken_rule is none
}

fn mark_as_left(edit db: State, id: Str) {
  _ = db.people.update(id, leaver => { leaver.has_left = true })
}

test "only a coordinator adds people, or marks them as having left" {
  caller = each("cora", "ann", "gil", "di")
  expect is_allowed(caller, db => db.people.put("di", person(:guest))) == (caller == "cora")
  expect is_allowed(caller, db => mark_as_left(edit db, "ann")) == (caller == "cora")
  expect is_allowed(caller, db => db.people.remove("bo")) == (caller == "cora")
}

test "only you can edit your profile" {
  caller = each("cora", "ann", "bo")
  renamed = Person { ..person(:founder), profile: Profile { name: "Annie" } }
  expect is_allowed(caller, db => db.people.put("ann", renamed)) == (caller == "ann")
}

test "only a coordinator records projects and who worked on them" {
  caller = each("cora", "ann", "gil")
  id = each("dune", "new")
  expect is_allowed(caller, db => put_project(edit db, id, ["ann", "gil"])) == (caller == "cora")
  expect is_allowed(caller, db => db.projects.remove("dune")) == (caller == "cora")
}

fn retitle(edit db: State, id: Str, title: Str) {
  db.projects.put(id, Project { title, year: 2027 })
}

test "no project is saved with another's title" {
  id = each("atlas", "dune", "new")
  expect is_allowed("cora", db => retitle(edit db, id, "ATLAS")) == (id == "atlas")
}

test "if an earlier release saved one title twice, either project can be renamed or deleted" {
  var before = sample()
  retitle(edit before, "dune", "atlas\u{200b}")
  id = each("atlas", "dune")
  expect is_allowed("cora", before, db => retitle(edit db, id, "Ember"))
  expect is_allowed("cora", before, db => db.projects.remove(id))
  expect is_allowed("cora", before, db => retitle(edit db, "birch", "Ember"))
}

test "nobody can give, change or withdraw a vouch in someone else's name" {
  caller = each("cora", "ann", "bo", "gil")
  expect is_allowed(caller, db => put_vouch(edit db, "gil", "ann", ["atlas"])) == (caller == "ann")
  expect is_allowed(caller, db => db.vouches.remove(("gil", "ann"))) == (caller == "ann")
}

test "a member vouches for a guest, by citing projects that they shared" {
  expect not is_allowed("ann", db => put_vouch(edit db, "gil", "ann", ["atlas", "dune"]))
  expect not is_allowed("cora", db => put_vouch(edit db, "gil", "cora", ["atlas"]))
  expect not is_allowed("gil", db => put_vouch(edit db, "gil", "gil", ["atlas"]))
  expect not is_allowed("ann", db => put_vouch(edit db, "bo", "ann", ["atlas"]))
}

test "a citation that has lapsed can stay in a member's vouch, but can't be added to one" {
  var before = sample()
  put_vouch(edit before, "gil", "bo", ["birch"])
  put_project(edit before, "coral", ["ann", "bo", "cy"])
  caller = each("ann", "bo")
  expect is_allowed(caller, before, db => put_vouch(edit db, "gil", caller, ["coral"]))
    == (caller == "ann")
  mark_as_left(edit before, "ann")
  expect not is_allowed("ann", before, db => put_vouch(edit db, "gil", "ann", ["coral"]))
}

// Gil has two vouches.
fn gathering() -> State {
  var db = sample()
  db.vouches.remove(("gil", "cy"))
  db
}

fn put_ask(
  edit db: State,
  project_id: Str = "atlas",
  guest_id: Str = "gil",
  ids: Str = "ann bo cy",
  age: Duration = 0s,
) {
  members = ids.words().list().map(id => AskedMember { id, name: "Someone" })
  db.asks.put((project_id, guest_id), Ask { members, asked_at: Moment.epoch() - age })
}

test "only a guest asks, in their own name" {
  (caller, asker) = (each("cora", "ann", "gil"), each("ann", "gil"))
  expect is_allowed(caller, gathering(), db => put_ask(edit db, guest_id: asker))
    == (caller == "gil" and asker == "gil")
}

test "an ask is dated now, from a guest with fewer than three, about a project of theirs" {
  expect not is_allowed("gil", gathering(), db => put_ask(edit db, age: 1s))
  expect not is_allowed("gil", db => put_ask(edit db))
  expect not is_allowed("gil", gathering(), db => put_ask(edit db, "dune", ids: "ann"))
  expect not is_allowed("gil", gathering(), db => put_ask(edit db, "none", ids: "ann"))
}

test "an ask is of just the members on the team, and there has to be one" {
  var before = gathering()
  mark_as_left(edit before, "cy")
  ids = each("ann bo", "ann", "ann bo cy", "ann bo gil", "ann bo cora")
  expect is_allowed("gil", before, db => put_ask(edit db, ids: ids)) == (ids == "ann bo")
  put_project(edit before, "atlas", ["cy", "gil"])
  expect not is_allowed("gil", before, db => put_ask(edit db, ids: ""))
}

test "an ask is never changed, and only goes with its project" {
  var before = gathering()
  put_ask(edit before, age: 1h)
  expect not is_allowed("gil", before, db => put_ask(edit db))
  is_deleted = each(false, true)
  is_saved = is_allowed("cora", before, db => {
    db.asks.remove(("atlas", "gil"))
    if is_deleted { db.projects.remove("atlas") }
  })

  expect is_saved == is_deleted
}

test "only its author raises or withdraws a concern" {
  (caller, held) = (each("cora", "ann", "bo", "gil"), with_anns_concern())
  expect is_allowed(caller, db => put_concern(edit db, "gil", "ann")) == (caller == "ann")
  expect is_allowed(caller, held, db => db.concerns.remove(("gil", "1"))) == (caller == "ann")
  expect is_allowed(caller, held, db => put_concern(edit db, "gil", caller)) == (caller == "ann")
}

test "a concern is from a member, and about a guest" {
  expect not is_allowed("gil", db => put_concern(edit db, "gil", "gil"))
  expect not is_allowed("ann", db => put_concern(edit db, "bo", "ann"))
}

// Changes are made at the epoch, so this begins just then unless it has an age.
fn notice_for(length: Duration, given_by: Str = "cora", age: Duration = 0s) -> Notice {
  given_at = Moment.epoch() - age
  Notice { id: "1", vouches: [], given_by, given_at, ends_at: given_at + length }
}

fn with_notice(notice: Notice) -> State {
  var db = sample()
  db.notices.put("gil", notice)
  db
}

test "only a coordinator gives or cancels a notice" {
  (caller, noticed) = (each("cora", "ann", "gil"), with_notice(notice_for(72h)))
  expect is_allowed(caller, db => db.notices.put("gil", notice_for(72h, given_by: caller)))
    == (caller == "cora")
  expect is_allowed(caller, noticed, db => db.notices.remove("gil")) == (caller == "cora")
}

test "a notice is in its giver's name, and runs for 3 to 30 days from when it's given" {
  expect is_allowed("cora", db => db.notices.put("gil", notice_for(720h)))
  unfair = each(
    notice_for(72h - 1s),
    notice_for(720h + 1s),
    notice_for(168h, age: 1s),
    notice_for(168h, given_by: "ann"),
    Notice { ..notice_for(168h), has_ended: true },
  )
  expect not is_allowed("cora", db => db.notices.put("gil", unfair))
}

test "notice is only given of a guest with three vouches and no open concern" {
  var short = sample()
  mark_as_left(edit short, each("gil", "bo"))
  for before in [short, with_anns_concern(), with_gil_admitted()] {
    expect not is_allowed("cora", before, db => db.notices.put("gil", notice_for(72h)))
  }
}

test "a member's change ends a notice only if it leaves the guest with fewer than three" {
  cited = each("atlas", "birch")
  var before = with_notice(notice_for(72h))
  for id in ["bo", "cy"] { put_vouch(edit before, "gil", id, ["birch", "coral"]) }
  is_saved = is_allowed("ann", before, db => {
    put_vouch(edit db, "gil", "ann", [cited])
    db.notices.remove("gil")
  })

  expect is_saved == (cited == "birch")
}

test "a notice is never replaced, and nothing moves its end" {
  notice = notice_for(168h)
  changed = each(notice_for(72h), notice_for(720h), Notice { ..notice, id: "2" })
  expect not is_allowed("cora", with_notice(notice), db => db.notices.put("gil", changed))
}

test "a notice is only marked as ended once it has" {
  age = each(72h - 1s, 72h)
  notice = notice_for(72h, age: age)
  marked = Notice { ..notice, has_ended: true }
  expect is_allowed("", with_notice(notice), db => db.notices.put("gil", marked)) == (age == 72h)
}

test "only members are due mail, about a notice as it's given" {
  (reader, notice_id) = (each("ann", "gil"), each("1", "2"))
  is_saved = is_allowed("cora", db => {
    db.notices.put("gil", notice_for(72h))
    db.unmailed.put(("gil", reader), notice_id)
  })

  expect is_saved == (reader == "ann" and notice_id == "1")
  expect not is_allowed("cora", ready(), db => db.unmailed.put(("gil", "ann"), "1"))
}

test "no caller can clear the warning about mail while its notice stands" {
  var before = ready()
  before.unmailed.put(("gil", "ann"), "1")
  caller = each("", "cora", "ann")
  expect is_allowed(caller, before, db => db.unmailed.remove(("gil", "ann"))) == (caller == "")
}

test "only a coordinator admits a guest" {
  caller = each("cora", "ann", "gil")
  expect is_allowed(caller, ready(), db => admit_gil(edit db)) == (caller == "cora")
}

test "an admission takes three real vouches, with no member or project in it twice" {
  pairs = each(
    "ann:atlas bo:birch",
    "ann:atlas bo:birch ann:coral",
    "ann:atlas bo:birch cy:birch",
    "ann:dune bo:birch cy:coral",
    "cora:atlas bo:birch cy:coral",
  )
  expect not is_allowed("cora", ready(), db => admit_gil(edit db, pairs))
}

test "an admission can't be of someone who has left, or rest on their vouch" {
  var before = ready()
  mark_as_left(edit before, each("gil", "bo"))
  expect not is_allowed("cora", before, db => admit_gil(edit db))
}

test "nobody is admitted while a concern about them is open" {
  var before = ready()
  put_concern(edit before, "gil", "ann")
  expect not is_allowed("cora", before, db => admit_gil(edit db))
}

test "nobody is admitted before the end of a notice, even one that's marked as ended" {
  running = Notice { ..notice_for(72h, age: 72h - 1s), has_ended: each(false, true) }
  for before in [sample(), with_notice(running)] {
    expect not is_allowed("cora", before, db => admit_gil(edit db))
  }
}

test "an admission's record has the notice that was given" {
  recorded = each(none, some(Notice { ..notice_for(96h, age: 96h), has_ended: true }))
  expect not is_allowed("cora", ready(), db => {
    admit_gil(edit db)
    _ = db.admissions.update("gil", admission => { admission.notice = recorded })
  })
}

test "the record of an admission is never changed, and nor are its vouches" {
  before = with_gil_admitted()
  expect not is_allowed("cora", before, db => db.admissions.remove("gil"))
  expect not is_allowed("cora", before, db => admit_gil(edit db, "bo:atlas ann:birch cy:coral"))
  expect not is_allowed("ann", before, db => db.vouches.remove(("gil", "ann")))
}

test "a guest never becomes a founder, and none is invited after the first admission" {
  expect is_allowed("cora", db => db.people.put("di", person(:founder)))
  expect not is_allowed("cora", db => db.people.put("gil", person(:founder)))
  expect not is_allowed("cora", with_gil_admitted(), db => db.people.put("di", person(:founder)))
}

test "the server's settings can add a coordinator, even after the first admission" {
  var before = with_gil_admitted()
  before.people.remove("cora")
  expect is_allowed("cora", before, db => db.people.put("cora", person(:founder)))
  expect not is_allowed("di", before, db => db.people.put("di", person(:founder)))
}

test "only a member can be made a coordinator" {
  (invited_as, has_left) = (each(InvitedAs.all), each(false, true))
  var db = sample(), tx = saved_state.fake_tx("cora", Moment.epoch(), roles.coordinator)
  di = members.add_account(edit tx, "di", members.no_password(), state.database)
  db.people.put(di.id, Person { ..person(invited_as), has_left })
  members.set_role(edit tx, di.id, roles.coordinator, members.allowed_by_app(), state.database)
  saved_state.run_rules(db, db, edit tx)
  expect (tx.broken_rule is none) == (invited_as is :founder and not has_left)
}

test "only a coordinator says who is a coordinator" {
  (callers_role, given) =
    (each(roles.ordinary, roles.coordinator), each(roles.ordinary, roles.coordinator))
  var db = sample(), tx = saved_state.fake_tx("ann", Moment.epoch(), callers_role)
  di = members.add_account(edit tx, "di", members.no_password(), state.database)
  db.people.put(di.id, person(:founder))
  members.set_role(edit tx, di.id, given, members.allowed_by_app(), state.database)
  saved_state.run_rules(db, db, edit tx)
  expect (tx.broken_rule is none) == (callers_role == roles.coordinator)
}

test "nobody leaves, or comes back, as a coordinator" {
  (had_left, has_left) = (each(false, true), each(false, true))
  role = each(roles.ordinary, roles.coordinator)
  var before = sample(), tx = saved_state.fake_tx("cora", Moment.epoch(), roles.coordinator)
  di = members.add_account(edit tx, "di", members.no_password(), state.database)
  members.set_role(edit tx, di.id, role, members.allowed_by_app(), state.database)
  before.people.put(di.id, Person { ..person(:founder), has_left: had_left })
  var after = copy before
  after.people.put(di.id, Person { ..person(:founder), has_left })
  expect leaving_ends_the_role(before, after, tx.members)
    == (had_left == has_left or role == roles.ordinary)

  saved_state.run_rules(before, after, edit tx)
  expect (tx.broken_rule is none) == (role == roles.ordinary or not (had_left or has_left))
}
