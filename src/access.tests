import calls { Edit }
import server/access_test { Customer }
import server/scenarios { anonymous, set_peer, wait }
import server/two_worlds
import ./helpers {
  Actor, admitting, coordinator, founder, guest, invitation, project_of, serve_notice, signed_in,
  studio, vouching,
}
import ./main { play }
import ./roll { Invitation }
import ./asks
import ./concerns
import ./notices
import ./people
import ./vouches { Backing }

with scenarios

// Members all work on the same rows, so this is a test of the roles. It finds each export by
// itself, and so it covers any that's added later.
test "each export refuses those that it isn't for" {
  set_time_limit(5m)
  access_test.run(play_with_founders, set_up, [:shared("/*")])
}

// Each role is refused everything but what's listed after `except`.
const not_for_guests = """
  /_calls/* except /_calls/account/* /_calls/reset/* /_calls/session /_calls/sign_out
  /_calls/progress/mine /_calls/board/cards /_calls/asks/ask
  """

const founders: [Str] = ["Ann", "Bo", "Cy"]

fn play_with_founders(scene: fn()) {
  play(() => {
    for name in founders { _ = founder(name) }
    scene()
  })
}

// Takes someone the whole way from an invitation to being a member.
fn admitted(name: Str) -> Actor {
  (cora, newcomer) = (coordinator(), guest(name))
  for entry in cora.send(Server.people.list()).filter(it => founders.has(it.profile.name)) {
    voucher = Actor { id: entry.id, client: signed_in(entry.profile.name) }
    voucher.vouch(newcomer, [
      project_of("{name} and {entry.profile.name}", [voucher.id, newcomer.id]),
    ])
  }

  serve_notice(newcomer)
  cora.send(admitting(newcomer))
  newcomer
}

fn set_up(name: Str) -> Customer {
  (cora, member) = (coordinator(), admitted(name))
  (candidate, leaver) = (guest("guest-{name}"), admitted("left-{name}"))
  cora.send(Server.roll.set_left(leaver.id, true))
  member.vouch(candidate, [project_of("Atlas {name}", [member.id, candidate.id])])
  _ = member.send(Server.concerns.raise(candidate.id, "A worry of {name}'s"))
  Customer {
    people: [member.client],
    staff: [cora],
    staff_only: [
      "/_calls/roll/*",
      "/_calls/admissions/admit",
      "/_calls/notices/*",
      "/_calls/projects/record",
      "/_calls/projects/correct",
      "/_calls/projects/delete",
      "/_calls/projects/team_choices",
    ],
    refused: [(candidate.client, not_for_guests), (leaver.client, not_for_guests)],
  }
}

// This plays a scene twice, changing only the secret, and fails if any export then sends an
// outsider something different.
test "only a coordinator can tell what someone's email address is" {
  set_time_limit(5m)
  two_worlds.run(play, worlds => {
    (cora, bo, ann) = (coordinator(), founder("Bo"), invitation("Ann", :founder))
    _ = worlds.secretly_either(
      owner: cora,
      outsiders: [bo.client, anonymous()],
      () => cora.post_call(Server.roll.invite(ann)),
      () => cora.post_call(Server.roll.invite(Invitation { ..ann, email: "amy@example.com" })),
    )

    // The test can't make up the arguments for these calls.
    gil = guest("Gil")
    bo.vouch(gil, [project_of("Atlas", [bo.id, gil.id])])
    _ = bo.client.post_call(admitting(gil))
    _ = bo.client.post_call(Server.notices.give(gil.id, 7))
    _ = bo.client.post_call(Server.notices.cancel(gil.id, "1"))
  })
}

test "no guest can tell that a concern has been raised" {
  set_time_limit(5m)
  two_worlds.run(play, worlds => {
    (our, hana) = (studio(), guest("Hana"))
    our.give_three_vouches()
    _ = worlds.secretly(
      owner: our.ann.client,
      outsiders: [our.gil.client, hana.client, anonymous()],
      () => our.ann.client.post_call(Server.concerns.raise(our.gil.id, "Missed two handovers.")),
    )
    for outsider in [our.gil, hana] { _ = outsider.client.post_call(admitting(our.gil)) }
    _ = project_of("Dune", [our.gil.id, founder("Di").id])
    ask_for_vouches([our.gil, hana], our.ann)
  })
}

test "no guest can tell that notice has been given, or that it has ended" {
  set_time_limit(5m)
  has_ended = each(false, true)
  two_worlds.run(play, worlds => {
    (our, cora, hana) = (studio(), coordinator(), guest("Hana"))
    our.give_three_vouches()
    giving = Server.notices.give(our.gil.id, 3)
    _ = worlds.secretly(
      owner: cora,
      outsiders: [our.gil.client, hana.client, anonymous()],
      () => cora.post_call(giving),
    )
    if has_ended { wait(73h, jumps: 3) }
    (cancelling, deleting) =
      (Server.notices.cancel(our.gil.id, "1"), Server.roll.delete_invitation(our.gil.id))
    for call in [giving, cancelling, deleting, admitting(our.gil)] {
      for outsider in [our.gil, hana] { _ = outsider.client.post_call(call) }
    }

    ask_for_vouches([our.gil, hana], our.ann)
  })
}

// Signing in is left out. Its reply is a random token, and with mail waiting in only one world, the
// two no longer draw the same random numbers.
test "no guest can tell that a notice's mail is stuck" {
  set_time_limit(5m)
  two_worlds.run(play, except: ["POST /_calls/account/sign_in"], worlds => {
    (our, cora) = (studio(), coordinator())
    our.give_three_vouches()
    set_peer("smtp", :down, optional: true)  // Only one world has mail to send.
    giving = Server.notices.give(our.gil.id, 3)
    _ = worlds.secretly(owner: cora, outsiders: [our.gil.client], () => cora.post_call(giving))
    (cancelling, deleting) =
      (Server.notices.cancel(our.gil.id, "1"), Server.roll.delete_invitation(our.gil.id))
    for call in [giving, cancelling, deleting, admitting(our.gil)] {
      _ = our.gil.client.post_call(call)
    }

    ask_for_vouches([our.gil], our.ann)
  })
}

// The test can't make up a project's handle.
fn ask_for_vouches(guests: [Actor], member: Actor) {
  _ = project_of("Fern", guests.map(it => it.id) + [member.id])
  for it in guests {
    _ = it.client.post_call(Server.asks.ask(it.own_project("Fern").handle))
  }
}

// A new member can read far more than a guest, including ids, which are made in order. So this adds
// a person and a project while the concern is open, and again once it's withdrawn.
test "a guest who is admitted can't tell that a concern about them was raised and withdrawn" {
  set_time_limit(5m)
  two_worlds.run(play, worlds => {
    (our, hana) = (studio(), guest("Hana"))
    our.make_ready()
    _ = worlds.secretly(
      owner: our.ann.client,
      outsiders: [our.gil.client],
      () => our.ann.client.post_call(Server.concerns.raise(our.gil.id, "Missed two handovers.")),
    )
    dune = project_of("Dune", [our.gil.id, hana.id, founder("Di").id])
    for concern in our.ann.send(Server.concerns.about(our.gil.id)) {
      our.ann.send(Server.concerns.withdraw(our.gil.id, concern.id))
    }

    // An id shows the time, and Ann took longer in one world. Gil's step lines the clocks up again.
    expect our.gil.vouch_count() == 3
    _ = project_of("Ember", [our.gil.id, guest("Ivo").id])
    coordinator().send(admitting(our.gil))
    our.gil.vouch(hana, [dune])
    _ = our.gil.client.post_call(admitting(hana))
  })
}

test "a guest can't tell who vouched for them, on which project, or what was said" {
  set_time_limit(5m)
  two_worlds.run(play, worlds => {
    our = studio()
    with_note = Edit.of(Backing {}, Backing { project_ids: [our.birch, our.coral], note: "Calm." })
    _ = worlds.secretly_either(
      owner: our.cy.client,
      outsiders: [our.gil.client, anonymous()],
      () => our.ann.client.post_call(vouching(our.gil, [our.atlas])),
      () => our.bo.client.post_call(Server.vouches.give(our.gil.id, with_note)),
    )
    _ = our.gil.client.post_call(admitting(our.gil))
  })
}

// Gil only shares Dune with Di, so in one world nobody is left to mail about it.
test "a guest can't tell by asking whether a member has cited the project" {
  set_time_limit(5m)
  two_worlds.run(play, worlds => {
    (our, di) = (studio(), founder("Di"))
    dune = project_of("Dune", [di.id, our.gil.id])
    _ = worlds.secretly_either(
      owner: our.cy.client,
      outsiders: [our.gil.client, anonymous()],
      () => our.ann.client.post_call(vouching(our.gil, [our.atlas])),
      () => di.client.post_call(vouching(our.gil, [dune])),
    )
    for title in ["Atlas", "Dune"] { our.gil.ask(title) }
    _ = our.gil.client.post_call(admitting(our.gil))
  })
}

// For tests that read a State without starting a server.
pub fn some_member() -> Member { Member { id: "reader", is_coordinator: false } }
