import server/access_test { Customer }
import server/scenarios { anonymous }
import server/two_worlds
import ./helpers { admitting, coordinator, founder, guest, invitation, project_of, studio }
import ./main { play }
import ./roll { Invitation }
import ./concerns

with scenarios

// Members all work on the same rows, so this is a test of the roles. It finds each export by
// itself, and so it covers any that's added later.
test "each export refuses those that it isn't for" {
  set_time_limit(5m)
  access_test.run(play, set_up, [:shared("/*")])
}

// Each role is refused everything but what's listed after `except`.
const not_for_guests = """
  /_calls/* except /_calls/account/* /_calls/reset/* /_calls/session /_calls/sign_out
  /_calls/progress/mine
  """

fn set_up(name: Str) -> Customer {
  (cora, member, visitor) = (coordinator(), founder(name), guest("guest-{name}"))
  leaver = founder("left-{name}")
  cora.send(Server.roll.set_left(leaver.id, true))
  member.vouch(visitor, [project_of("Atlas {name}", [member.id, visitor.id])])
  _ = member.send(Server.concerns.raise(visitor.id, "A worry of {name}'s"))
  Customer {
    people: [member.client],
    staff: [cora],
    staff_only: ["/_calls/roll/*"],
    refused: [(visitor.client, not_for_guests), (leaver.client, not_for_guests)],
  }
}

// This plays a scene twice, changing only the secret, and fails if any export then sends an
// outsider something different.
test "only a coordinator can tell what someone's email address is" {
  set_time_limit(5m)
  two_worlds.run(play, worlds => {
    (cora, bo, ann) = (coordinator(), founder("Bo"), invitation("Ann", :founder))
    _ = worlds.secretly_either(
      owner: cora,
      outsiders: [bo.client, anonymous()],
      () => cora.post_call(Server.roll.invite(ann)),
      () => cora.post_call(Server.roll.invite(Invitation { ..ann, email: "amy@example.com" })),
    )
  })
}

test "no guest can tell that a concern has been raised" {
  set_time_limit(5m)
  two_worlds.run(play, worlds => {
    (our, hana) = (studio(), guest("Hana"))
    our.give_three_vouches()
    _ = worlds.secretly(
      owner: our.ann.client,
      outsiders: [our.gil.client, hana.client, anonymous()],
      () => our.ann.client.post_call(Server.concerns.raise(our.gil.id, "Missed two handovers.")),
    )
    for outsider in [our.gil, hana] { _ = outsider.client.post_call(admitting(our.gil)) }
    _ = project_of("Dune", [our.gil.id, founder("Di").id])
  })
}
