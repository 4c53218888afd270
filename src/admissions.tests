import tasks
import server/scenarios
import ./account
import ./concerns
import ./helpers {
  Actor, admitting, coordinator, founder, guest, invitation, project_of, serve_notice, signed_in,
  studio, working_coordinator,
}
import ./main { play }
import ./roll

with scenarios

fn is_member(asker: Actor) -> Bool { asker.send(Server.account.me()).is_member }

test "the coordinator admits a guest who has three, and they can then vouch for others" {
  play(() => {
    (our, cora, hana) = (studio(), coordinator(), guest("Hana"))
    our.make_ready()
    call = admitting(our.gil)
    for other in [our.ann, our.gil] { expect other.send(call) fails e and e.kind is :forbidden }
    expect not is_member(our.gil)

    cora.send(call)
    expect is_member(our.gil)
    expect cora.send(call) fails e and e.message == "Gil is already a member."
    our.gil.vouch(hana, [project_of("Dune", [our.gil.id, hana.id])])
    expect cora.send(Server.admissions.readiness(hana.id)).counted.size == 1
  })
}

test "a coordinator's own vouch counts as one of the three" {
  play(() => {
    (our, cora) = (studio(), working_coordinator())
    our.ann.vouch(our.gil, [our.atlas])
    our.bo.vouch(our.gil, [our.birch])
    cora.vouch(our.gil, [project_of("Dune", [cora.id, our.gil.id])])
    serve_notice(our.gil)
    cora.send(admitting(our.gil))
    expect is_member(our.gil)
  })
}

test "one close team can't admit a friend" {
  play(() => {
    our = studio()
    for member in [our.ann, our.bo, our.cy] { member.vouch(our.gil, [our.atlas, our.birch]) }
    expect coordinator().send(admitting(our.gil)) fails e
      and e.message == "Gil wasn't admitted, because they have 2 of the 3 separate vouches."
  })
}

test "admission waits for every concern to be withdrawn, and the new member can't read them" {
  play(() => {
    (our, cora) = (studio(), coordinator())
    our.make_ready()
    call = admitting(our.gil)
    ids = ["Late.", "Curt."].map(text => our.ann.send(Server.concerns.raise(our.gil.id, text)))
    for id in ids {
      expect cora.send(call) fails e
        and e.message == "Gil wasn't admitted, because a member has an open concern."
      our.ann.send(Server.concerns.withdraw(our.gil.id, id))
    }

    cora.send(call)
    expect our.gil.send(Server.concerns.about(our.gil.id)).is_empty()
  })
}

test "a concern holds up admission after its author leaves, until they return to withdraw it" {
  play(() => {
    (our, cora, di) = (studio(), coordinator(), founder("Di"))
    our.make_ready()
    concern_id = di.send(Server.concerns.raise(our.gil.id, "Late."))
    cora.send(Server.roll.set_left(di.id, true))
    expect cora.send(admitting(our.gil)) fails e
      and e.message == "Gil wasn't admitted, because a member has an open concern."

    cora.send(Server.roll.set_left(di.id, false))
    signed_in("Di").send(Server.concerns.withdraw(our.gil.id, concern_id))
    cora.send(admitting(our.gil))
    expect is_member(our.gil)
  })
}

test "when a concern and an admission race, exactly one of them is saved" {
  play(() => {
    (our, cora) = (studio(), coordinator())
    our.make_ready()
    (admission, concern) = (admitting(our.gil), Server.concerns.raise(our.gil.id, "Wait."))
    simulate(only: [], () => {
      replies = tasks.map_index(2, i => {
        if i == 0 { cora.post_call(admission) } else { our.ann.client.post_call(concern) }
      })

      (is_admitted, is_raised) = (replies[0].status() == 200, replies[1].status() == 200)
      expect is_admitted != is_raised and is_member(our.gil) == is_admitted
      expect cora.send(Server.concerns.about(our.gil.id)).is_empty() == is_admitted
    })
  })
}

test "a concern that was reported as saved stops an admission, whatever befalls the server" {
  play(() => {
    (our, cora) = (studio(), coordinator())
    our.make_ready()
    reply = simulate(() => our.ann.client.post_call(Server.concerns.raise(our.gil.id, "Wait.")))
    if reply.end is :status(200) {
      expect cora.send(admitting(our.gil)) fails e and e.message.contains("open concern")
    }
  })
}

test "nobody is admitted on a different three from those that the coordinator saw" {
  play(() => {
    (our, cora) = (studio(), coordinator())
    our.make_ready()
    stale_call = admitting(our.gil)
    our.ann.vouch(our.gil, [project_of("Dune", [our.ann.id, our.gil.id])])
    expect cora.send(stale_call) fails e and e.code == "changed_elsewhere"
    cora.send(admitting(our.gil))
  })
}

test "a guest who has left can't be admitted" {
  play(() => {
    (our, cora) = (studio(), coordinator())
    our.make_ready()
    cora.send(Server.roll.set_left(our.gil.id, true))
    expect cora.send(admitting(our.gil)) fails e and e.message == "Gil has left the collective."
  })
}

test "after the first admission, nobody comes in as a founding member" {
  play(() => {
    (our, cora) = (studio(), coordinator())
    our.make_ready()
    cora.send(admitting(our.gil))
    expect cora.send(Server.roll.invite(invitation("Di", :founder))) fails e
      and e.message.contains("Invite them as a guest")
    _ = cora.send(Server.roll.invite(invitation("Di", :guest)))
  })
}
