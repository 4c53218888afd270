import tasks
import server/scenarios { anonymous, checkpoint, day, wait }
import ./account
import ./concerns
import ./earlier_release { earlier_data }
import ./helpers {
  Actor, admitting, coordinator, founder, guest, invitation, mailed_code, project_of, readers,
  set_team, signed_in, studio, working_coordinator,
}
import ./main { play }
import ./people
import ./projects { Details }
import ./reset

with scenarios

test "a founder is a member at once, and a guest isn't" {
  play(() => {
    expect founder("Ann").send(Server.account.me()).is_member
    expect not guest("Gil").send(Server.account.me()).is_member
  })
}

// The access test can't try this, since its set-up has already admitted someone.
test "while founders can still be invited, only a coordinator can invite one" {
  play(() => {
    for caller in [founder("Ann"), guest("Gil")] {
      expect caller.send(Server.roll.invite(invitation("Di", :founder))) fails e
        and e.kind is :forbidden
    }
  })
}

test "a second invitation can't turn a guest into a founder" {
  play(() => {
    cora = coordinator()
    _ = cora.send(Server.roll.invite(invitation("Gil", :guest)))
    expect cora.send(Server.roll.invite(invitation("Gil", :founder))) fails e
      and e.message == "Gil has already been invited at that address."
  })
}

test "inviting someone again ends their old link" {
  play(() => {
    (cora, start) = (coordinator(), checkpoint())
    id = cora.send(Server.roll.invite(invitation("Gil", :guest)))
    (old_code, since) = (mailed_code("Gil", start), checkpoint())
    cora.send(Server.roll.invite_again(id))
    expect anonymous().send(Server.reset.set_password(old_code, "a-password")) fails _
    anonymous().send(Server.reset.set_password(mailed_code("Gil", since), "a-password"))

    expect cora.send(Server.roll.invite_again(id)) fails e
      and e.message == "They've already accepted their invitation."
    expect cora.send(Server.roll.delete_invitation(id)) fails e and e.code == "in_use"
  })
}

test "an invitation runs out after a week, and a new one still works" {
  play(() => {
    start = checkpoint()
    id = coordinator().send(Server.roll.invite(invitation("Gil", :guest)))
    old_code = mailed_code("Gil", start)
    wait(day * 8)
    expect anonymous().send(Server.reset.set_password(old_code, "a-password")) fails e
      and e.message.contains("expired")

    since = checkpoint()
    coordinator().send(Server.roll.invite_again(id))
    anonymous().send(Server.reset.set_password(mailed_code("Gil", since), "a-password"))
  })
}

test "with a relay but no sender, whatever would mail a link is refused" {
  play(() => {
    inviting = checkpoint()
    dev_id = coordinator().send(Server.roll.invite(invitation("Dev", :founder)))
    expect readers(inviting) == ["dev"]

    since = checkpoint()
    scenarios.start(["MAIL_FROM="])
    (cora, no_mail) = (coordinator(), "This site can't send email yet.")
    expect cora.send(Server.roll.invite(invitation("Jo", :guest))) fails e and e.message == no_mail
    expect cora.send(Server.roll.invite_again(dev_id)) fails e and e.message == no_mail
    expect anonymous().send(Server.reset.send_link("cora@example.com")) fails e
      and e.message == no_mail
    expect cora.send(Server.people.list()).map(it => Text(it.profile.name))
      == ["Coordinator", "Dev"]
    expect readers(since).is_empty()
  })
}

test "a guest can't be made a coordinator" {
  play(() => {
    expect coordinator().send(Server.roll.set_coordinator(guest("Gil").id, true)) fails e
      and e.message == "Only a member can be a coordinator."
  })
}

test "a member keeps the roll only while they're a coordinator, and can't change their own place" {
  play(() => {
    (cora, ann) = (coordinator(), founder("Ann"))
    cora.send(Server.roll.set_coordinator(ann.id, true))
    _ = ann.send(Server.roll.invite(invitation("Gil", :guest)))
    expect ann.send(Server.roll.set_left(ann.id, true)) fails e and e.kind is :forbidden
    expect ann.send(Server.roll.set_coordinator(ann.id, false)) fails e and e.kind is :forbidden

    cora.send(Server.roll.set_coordinator(ann.id, false))
    expect ann.send(Server.roll.invite(invitation("Hana", :guest))) fails e and e.kind is :forbidden
  })
}

test "someone who has left is signed out until they're brought back" {
  play(() => {
    (cora, ann) = (coordinator(), founder("Ann"))
    cora.send(Server.roll.set_left(ann.id, true))
    expect ann.send(Server.account.me()) fails e and e.kind is :signed_out
    expect anonymous().send(Server.account.sign_in("ann@example.com", "a-password")) fails _
    cora.send(Server.roll.set_left(ann.id, false))
    expect signed_in("Ann").send(Server.account.me()).is_member
  })
}

test "a coordinator who is brought back to withdraw a concern is an ordinary member" {
  play(() => {
    (our, cora) = (studio(), working_coordinator())
    our.give_three_vouches()
    cora.send(Server.roll.set_coordinator(our.ann.id, true))
    concern_id = our.ann.send(Server.concerns.raise(our.gil.id, "Late."))
    cora.send(Server.roll.set_left(our.ann.id, true))
    cora.send(Server.roll.set_left(our.ann.id, false))
    expect cora.send(Server.concerns.about(our.gil.id)).map(it => it.id) == [concern_id]

    ann = signed_in("Ann")
    ann.send(Server.concerns.withdraw(our.gil.id, concern_id))
    expect ann.send(Server.roll.set_left(cora.id, true)) fails e and e.kind is :forbidden
    expect ann.send(Server.people.list()).all(it => it.email is none)
    expect ann.send(Server.roll.invite(invitation("Hana", :guest))) fails e and e.kind is :forbidden
    expect ann.send(Server.projects.record(Details { title: "Dune", year: 2026 })) fails e
      and e.kind is :forbidden
    expect ann.send(admitting(our.gil)) fails e and e.kind is :forbidden
  })
}

type RollStep = appoint | demote | leave | bring_back

// Any step may come from a screen that's out of date, so this tries every order of three. It starts
// from an account that has a coordinator's role, and compares with what the steps should leave.
fn try_steps_on(id: Str, has_left: Bool) {
  cora = coordinator()
  var is_here = not has_left, is_appointed = not has_left
  for _ in 0..3 {
    step = each(RollStep.all)
    reply = cora.post_call(match step {
      :appoint | :demote => Server.roll.set_coordinator(id, step is :appoint)
      :leave | :bring_back => Server.roll.set_left(id, step is :leave)
    })

    expect (reply.status() == 200) == (is_here or step is not :appoint)
    match step {
      :appoint => is_appointed = is_here
      :demote => is_appointed = false
      :leave => (is_here, is_appointed) = (false, false)
      :bring_back => is_here = true
    }

    entry = cora.send(Server.people.one(id))
    expect (entry.standing is :member) == is_here
    if is_here { expect entry.is_coordinator == is_appointed }
  }
}

test "someone is a coordinator just if they've been appointed, and not left or been demoted since" {
  set_time_limit(2m)
  play(() => {
    ann = founder("Ann")
    coordinator().send(Server.roll.set_coordinator(ann.id, true))
    try_steps_on(ann.id, false)
  })
}

test "someone who left as a coordinator under an earlier release is only one if appointed again" {
  set_time_limit(2m)
  earlier_release.play(earlier_data, () => try_steps_on(earlier_release.id_of("Ann"), true))
}

test "a link that was mailed before someone left doesn't let them back in" {
  play(() => {
    (cora, since) = (coordinator(), checkpoint())
    id = cora.send(Server.roll.invite(invitation("Ann", :founder)))
    code = mailed_code("Ann", since)
    cora.send(Server.roll.set_left(id, true))
    expect anonymous().send(Server.reset.set_password(code, "a-password")) fails _
    expect anonymous().send(Server.account.sign_in("ann@example.com", "a-password")) fails _
    expect cora.send(Server.roll.invite_again(id)) fails e
      and e.message == "They've left, so bring them back first."
  })
}

test "an invitation can't be deleted once there's a vouch for that guest, even one that has lapsed" {
  play(() => {
    (cora, ann) = (coordinator(), founder("Ann"))
    gil = Actor {
      id: cora.send(Server.roll.invite(invitation("Gil", :guest))),
      client: anonymous(),
    }

    atlas = project_of("Atlas", [ann.id, gil.id])
    ann.vouch(gil, [atlas])
    set_team(atlas, [ann.id])
    expect cora.send(Server.roll.delete_invitation(gil.id)) fails e
      and e.message.contains("already in the collective's records")
  })
}

test "when two coordinators remove each other at once, exactly one is left" {
  play(() => {
    (cora, ann) = (coordinator(), founder("Ann"))
    cora_id = cora.send(Server.people.list()).filter(it => it.is_me)[0].id
    cora.send(Server.roll.set_coordinator(ann.id, true))
    (rivals, ids) = ([cora, ann.client], [cora_id, ann.id])
    is_demotion = each(false, true)
    simulate(only: [], () => {
      replies = tasks.map_index(2, i => {
        other_id = ids[1 - i]
        rivals[i].post_call(
          if is_demotion {
            Server.roll.set_coordinator(other_id, false)
          } else {
            Server.roll.set_left(other_id, true)
          }
        )
      })

      expect replies.count(reply => reply.status() == 200) == 1
      for i, rival in rivals {
        is_coordinator = rival.post_call(Server.roll.is_founding()).status() == 200
        expect is_coordinator == (replies[i].status() == 200)
      }
    })
  })
}

test "the server's settings add a coordinator at a new address, but never promote a guest" {
  play(() => {
    gil = guest("Gil")
    scenarios.start(["ADMIN_EMAIL=gil@example.com"])
    still = gil.send(Server.account.me())
    expect not still.is_member and not still.is_coordinator

    scenarios.start(["ADMIN_EMAIL=di@example.com"])
    added = signed_in("Di").send(Server.account.me())
    expect added.is_member and added.is_coordinator
  })
}

test "the server's settings don't give the role back to a first coordinator who has left" {
  play(() => {
    (cora, ann) = (working_coordinator(), founder("Ann"))
    cora.send(Server.roll.set_coordinator(ann.id, true))
    ann.send(Server.roll.set_left(cora.id, true))
    scenarios.start([])
    ann.send(Server.roll.set_left(cora.id, false))
    scenarios.start([])
    returned = signed_in("Cora").send(Server.account.me())
    expect returned.is_member and not returned.is_coordinator
  })
}
