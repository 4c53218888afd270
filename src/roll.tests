import server/scenarios { anonymous, checkpoint, day, wait }
import ./account
import ./helpers { coordinator, founder, guest, invitation, mailed_code, signed_in }
import ./main { play }
import ./reset

with scenarios

test "a founder is a member at once, and a guest isn't" {
  play(() => {
    expect founder("Ann").send(Server.account.me()).is_member
    expect not guest("Gil").send(Server.account.me()).is_member
  })
}

test "a second invitation can't turn a guest into a founder" {
  play(() => {
    cora = coordinator()
    _ = cora.send(Server.roll.invite(invitation("Gil", :guest)))
    expect cora.send(Server.roll.invite(invitation("Gil", :founder))) fails e
      and e.message == "Gil has already been invited at that address."
  })
}

test "inviting someone again ends their old link" {
  play(() => {
    (cora, start) = (coordinator(), checkpoint())
    id = cora.send(Server.roll.invite(invitation("Gil", :guest)))
    (old_code, since) = (mailed_code("Gil", start), checkpoint())
    cora.send(Server.roll.invite_again(id))
    expect anonymous().send(Server.reset.set_password(old_code, "a-password")) fails _
    anonymous().send(Server.reset.set_password(mailed_code("Gil", since), "a-password"))

    expect cora.send(Server.roll.invite_again(id)) fails e
      and e.message == "They've already accepted their invitation."
    expect cora.send(Server.roll.delete_invitation(id)) fails e and e.code == "in_use"
  })
}

test "an invitation runs out after a week, and a new one still works" {
  play(() => {
    start = checkpoint()
    id = coordinator().send(Server.roll.invite(invitation("Gil", :guest)))
    old_code = mailed_code("Gil", start)
    wait(day * 8)
    expect anonymous().send(Server.reset.set_password(old_code, "a-password")) fails e
      and e.message.contains("expired")

    since = checkpoint()
    coordinator().send(Server.roll.invite_again(id))
    anonymous().send(Server.reset.set_password(mailed_code("Gil", since), "a-password"))
  })
}

test "a guest can't be made a coordinator" {
  play(() => {
    expect coordinator().send(Server.roll.set_coordinator(guest("Gil").id, true)) fails e
      and e.message == "Only a member can be a coordinator."
  })
}

test "a member keeps the roll only while they're a coordinator, and can't change their own place" {
  play(() => {
    (cora, ann) = (coordinator(), founder("Ann"))
    cora.send(Server.roll.set_coordinator(ann.id, true))
    _ = ann.send(Server.roll.invite(invitation("Gil", :guest)))
    expect ann.send(Server.roll.set_left(ann.id, true)) fails e and e.kind is :forbidden
    expect ann.send(Server.roll.set_coordinator(ann.id, false)) fails e and e.kind is :forbidden

    cora.send(Server.roll.set_coordinator(ann.id, false))
    expect ann.send(Server.roll.invite(invitation("Hana", :guest))) fails e and e.kind is :forbidden
  })
}

test "someone who has left is signed out until they're brought back" {
  play(() => {
    (cora, ann) = (coordinator(), founder("Ann"))
    cora.send(Server.roll.set_left(ann.id, true))
    expect ann.send(Server.account.me()) fails e and e.kind is :signed_out
    expect anonymous().send(Server.account.sign_in("ann@example.com", "a-password")) fails _
    cora.send(Server.roll.set_left(ann.id, false))
    expect signed_in("Ann").send(Server.account.me()).is_member
  })
}
