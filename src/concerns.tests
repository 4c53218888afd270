import tasks
import test_tabs { css }
import server/scenarios { anonymous, kill, start }
import ./account
import ./earlier_release { earlier_data }
import ./helpers { coordinator, founder, guest, invitation, signed_in }
import ./main { play }
import ./roll

with scenarios

test "members see a concern, and only its author can withdraw it" {
  play(() => {
    (ann, bo, gil) = (founder("Ann"), founder("Bo"), guest("Gil"))
    id = ann.send(Server.concerns.raise(gil.id, "Missed two handovers."))
    for other in [bo.client, coordinator()] {
      expect other.send(Server.concerns.withdraw(gil.id, id)) fails e
        and e.message == "Only the member who raised a concern can withdraw it."
      shown = other.send(Server.concerns.about(gil.id))
      expect shown.map(it => "{it.author.name}: {it.text}") == ["Ann: Missed two handovers."]
      expect not shown[0].is_mine
    }

    ann.send(Server.concerns.withdraw(gil.id, id))
    expect bo.send(Server.concerns.about(gil.id)).is_empty()
    expect ann.send(Server.concerns.withdraw(gil.id, id)) fails e
      and e.message == "That concern has already been withdrawn."
  })
}

test "a guest can't read, raise or withdraw a concern, and nor can a stranger" {
  play(() => {
    (ann, gil) = (founder("Ann"), guest("Gil"))
    id = ann.send(Server.concerns.raise(gil.id, "Missed two handovers."))
    for outsider in [gil, guest("Hana")] {
      expect outsider.send(Server.concerns.about(gil.id)) fails e and e.kind is :forbidden
      expect outsider.send(Server.concerns.raise(gil.id, "No.")) fails e and e.kind is :forbidden
      expect outsider.send(Server.concerns.withdraw(gil.id, id)) fails e and e.kind is :forbidden
    }

    expect anonymous().send(Server.concerns.about(gil.id)) fails e and e.kind is :signed_out
  })
}

test "a concern can't be raised about a member" {
  play(() => {
    expect founder("Ann").send(Server.concerns.raise(founder("Bo").id, "Late.")) fails e
      and e.message == "Bo is already a member."
  })
}

test "a coordinator can't be rid of a concern by removing its author or the invitation" {
  play(() => {
    (cora, ann) = (coordinator(), founder("Ann"))
    gil_id = cora.send(Server.roll.invite(invitation("Gil", :guest)))
    _ = ann.send(Server.concerns.raise(gil_id, "Late."))
    cora.send(Server.roll.set_left(ann.id, true))
    expect cora.send(Server.roll.delete_invitation(gil_id)) fails e and e.kind is :invalid
    expect cora.send(Server.concerns.about(gil_id)).size == 1
  })
}

test "a concern is saved once, even if it's sent again after the server is killed" {
  play(() => {
    (ann, gil) = (founder("Ann"), guest("Gil"))
    same_call = ann.client.with_header("idempotency-key", "k1")
    _ = same_call.send(Server.concerns.raise(gil.id, "Late."))
    kill()
    start([])
    expect ann.send(Server.concerns.about(gil.id)).size == 1
    _ = same_call.send(Server.concerns.raise(gil.id, "Late."))
    expect ann.send(Server.concerns.about(gil.id)).size == 1
  })
}

test "concerns that are sent at once never take a member past five, or push out an earlier one" {
  play(() => {
    (bo, gil) = (founder("Bo"), guest("Gil"))
    (open_count, sent_count) = each((4, 2), (3, 4))
    earlier = List.filled_by(open_count, _ => bo.send(Server.concerns.raise(gil.id, "Late.")))
    simulate(only: [], () => {
      replies = tasks.map_index(sent_count, i => {
        bo.client.post_call(Server.concerns.raise(gil.id, "Worry {i}"))
      })

      expect replies.count(reply => reply.status() == 200) == 5 - open_count
      expect replies.all(reply => reply.status() == 200 or reply.contains("5 or more"))
      open = bo.send(Server.concerns.about(gil.id)).map(it => it.id)
      expect open.size == 5 and open[..open_count] == earlier
    })
  })
}

test "seven concerns from an earlier release stay open, and three have to go before one is added"
    with test_tabs {
  earlier_release.play(earlier_data, () => {
    coordinator().send(Server.roll.set_left(earlier_release.id_of("Ann"), false))
    for name in ["Ann", "Bo"] { earlier_release.renew_password(name) }
    (ann, bo, gil_id) = (signed_in("Ann"), signed_in("Bo"), earlier_release.id_of("Gil"))
    returned = ann.send(Server.account.me())
    expect returned.is_member and not returned.is_coordinator
    tab = ann.open_tab("/people/{gil_id}")
    expect tab.texts(css(".concern .written")) == List.filled_by(7, i => "Worry {i + 1}")

    for concern in bo.send(Server.concerns.about(gil_id))[..3] {
      expect bo.send(Server.concerns.raise(gil_id, "Worry 8")) fails e
        and e.message.starts_with("You already have 5 or more open concerns about Gil.")
      bo.send(Server.concerns.withdraw(gil_id, concern.id))
    }

    _ = bo.send(Server.concerns.raise(gil_id, "Worry 8"))
    tab.reload()
    expect tab.texts(css(".concern .written")) == List.filled_by(5, i => "Worry {i + 4}")
  })
}
