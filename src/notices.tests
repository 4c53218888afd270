import tasks
import server/scenarios { day, wait }
import ./helpers { Setback, collective, notice_of, project_of }
import ./concerns
import ./main { play }
import ./roll

with scenarios

test "notice is for 3 to 30 days, by a coordinator, of a guest with three vouches and no concern" {
  play(() => {
    our = collective()
    for days in [2, 31] {
      body = "\{\"guest_id\": \"{our.gil.id}\", \"days\": {days}}"
      reply = our.cora.client.post("/_calls/notices/give", body)
      expect reply.status() == 400 and reply.text_at("message") == "Choose from 3 to 30 days."
    }

    expect our.cora.send(Server.notices.give(our.hana.id, 7)) fails e
      and e.message == "Notice wasn't given, because Hana has 2 of the 3 separate vouches."
    expect our.cora.send(Server.notices.give(our.ann.id, 7)) fails e
      and e.message == "Ann is already a member."
    for other in [our.bo, our.gil] {
      expect other.send(Server.notices.give(our.gil.id, 7)) fails e and e.kind is :forbidden
    }

    concern_id = our.bo.send(Server.concerns.raise(our.gil.id, "Late."))
    expect our.cora.send(Server.notices.give(our.gil.id, 7)) fails e
      and e.message == "Notice wasn't given, because a member has an open concern about Gil."
    our.bo.send(Server.concerns.withdraw(our.gil.id, concern_id))

    for (days, length) in [(3, 72h), (30, 720h)] {
      expect notice_of(our.gil) is none
      notice = our.give_notice(days)
      expect notice.ends_at - notice.given_at == length and notice.given_by == "Cora"
      our.cora.send(Server.notices.cancel(our.gil.id, notice.id))
    }
  })
}

test "when two coordinators give notice at once, exactly one is saved" {
  play(() => {
    our = collective()
    dev = our.dev_as_coordinator()
    simulate(only: [], () => {
      replies = tasks.map_index(2, i => {
        giver = if i == 0 { our.cora } else { dev }
        giver.client.post_call(Server.notices.give(our.gil.id, if i == 0 { 7 } else { 3 }))
      })

      is_coras = replies[0].status() == 200
      expect replies[if is_coras { 1 } else { 0 }].contains("already been given notice about Gil.")
      expect notice_of(our.gil) is some(notice)
        and notice.given_by == (if is_coras { "Cora" } else { "Dev" })
        and notice.ends_at - notice.given_at == (if is_coras { 168h } else { 72h })
    })
  })
}

test "any coordinator can cancel a notice, but never a later one than they saw" {
  play(() => {
    our = collective()
    dev = our.dev_as_coordinator()
    cancelling_first = Server.notices.cancel(our.gil.id, our.give_notice(7).id)
    expect our.bo.send(cancelling_first) fails e and e.kind is :forbidden
    dev.send(cancelling_first)
    expect our.cora.send(cancelling_first) fails e
      and e.message == "That notice has already been cancelled, or has lapsed."

    dev.send(Server.notices.give(our.gil.id, 3))
    second = notice_of(our.gil)
    expect our.cora.send(cancelling_first) fails e and e.message.contains("a later notice")
    our.cora.send(Server.roll.set_left(dev.id, true))
    expect notice_of(our.gil) == second and second?.given_by == "Dev"
  })
}

test "a notice lapses for good at any setback, before or after its end" {
  play(() => {
    our = collective()
    _ = our.give_notice(7)
    wait(day * each(6, 8))
    our.lose_and_regain(each(Setback.all))
    expect notice_of(our.gil) is none

    again = our.give_notice(7)
    expect again.ends_at - again.given_at == 168h
  })
}

test "a notice stays through a change to a different three" {
  play(() => {
    our = collective()
    posters = project_of("Posters", [our.cora.id, our.gil.id])
    notice = our.give_notice(7)
    our.cora.vouch(our.gil, [posters])
    wait(day * 3)
    our.withdraw_amaras_vouch()
    expect notice_of(our.gil) == notice
  })
}

test "one guest's setback leaves another's notice standing" {
  play(() => {
    our = collective()
    our.amara.vouch(our.hana, [project_of("Posters", [our.amara.id, our.hana.id])])
    our.cora.send(Server.notices.give(our.hana.id, 7))
    _ = our.give_notice(7)
    our.withdraw_amaras_vouch()
    expect notice_of(our.gil) is none and notice_of(our.hana) is not none
  })
}
