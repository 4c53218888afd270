import tasks
import test_tabs { css }
import server/scenarios { becomes_true, day, wait }
import ./helpers { Setback, collective, notice_of, project_of, sign_in_by_form }
import ./concerns
import ./main { play }
import ./roll

with scenarios, test_tabs

test "notice is for 3 to 30 days, by a coordinator, of a guest with three vouches and no concern" {
  play(() => {
    our = collective()
    for days in [2, 31] {
      body = "\{\"guest_id\": \"{our.gil.id}\", \"days\": {days}}"
      reply = our.cora.client.post("/_calls/notices/give", body)
      expect reply.status() == 400 and reply.text_at("message") == "Choose from 3 to 30 days."
    }

    expect our.cora.send(Server.notices.give(our.hana.id, 7)) fails e
      and e.message == "Notice wasn't given, because Hana has 2 of the 3 separate vouches."
    expect our.cora.send(Server.notices.give(our.ann.id, 7)) fails e
      and e.message == "Ann is already a member."
    for other in [our.bo, our.gil] {
      expect other.send(Server.notices.give(our.gil.id, 7)) fails e and e.kind is :forbidden
    }

    concern_id = our.bo.send(Server.concerns.raise(our.gil.id, "Late."))
    expect our.cora.send(Server.notices.give(our.gil.id, 7)) fails e
      and e.message == "Notice wasn't given, because a member has an open concern about Gil."
    our.bo.send(Server.concerns.withdraw(our.gil.id, concern_id))

    for (days, length) in [(3, 72h), (30, 720h)] {
      expect notice_of(our.gil) is none
      notice = our.give_notice(days)
      expect notice.ends_at - notice.given_at == length and notice.given_by == "Cora"
      our.cora.send(Server.notices.cancel(our.gil.id, notice.id))
    }
  })
}

test "when two coordinators give notice at once, exactly one is saved" {
  play(() => {
    our = collective()
    dev = our.dev_as_coordinator()
    simulate(only: [], () => {
      replies = tasks.map_index(2, i => {
        giver = if i == 0 { our.cora } else { dev }
        giver.client.post_call(Server.notices.give(our.gil.id, if i == 0 { 7 } else { 3 }))
      })

      is_coras = replies[0].status() == 200
      expect replies[if is_coras { 1 } else { 0 }].contains("already been given notice about Gil.")
      expect notice_of(our.gil) is some(notice)
        and notice.given_by == (if is_coras { "Cora" } else { "Dev" })
        and notice.ends_at - notice.given_at == (if is_coras { 168h } else { 72h })
    })
  })
}

test "any coordinator can cancel a notice, but never a later one than they saw" {
  play(() => {
    our = collective()
    dev = our.dev_as_coordinator()
    cancelling_first = Server.notices.cancel(our.gil.id, our.give_notice(7).id)
    expect our.bo.send(cancelling_first) fails e and e.kind is :forbidden
    dev.send(cancelling_first)
    expect our.cora.send(cancelling_first) fails e
      and e.message == "That notice has already been cancelled, or has lapsed."

    dev.send(Server.notices.give(our.gil.id, 3))
    second = notice_of(our.gil)
    expect our.cora.send(cancelling_first) fails e and e.message.contains("a later notice")
    our.cora.send(Server.roll.set_left(dev.id, true))
    expect notice_of(our.gil) == second and second?.given_by == "Dev"
  })
}

test "a notice lapses for good at any setback, before or after its end" {
  play(() => {
    our = collective()
    _ = our.give_notice(7)
    wait(day * each(6, 8))
    our.lose_and_regain(each(Setback.all))
    expect notice_of(our.gil) is none

    again = our.give_notice(7)
    expect again.ends_at - again.given_at == 168h
  })
}

test "a notice stays through a change to a different three" {
  play(() => {
    our = collective()
    posters = project_of("Posters", [our.cora.id, our.gil.id])
    notice = our.give_notice(7)
    our.cora.vouch(our.gil, [posters])
    wait(day * 3)
    our.withdraw_amaras_vouch()
    expect notice_of(our.gil) == notice
  })
}

test "one guest's setback leaves another's notice standing" {
  play(() => {
    our = collective()
    our.amara.vouch(our.hana, [project_of("Posters", [our.amara.id, our.hana.id])])
    our.cora.send(Server.notices.give(our.hana.id, 7))
    _ = our.give_notice(7)
    our.withdraw_amaras_vouch()
    expect notice_of(our.gil) is none and notice_of(our.hana) is not none
  })
}

// ## Screens

test "a coordinator gives notice from a guest's screen, and cancels it after confirming" {
  play(() => {
    our = collective()
    office = our.cora.open_tab("/people/{our.gil.id}")
    expect office.value("Days of notice") == "7"
    for days in ["2", "31", "3.5", ""] {
      office.type("Days of notice", days)
      office.click("Give notice")
      expect notice_of(our.gil) is none
    }

    office.type("Days of notice", "10")
    office.click("Give notice")
    expect office.has_text(css(".verdict"), "Notice ends Mar 11, 2027")
    expect not office.is_visible("Give notice")

    office.click("Cancel notice")
    office.click("Keep it")
    expect notice_of(our.gil) is not none
    office.click("Cancel notice")
    office.click("Cancel it")
    expect notice_of(our.gil) is none and office.is_visible("Give notice")
  })
}

test "a member reads who gave notice and its end in their own time, even on hold" {
  play(() => {
    our = collective()
    expect not our.ann.open_tab("/people/{our.gil.id}").is_visible("Give notice")
    _ = our.give_notice(7)
    if each(false, true) { _ = our.bo.send(Server.concerns.raise(our.gil.id, "Late.")) }
    tab = test_tabs.open_blank_tab()
    tab.set_time_zone("Pacific/Honolulu")
    tab.visit("/people/{our.gil.id}")
    sign_in_by_form(tab, "Ann", "a-password")
    expect tab.texts(css(".notice"))
      == ["Cora gave notice on Feb 28, 2027, 11:00 PM. Notice ends Mar 7, 2027, 11:00 PM."]
    expect not tab.is_visible("Cancel notice")
    tab.visit("/")
    expect tab.texts(css(".guest .notice")) == ["Notice ends Mar 7, 2027, 11:00 PM"]
  })
}

test "a screen or a question about one notice never cancels the next" {
  play(() => {
    our = collective()
    (dev, first) = (our.dev_as_coordinator(), our.give_notice(7))
    office = our.cora.open_tab("/people/{our.gil.id}")
    office.set_network(:offline)
    dev.send(Server.notices.cancel(our.gil.id, first.id))
    dev.send(Server.notices.give(our.gil.id, 3))
    office.click("Cancel notice")

    // The screen may catch up behind the question.
    if each(false, true) {
      office.set_network(:ok)
      expect becomes_true(30s, () => office.has_text(css(".notice"), "Dev gave notice"))
    }

    office.click("Cancel it")
    office.set_network(:ok)
    expect becomes_true(20s, () => office.has_text(css("body"), "Nothing was cancelled"))
    expect notice_of(our.gil)?.given_by == "Dev"
  })
}
