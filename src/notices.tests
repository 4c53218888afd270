import calls
import tasks
import test_tabs { css }
import server/scenarios { becomes_true, checkpoint, day, move_clock, wait }
import ./helpers {
  Collective, admitting, collective, notice_of, project_of, sign_in_by_form, coordinator, studio,
}
import ./account
import ./admissions { Stage }
import ./concerns
import ./history
import ./main { play }
import ./roll
import ./setbacks { Setback }

with scenarios, test_tabs

const no_notice = "Gil wasn't admitted, because members haven't been given notice."
const too_early = "Gil wasn't admitted, because the notice hasn't ended."
const held = "Gil wasn't admitted, because a member has an open concern."

fn refusal(our: Collective) -> Text {
  our.cora.send(admitting(our.gil)) catch e { return e.message }
  panic("Gil was admitted")
}

fn stage_of(our: Collective) -> Stage {
  our.cora.send(Server.admissions.readiness(our.gil.id)).stage
}

test "notice is for 3 to 30 days, by a coordinator, of a guest with three vouches and no concern" {
  play(() => {
    (our, since) = (collective(), checkpoint())
    our.give_vouches()
    for days in [2, 31] {
      body = "\{\"guest_id\": \"{our.gil.id}\", \"days\": {days}}"
      reply = our.cora.client.post("/_calls/notices/give", body)
      expect reply.status() == 400 and reply.text_at("message") == "Choose from 3 to 30 days."
    }

    expect our.cora.send(Server.notices.give(our.hana.id, 7)) fails e
      and e.message == "Notice wasn't given, because Hana has 2 of the 3 separate vouches."
    expect our.cora.send(Server.notices.give(our.ann.id, 7)) fails e
      and e.message == "Ann is already a member."
    for other in [our.bo, our.gil] {
      expect other.send(Server.notices.give(our.gil.id, 7)) fails e and e.kind is :forbidden
    }

    concern_id = our.bo.send(Server.concerns.raise(our.gil.id, "Late."))
    expect our.cora.send(Server.notices.give(our.gil.id, 7)) fails e
      and e.message == "Notice wasn't given, because a member has an open concern about Gil."
    our.bo.send(Server.concerns.withdraw(our.gil.id, concern_id))
    wait(30s)
    expect since.outgoing_calls("MAIL").is_empty()

    for (days, length) in [(3, 72h), (30, 720h)] {
      expect notice_of(our.gil) is none
      notice = our.give_notice(days)
      expect notice.ends_at - notice.given_at == length and notice.given_by == "Cora"
      our.cora.send(Server.notices.cancel(our.gil.id, notice.id))
    }
  })
}

test "when two coordinators give notice at once, exactly one is saved" {
  play(() => {
    our = collective()
    our.give_vouches()
    (dev, since) = (our.dev_as_coordinator(), checkpoint())
    simulate(only: [], () => {
      replies = tasks.map_index(2, i => {
        giver = if i == 0 { our.cora } else { dev }
        giver.client.post_call(Server.notices.give(our.gil.id, if i == 0 { 7 } else { 3 }))
      })

      is_coras = replies[0].status() == 200
      expect replies[if is_coras { 1 } else { 0 }].contains("already been given notice about Gil.")
      expect notice_of(our.gil) is some(notice)
        and notice.given_by == (if is_coras { "Cora" } else { "Dev" })
        and notice.ends_at - notice.given_at == (if is_coras { 168h } else { 72h })
    })

    wait(30s)
    expect since.outgoing_calls("MAIL").size == 5
  })
}

test "any coordinator can cancel a notice, but never a later one than they saw" {
  play(() => {
    our = collective()
    our.give_vouches()
    dev = our.dev_as_coordinator()
    cancelling_first = Server.notices.cancel(our.gil.id, our.give_notice(7).id)
    expect our.bo.send(cancelling_first) fails e and e.kind is :forbidden
    dev.send(cancelling_first)
    expect our.cora.send(cancelling_first) fails e
      and e.message == "That notice has already been cancelled, or has lapsed."

    dev.send(Server.notices.give(our.gil.id, 3))
    second = notice_of(our.gil)
    expect our.cora.send(cancelling_first) fails e and e.message.contains("a later notice")
    our.cora.send(Server.roll.set_left(dev.id, true))
    expect notice_of(our.gil) == second and second?.given_by == "Dev"
    wait(day * 3)
    our.cora.send(admitting(our.gil))
  })
}

test "a notice lapses for good at any setback, before or after its end" {
  play(() => {
    our = collective()
    our.give_vouches()
    _ = our.give_notice(7)
    wait(day * each(6, 8))
    each(Setback.all).befall_briefly(our.amara, our.gil)
    wait(day * 2)
    expect stage_of(our) is :needs_notice and refusal(our) == no_notice

    _ = our.give_notice(7)
    wait(day * 6)
    expect refusal(our) == too_early
  })
}

test "a notice stays through a change to a different three" {
  play(() => {
    our = collective()
    our.give_vouches()
    posters = project_of("Posters", [our.cora.id, our.gil.id])
    notice = our.give_notice(7)
    our.cora.vouch(our.gil, [posters])
    wait(day * 3)
    our.amara.withdraw_vouch(our.gil)
    expect notice_of(our.gil) == notice

    wait(day * 4)
    our.cora.send(admitting(our.gil))
    joining = our.cora.send(Server.history.of(our.gil.id)).joining else panic("he was admitted")
    expect joining.counted.map(it => it.member.name).sorted() == ["Ann", "Bo", "Cora"]
  })
}

test "one guest's setback leaves another's notice standing" {
  play(() => {
    our = collective()
    our.give_vouches()
    our.bo.vouch(our.hana, [project_of("Posters", [our.bo.id, our.hana.id])])
    our.cora.send(Server.notices.give(our.hana.id, 7))
    _ = our.give_notice(7)
    our.amara.withdraw_vouch(our.gil)
    expect notice_of(our.gil) is none and notice_of(our.hana) is not none
  })
}

test "a concern puts a guest on hold, and neither stops the clock nor restarts it" {
  play(() => {
    our = collective()
    our.give_vouches()
    notice = our.give_notice(7)
    wait(day * 2)
    concern_id = our.bo.send(Server.concerns.raise(our.gil.id, "Late."))
    expect stage_of(our) is :on_hold and notice_of(our.gil) == notice
    wait(day * 6)
    expect stage_of(our) is :on_hold and refusal(our) == held
    our.bo.send(Server.concerns.withdraw(our.gil.id, concern_id))
    our.cora.send(admitting(our.gil))
  })
}

test "every other reason to refuse an admission comes before the notice" {
  play(() => {
    our = collective()
    our.give_vouches()
    if each(false, true) { _ = our.give_notice(7) }
    expect our.cora.send(Server.admissions.admit(our.gil.id, calls.Seen.of([]))) fails e
      and e.code == "changed_elsewhere"
    _ = our.bo.send(Server.concerns.raise(our.gil.id, "Late."))
    expect refusal(our) == held
  })
}

test "a notice is refused for one that stands, then for a concern, and only then for the count" {
  play(() => {
    (our, cora) = (studio(), coordinator())
    our.give_three_vouches()
    giving = Server.notices.give(our.gil.id, 7)
    cora.send(giving)
    _ = our.bo.send(Server.concerns.raise(our.gil.id, "Late."))
    expect cora.send(giving) fails e
      and e.message == "Members have already been given notice about Gil."

    our.cy.withdraw_vouch(our.gil)
    expect cora.send(giving) fails e
      and e.message == "Notice wasn't given, because a member has an open concern about Gil."
    expect cora.send(admitting(our.gil)) fails e and e.message == held
  })
}

test "an admission goes by the clock, whether or not the end has been marked" {
  play(() => {
    our = collective()
    our.give_vouches()
    _ = our.give_notice(3)
    if each(false, true) {
      wait(day * 3 + 5s)
      move_clock(-1h)
      expect refusal(our) == too_early
    }

    move_clock(day * 3)
    our.cora.send(admitting(our.gil))
  })
}

// ## Screens

test "a guest can be admitted from the end on, when open screens move on by themselves" {
  play(() => {
    our = collective()
    our.give_vouches()
    (board, office) = (our.ann.open_tab("/"), our.cora.open_tab("/people/{our.gil.id}"))
    expect board.texts(css(".needs_notice :is(h2, h3)")) == ["Needs notice", "Gil"]
    expect office.has_text(css(".verdict"), "Next, a coordinator has to give members notice")
    expect office.is_disabled("Admit Gil") and refusal(our) == no_notice

    notice = our.give_notice(7)
    move_clock(168h - 10s)  // An open tab would be busy all through a wait of a week.
    wait(3s)
    expect board.texts(css(".on_notice :is(h2, h3)")) == ["On notice", "Gil"]
    expect office.has_text(css(".verdict"), "A coordinator can admit them once the notice ends")
    expect office.is_disabled("Admit Gil")
    wait(Duration.from_ms(notice.ends_at.ms() - checkpoint().at) - 1s)
    expect refusal(our) == too_early and stage_of(our) is :on_notice

    wait(1100ms)
    expect board.texts(css(".ready :is(h2, h3)")) == ["Ready to admit", "Gil"]
    expect office.has_text(css(".verdict"), "Notice ended Mar 8, 2027, 9:00 AM.")
    wait(30s)
    expect not our.gil.send(Server.account.me()).is_member
    office.click("Admit Gil")
    office.click("Admit")
    expect office.is_visible("Gil is now a member.")
    expect office.texts(css(".notice"))
      == ["Cora gave notice on Mar 1, 2027, 9:00 AM. Notice ended Mar 8, 2027, 9:00 AM."]
  })
}

test "a coordinator gives notice from a guest's screen, and cancels it after confirming" {
  play(() => {
    our = collective()
    our.give_vouches()
    office = our.cora.open_tab("/people/{our.gil.id}")
    expect office.value("Days of notice") == "7"
    for days in ["2", "31", "3.5", ""] {
      office.type("Days of notice", days)
      office.click("Give notice")
      expect notice_of(our.gil) is none
    }

    office.type("Days of notice", "10")
    office.click("Give notice")
    expect office.has_text(css(".verdict"), "Notice ends Mar 11, 2027")
    expect not office.is_visible("Give notice")

    office.click("Cancel notice")
    office.click("Keep it")
    expect notice_of(our.gil) is not none
    office.click("Cancel notice")
    office.click("Cancel it")
    expect notice_of(our.gil) is none and office.value("Days of notice") == "7"
  })
}

test "a member reads who gave notice and its end in their own time, even on hold" {
  play(() => {
    our = collective()
    our.give_vouches()
    expect not our.ann.open_tab("/people/{our.gil.id}").is_visible("Give notice")
    _ = our.give_notice(7)
    is_held = each(false, true)
    if is_held { _ = our.bo.send(Server.concerns.raise(our.gil.id, "Late.")) }
    tab = test_tabs.open_blank_tab()
    tab.set_time_zone("Pacific/Honolulu")
    tab.visit("/people/{our.gil.id}")
    sign_in_by_form(tab, "Ann", "a-password")
    expect tab.texts(css(".notice"))
      == ["Cora gave notice on Feb 28, 2027, 11:00 PM. Notice ends Mar 7, 2027, 11:00 PM."]
    expect tab.has_text(css(".verdict"), "every concern is withdrawn, and the notice has ended")
      == is_held
    expect not tab.is_visible("Cancel notice")
    tab.visit("/")
    expect tab.texts(css(".guest .notice")) == ["Notice ends Mar 7, 2027, 11:00 PM"]
  })
}

test "a screen or a question about one notice never cancels the next" {
  play(() => {
    our = collective()
    our.give_vouches()
    (dev, first) = (our.dev_as_coordinator(), our.give_notice(7))
    office = our.cora.open_tab("/people/{our.gil.id}")
    office.set_network(:offline)
    dev.send(Server.notices.cancel(our.gil.id, first.id))
    dev.send(Server.notices.give(our.gil.id, 3))
    office.click("Cancel notice")

    // The screen may catch up behind the question.
    if each(false, true) {
      office.set_network(:ok)
      expect becomes_true(30s, () => office.has_text(css(".notice"), "Dev gave notice"))
    }

    office.click("Cancel it")
    office.set_network(:ok)
    expect becomes_true(20s, () => office.has_text(css("body"), "Nothing was cancelled"))
    expect notice_of(our.gil)?.given_by == "Dev"
  })
}
