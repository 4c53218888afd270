import test_tabs { css }
import server/saved_state
import server/scenarios {
  becomes_true, checkpoint, day, kill, move_clock, send_sigterm, set_peer, start, wait,
}
import ./account
import ./admissions
import ./concerns
import ./guests
import ./helpers {
  Actor, admitting, collective, coordinator, founder, invitation, mail_to, project_of, readers,
  refuse_mail_to, signed_in, studio,
}
import ./main { play }
import ./notices
import ./roll
import ./setbacks { Setback }

with scenarios

const members: List<Text> = ["amara", "ann", "bo", "cora", "dev"]

test "each member is mailed when notice is given, and each coordinator when it ends" {
  play(() => {
    (our, giving) = (collective(), checkpoint())
    our.give_vouches()
    _ = our.give_notice(7)
    expect readers(giving) == members
    for sent in giving.outgoing_calls("MAIL") {
      expect sent.header("subject") == "Notice: Gil may be admitted"
      expect members.count(name => sent.contains("{name}@example.com")) == 1
    }

    expect mail_to("Dev", giving).lines() == [
      "Gil has three separate vouches:",
      "",
      "- Ann, on Birch",
      "- Bo, on Coral",
      "- Amara, on Dune",
      "",
      "This notice ends on 8 March 2027 at 09:00 UTC. From then on, a coordinator can admit them to the collective.",
      "",
      "To read the vouches, or to raise a concern before then:",
      "",
      "https://app.example/people/{our.gil.id}",
    ]

    ending = checkpoint()
    wait(day * 2)
    if each(false, true) { _ = our.bo.send(Server.concerns.raise(our.gil.id, "Late.")) }
    wait(day * 5 - 5m)
    expect readers(ending).is_empty()
    wait(day)
    expect readers(ending) == ["cora"]
    expect mail_to("Cora", ending).lines() == [
      "The notice about Gil ended on 8 March 2027 at 09:00 UTC. See where things stand:",
      "",
      "https://app.example/people/{our.gil.id}",
    ]
  })
}

test "the end is told to those who are coordinators by then" {
  play(() => {
    our = collective()
    our.give_vouches()
    (dev, giving) = (our.dev_as_coordinator(), checkpoint())
    dev.send(Server.notices.give(our.gil.id, 3))
    expect readers(giving) == members
    our.cora.send(Server.roll.set_left(dev.id, true))
    our.cora.send(Server.roll.set_coordinator(our.bo.id, true))
    ending = checkpoint()
    wait(day * 3)
    expect readers(ending) == ["bo", "cora"]
  })
}

test "a notice that has lapsed sends no more mail, and the next sends its own" {
  play(() => {
    our = collective()
    our.give_vouches()
    _ = our.give_notice(7)
    wait(day * 6)
    since = checkpoint()
    each(Setback.all).befall_briefly(our.amara, our.gil)
    wait(day * 2)
    expect readers(since).is_empty()
    _ = our.give_notice(3)
    expect readers(since) == members
  })
}

test "a change to a different three sends no mail, and late mail names the first three" {
  play(() => {
    our = collective()
    our.give_vouches()
    posters = project_of("Posters", [our.cora.id, our.gil.id])
    since = checkpoint()
    if each(false, true) { set_peer("smtp", :down) }
    _ = our.give_notice(7)
    our.cora.vouch(our.gil, [posters])
    wait(day * 3)
    our.amara.withdraw_vouch(our.gil)
    set_peer("smtp", :ok)
    wait(1h)
    expect readers(since) == members and mail_to("Ann", since).contains("- Amara, on Dune")
  })
}

test "mail outlasts a relay that's down and a restart, unless its reader has left" {
  play(() => {
    our = collective()
    our.give_vouches()
    (dev, giving) = (our.dev.accept(), checkpoint())
    set_peer("smtp", :down)
    _ = our.give_notice(3)
    our.cora.send(Server.roll.set_left(dev.id, true))
    kill()
    start([])
    wait(1h)
    set_peer("smtp", :ok)
    wait(1h)
    expect readers(giving) == ["amara", "ann", "bo", "cora"]
    expect giving.outgoing_calls("MAIL").all(it => it.body.contains("4 March 2027 at 09:00 UTC"))

    wait(day * 2)
    ending = checkpoint()
    send_sigterm()
    wait(day * 2)
    for _ in 0..2 {
      start([])
      expect our.cora.send(Server.admissions.readiness(our.gil.id)).stage is :ready
      expect readers(ending) == ["cora"]
    }
  })
}

test "mail that's waiting is dropped if its notice is cancelled or lapses, even if there's a new one" {
  play(() => {
    (our, since) = (collective(), checkpoint())
    our.give_vouches()
    set_peer("smtp", :down)
    first = our.give_notice(3)
    wait(each(1m, day * 4))
    if each(false, true) {
      our.cora.send(Server.notices.cancel(our.gil.id, first.id))
    } else {
      Setback.vouch_withdrawn.befall_briefly(our.amara, our.gil)
    }

    _ = our.give_notice(20)
    set_peer("smtp", :ok)
    wait(1h)
    expect readers(since) == members
  })
}

test "late mail still goes out after the admission, to those who were members" {
  play(() => {
    (our, since) = (collective(), checkpoint())
    our.give_vouches()
    set_peer("smtp", :down)
    _ = our.give_notice(7)
    wait(day * 8)
    our.cora.send(admitting(our.gil))
    set_peer("smtp", :ok)
    wait(1h)
    expect readers(since) == ["amara", "ann", "bo", "cora", "cora", "dev", "gil"]
    expect mail_to("Gil", since).starts_with("You're now a member")
  })
}

test "mail is tried for 30 days and no longer, whether its address is refused or the relay is down" {
  play(() => {
    (our, since, is_refused) = (collective(), checkpoint(), each(false, true))
    our.give_vouches()
    if is_refused { refuse_mail_to("Dev") } else { set_peer("smtp", :down) }
    _ = our.give_notice(3)
    wait(day * 15)
    kill()
    start([])
    is_in_time = each(false, true)
    wait(if is_in_time { day * 15 - 1h } else { day * 15 + 1h })
    expect readers(since).size == (if is_refused { 5 } else { 0 })
    set_peer("smtp", :ok)
    wait(day)
    expect readers(since).has("dev") == is_in_time

    // The mail about the notice's end has 30 days of its own.
    expect readers(since).count(it => it == "cora")
      == (if is_refused or is_in_time { 2 } else { 1 })
  })
}

test "the end is told once, even if the admission comes before it has been marked" {
  play(() => {
    our = collective()
    our.give_vouches()
    _ = our.give_notice(3)
    wait(1m)
    (call, since) = (admitting(our.gil), checkpoint())
    move_clock(day * 3)
    wait(each(0s, 5s))
    our.cora.send(call)
    expect readers(since) == ["cora", "gil"]
  })
}

test "no name that a guest chooses stops the mail, or adds a line to it" {
  play(() => {
    our = collective()
    our.give_vouches()
    (name, shown) = each(
      ("Gil\r\nBcc: eve@example.com", "Gil  Bcc: eve@example.com"),
      ("Gil\u{0}\u{7f}\u{85}.", "Gil   ."),
      ("🦊".repeat(80), "🦊".repeat(80)),
    )
    our.gil.rename(name)
    since = checkpoint()
    _ = our.give_notice(3)
    expect readers(since) == members
    expect mail_to("Ann", since).lines()[0] == "{shown} has three separate vouches:"
  })
}

test "members are mailed just if the notice was saved, whatever befalls the server" {
  play(() => {
    (our, since) = (collective(), checkpoint())
    our.give_vouches()
    reply = simulate(() => our.cora.client.post_call(Server.notices.give(our.gil.id, 7)))
    wait(20m, jumps: 10)
    is_saved = our.cora.send(Server.admissions.readiness(our.gil.id)).notice is not none
    expect is_saved or reply.end is not :status(200)

    // A mail is sent again if the relay's answer is lost, but it has the same id.
    ids = Set.of(since.outgoing_calls("MAIL").map(it => it.header("message-id")))
    expect ids.size == (if is_saved { 5 } else { 0 })
    expect Set.of(readers(since)).size == ids.size
    expect unmailed_count(our.gil) == 0
  })
}

// ## The warning that mail hasn't gone

const warning = "The notice hasn't yet been emailed to"

fn unmailed_count(gil: Actor) -> Int {
  coordinator().send(Server.guests.case_for(gil.id))?.unmailed_count else panic("he's a guest")
}

// What someone reads about unsent mail, on a screen that they open now.
fn warnings_for(name: Str, gil: Actor) -> List<Text> {
  tab = signed_in(name).open_tab("/people/{gil.id}")
  found = tab.texts(css(".verdict p")).filter(it => it.contains("emailed"))
  tab.close()
  found
}

test "members and the admission's question say who hasn't been emailed, but it stops nothing"
    with test_tabs {
  play(() => {
    our = collective()
    our.give_vouches()
    gils_tab = our.gil.open_tab("/")
    gils_screen = gils_tab.screen()
    set_peer("smtp", :down)
    _ = our.give_notice(3)
    for name in ["Cora", "Ann"] {
      expect warnings_for(name, our.gil) == ["{warning} 5 members."]
    }

    kill()
    start([])
    _ = coordinator().send(Server.roll.invite(invitation("Eve", :founder)))
    for name in ["Cora", "Ann"] {
      expect warnings_for(name, our.gil) == ["{warning} 5 members."]
    }

    gils_tab.reload()
    expect gils_tab.screen() == gils_screen
    gils_tab.close()

    wait(day * 3)
    office = coordinator().open_tab("/people/{our.gil.id}")
    office.click("Admit Gil")
    expect office.has_text(css("dialog"), "Admit Gil?")
    expect office.has_text(css("dialog"), "{warning} 5 members.")
    office.click("Admit")
    expect our.gil.send(Server.account.me()).is_member
    expect not office.screen().contains("emailed")
  })
}

test "the warning leaves an open screen once the mail has gone" with test_tabs {
  set_time_limit(2m)
  play(() => {
    (our, since) = (collective(), checkpoint())
    our.give_vouches()
    set_peer("smtp", :down)
    _ = our.give_notice(3)
    wait(day + 1h)
    office = coordinator().open_tab("/people/{our.gil.id}")
    expect office.is_visible("{warning} 5 members.")
    set_peer("smtp", :ok)
    expect becomes_true(15m, () => not office.screen().contains("emailed"))
    expect readers(since).size == 5

    move_clock(day * 2)
    wait(5s)
    office.click("Admit Gil")
    expect office.has_text(css("dialog"), "Admit Gil?") and not office.screen().contains("emailed")
  })
}

test "a member whose mail was given up still counts, for as long as they're a member"
    with test_tabs {
  play(() => {
    our = collective()
    our.give_vouches()
    refuse_mail_to("Dev")
    _ = our.give_notice(3)
    wait(30s)
    expect warnings_for("Cora", our.gil) == ["{warning} 1 member."]
    wait(day * 31)
    office = coordinator().open_tab("/people/{our.gil.id}")
    expect office.is_visible("{warning} 1 member.")
    coordinator().send(Server.roll.set_left(our.dev.id, true))
    expect becomes_true(5s, () => not office.screen().contains("emailed"))
  })
}

test "the warning in an open question keeps up, and a member who missed their mail counts on return"
    with test_tabs {
  play(() => {
    our = collective()
    our.give_vouches()
    refuse_mail_to("Dev")
    _ = our.give_notice(3)
    wait(1m)
    coordinator().send(Server.roll.set_left(our.dev.id, true))
    wait(day * 3)
    set_peer("smtp", :ok)
    office = coordinator().open_tab("/people/{our.gil.id}")
    office.click("Admit Gil")
    expect not office.screen().contains("emailed")
    coordinator().send(Server.roll.set_left(our.dev.id, false))
    expect becomes_true(5s, () => office.has_text(css("dialog"), "{warning} 1 member."))
    coordinator().send(Server.roll.set_left(our.dev.id, true))
    expect becomes_true(5s, () => not office.has_text(css("dialog"), "emailed"))

    office.click("Cancel")
    expect office.count(css("dialog")) == 0 and not our.gil.send(Server.account.me()).is_member
  })
}

test "a member who leaves and is brought back between two tries is counted again, and mailed once"
    with test_tabs {
  play(() => {
    (our, di, cora) = (studio(), founder("Di"), coordinator())
    our.give_three_vouches()
    since = checkpoint()
    set_peer("smtp", :down)
    cora.send(Server.notices.give(our.gil.id, 7))
    wait(1h)
    cora.send(Server.roll.set_left(di.id, true))
    expect warnings_for("Cora", our.gil) == ["{warning} 4 members."]
    cora.send(Server.roll.set_left(di.id, false))
    expect warnings_for("Cora", our.gil) == ["{warning} 5 members."]

    set_peer("smtp", :ok)
    wait(1h)
    expect readers(since) == ["ann", "bo", "cora", "cy", "di"]
    expect warnings_for("Cora", our.gil).is_empty()
  })
}

test "the mail about a notice's end doesn't stand in for the first" {
  play(() => {
    (our, since) = (collective(), checkpoint())
    our.give_vouches()
    set_peer("smtp", :down)
    _ = our.give_notice(3)
    wait(day * 31)
    set_peer("smtp", :ok)
    wait(1h)
    expect readers(since) == ["cora"] and unmailed_count(our.gil) == 5
  })
}

test "mail about an earlier notice doesn't stand in for the next one's" {
  var db = State {}, tx = saved_state.fake_tx("", Moment.epoch(), roles.ordinary)
  db.unmailed.put(("gil", "ann"), "second")
  notice_id = each("first", "second")
  mark_sent(
    edit db,
    edit tx,
    Letter { news: :given, reader_id: "ann", guest_id: "gil", notice_id },
    :taken,
  )
  expect db.unmailed.has(("gil", "ann")) == (notice_id == "first")
}

test "nothing is kept of who wasn't mailed, however the notice goes" {
  play(() => {
    our = collective()
    our.give_vouches()
    set_peer("smtp", :down)
    notice = our.give_notice(3)
    wait(day * 3 + 5s)
    expect scenarios.stored_rows("unmailed").size == 5
    match each(0..3) {
      0 => our.cora.send(Server.notices.cancel(our.gil.id, notice.id))
      1 => our.amara.withdraw_vouch(our.gil)
      else => our.cora.send(admitting(our.gil))
    }

    expect scenarios.stored_rows("unmailed").is_empty()
  })
}
