// Scenes on a guest's screen, with a tab for each member.
import calls { Edit }
import test_tabs { BrowserTab, css, in_row }
import server/scenarios { becomes_true, wait }
import ./account
import ./helpers {
  Studio, admitting, coordinator, guest, project_of, serve_notice, set_team, sign_in_by_form,
  studio,
}
import ./main { play }
import ./roll
import ./setbacks { Setback }
import ./vouches { Backing }

with scenarios, test_tabs

fn seats(tab: BrowserTab) -> List<Text> { tab.texts(css(".seats .taken")) }

fn write_concern(tab: BrowserTab, text: Str) {
  tab.click("Raise a concern")
  tab.type("What's worrying you?", text)
}

test "a member vouches, cites another project to make room, and withdraws" {
  play(() => {
    our = studio()
    _ = (project_of("Dune", [our.gil.id]), project_of("Ember", [our.ann.id]))
    our.bo.vouch(our.gil, [our.atlas])
    tab = our.ann.open_tab("/people/{our.gil.id}")
    expect tab.texts(css("fieldset label")) == ["Atlas", "Birch", "Coral"]
    tab.click("Vouch")
    expect tab.has_text(css("form"), "Choose at least one project")

    tab.click(css("label", text: "Atlas"))
    tab.click("Vouch")
    expect seats(tab) == ["Ann on Atlas"] and tab.is_visible("1 of 3 vouches.")
    tab.click("Change vouch")
    tab.click(css("label", text: "Coral"))
    tab.click("Save vouch")
    expect seats(tab) == ["Ann on Coral", "Bo on Atlas"]
    expect tab.is_visible("You've vouched, citing Atlas and Coral.")

    tab.click("Withdraw vouch")
    tab.click("Withdraw")
    expect seats(tab) == ["Bo on Atlas"] and not tab.is_visible("Admit Gil")
  })
}

test "a member whose citation has lapsed is told so, and can cite another project" {
  play(() => {
    our = studio()
    our.ann.vouch(our.gil, [our.atlas])
    set_team(our.atlas, [our.gil.id])
    tab = our.ann.open_tab("/people/{our.gil.id}")
    expect seats(tab).is_empty() and tab.has_text(css("main"), "Your vouch doesn't count")
    tab.click("Change vouch")
    tab.click(css("label", text: "Birch"))
    tab.click("Save vouch")
    expect seats(tab) == ["Ann on Birch"]
  })
}

const not_shared = "You can only cite a project that you and Gil both worked on."
const lapsed_coral = "Coral · no longer counts"

fn set_gil_on_coral(our: Studio, is_on: Bool) {
  members: List<Text> = [our.ann.id, our.bo.id, our.cy.id]
  set_team(our.coral, if is_on { members + [our.gil.id] } else { members })
}

test "a lapsed citation outlasts an edit of the note, and counts again when the team is put right" {
  play(() => {
    our = studio()
    our.rest_three_on_coral()
    set_gil_on_coral(our, false)
    expect our.gil.vouch_count() == 2
    tab = our.ann.open_tab("/people/{our.gil.id}")
    tab.click("Change vouch")
    tab.type("What stood out", "Calm.")
    tab.click("Save vouch")
    expect tab.is_visible("“Calm.”") and our.gil.vouch_count() == 2
    expect our.bo.vouch(our.gil, [our.birch, our.coral]) fails e and e.message == not_shared

    set_gil_on_coral(our, true)
    expect our.gil.vouch_count() == 3
  })
}

test "a lapsed citation is shown ticked, and once it's unticked it can't be added again" {
  play(() => {
    our = studio()
    our.rest_three_on_coral()
    set_gil_on_coral(our, false)
    tab = our.ann.open_tab("/people/{our.gil.id}")
    tab.click("Change vouch")
    expect tab.texts(css("fieldset label")) == ["Atlas", "Birch", lapsed_coral]
    expect tab.is_checked(lapsed_coral)
    tab.click(css("label", text: lapsed_coral))
    expect not tab.is_checked(lapsed_coral)
    tab.click("Save vouch")
    expect our.ann.vouch(our.gil, [our.atlas, our.coral]) fails e and e.message == not_shared

    // Nor does it help to say that it was there before.
    forged = Backing { project_ids: [our.atlas, our.coral] }
    expect our.ann.send(Server.vouches.give(our.gil.id, Edit.of(forged, Backing {
      ..forged,
      note: "Calm.",
    }))) fails _

    set_gil_on_coral(our, true)
    expect our.gil.vouch_count() == 2
  })
}

test "the coordinator is told what stands in a guest's way, and can't press Admit" {
  play(() => {
    our = studio()
    our.ann.vouch(our.gil, [our.atlas])
    office = coordinator().open_tab("/people/{our.gil.id}")
    expect office.is_visible("1 of 3 vouches. They can be admitted once they have all three.")
    expect office.is_disabled("Admit Gil") and not office.is_visible("Vouch")

    for member in [our.bo, our.cy] { _ = member.send(Server.concerns.raise(our.gil.id, "Late.")) }
    office.reload()
    expect office.is_visible("1 of 3 vouches. Admission is on hold while 2 concerns are open.")
  })
}

test "a concern puts admission on hold until its author withdraws it" {
  play(() => {
    our = studio()
    our.make_ready()
    path = "/people/{our.gil.id}"
    (tab, office) = (our.ann.open_tab(path), coordinator().open_tab(path))
    write_concern(tab, "Missed two handovers.")
    tab.click("Save concern")
    expect becomes_true(5s, () => office.is_disabled("Admit Gil"))
    expect office.is_visible("Missed two handovers.") and not office.is_visible("Withdraw concern")
    expect office.is_visible("3 of 3 vouches. Admission is on hold while a concern is open.")

    tab.click("Withdraw concern")
    tab.click("Withdraw")
    wait(5s)
    gils_tab = our.gil.open_tab("/")
    office.click("Admit Gil")
    office.click("Admit")
    expect office.is_visible("Gil is now a member.")
    expect becomes_true(5s, () => gils_tab.is_visible("People"))
  })
}

test "a concern that's saved while the coordinator is confirming stops the admission" {
  play(() => {
    our = studio()
    our.make_ready()
    office = coordinator().open_tab("/people/{our.gil.id}")
    office.click("Admit Gil")
    _ = our.ann.send(Server.concerns.raise(our.gil.id, "Wait."))
    wait(each(0s, 5s))
    office.click("Admit")
    expect office.is_visible("Gil wasn't admitted, because a member has an open concern.")
    expect not our.gil.send(Server.account.me()).is_member
  })
}

test "a coordinator who is confirming doesn't admit on a three that changed behind the question" {
  play(() => {
    our = studio()
    our.make_ready()
    office = coordinator().open_tab("/people/{our.gil.id}")
    is_asked_first = each(true, false)
    if is_asked_first { office.click("Admit Gil") }
    our.ann.vouch(our.gil, [project_of("Dune", [our.ann.id, our.gil.id])])
    wait(5s)
    if not is_asked_first { office.click("Admit Gil") }
    office.click("Admit")
    expect not our.gil.send(Server.account.me()).is_member
    office.click("Admit Gil")
    office.click("Admit")
    expect office.is_visible("Gil is now a member.")
  })
}

test "only the question about the first admission says that it ends the inviting of founders" {
  play(() => {
    (our, hana) = (studio(), guest("Hana"))
    for (member, title) in [(our.ann, "Dune"), (our.bo, "Ember"), (our.cy, "Fern")] {
      member.vouch(hana, [project_of(title, [member.id, hana.id])])
    }

    serve_notice(hana)
    our.make_ready()
    last_chance = "After this first admission, no more founding members can be invited."
    office = coordinator().open_tab("/people/{our.gil.id}")
    office.click("Admit Gil")
    expect office.has_text(css("dialog"), "Admit Gil?")
    expect office.has_text(css("dialog"), last_chance)
    office.click("Admit")

    office.click("Guests")
    office.click("Hana")
    office.click("Admit Hana")
    expect office.has_text(css("dialog"), "Admit Hana?")
    expect not office.has_text(css("dialog"), last_chance)
  })
}

test "a member whose concern arrives after the admission is told that it's too late" {
  play(() => {
    our = studio()
    our.make_ready()
    (tab, cora, call) =
      (our.ann.open_tab("/people/{our.gil.id}"), coordinator(), admitting(our.gil))
    write_concern(tab, "Wait.")
    tab.set_network(:late_request(2s))
    tab.click("Save concern")
    cora.send(call)
    expect becomes_true(10s, () => tab.has_text(css("body"), "Gil is already a member."))
  })
}

test "a concern is raised once, whatever the network does" {
  play(() => {
    our = studio()
    tab = our.ann.open_tab("/people/{our.gil.id}")
    write_concern(tab, "Late.")
    tab.set_network(each(:lost_request(1), :lost_reply(1), :repeat(5s)))
    tab.click("Save concern")
    wait(45s)
    expect tab.texts(css(".concern .written")) == ["Late."]
  })
}

test "a member's sixth concern about a guest stays in the form until they withdraw one" {
  play(() => {
    (our, hana) = (studio(), guest("Hana"))
    for n in 1..=5 {
      _ = our.bo.send(Server.concerns.raise(our.gil.id, "Worry {n}"))
    }

    tab = our.bo.open_tab("/people/{our.gil.id}")
    write_concern(tab, "Worry 6")
    tab.click("Save concern")
    expect tab.is_visible(
      "You already have 5 or more open concerns about Gil. Withdraw one before you add another."
    )
    expect tab.value("What's worrying you?") == "Worry 6"

    _ = our.bo.send(Server.concerns.raise(hana.id, "About Hana"))
    _ = our.ann.send(Server.concerns.raise(our.gil.id, "From Ann"))
    tab.click(in_row("Worry 2", "Withdraw concern"))
    tab.click("Withdraw")
    tab.click("Save concern")
    expect tab.texts(css(".concern .written"))
      == ["Worry 1", "Worry 3", "Worry 4", "Worry 5", "From Ann", "Worry 6"]
  })
}

test "a member can still vouch when a project that they've ticked stops being shared" {
  play(() => {
    our = studio()
    tab = our.ann.open_tab("/people/{our.gil.id}")
    tab.click(css("label", text: "Atlas"))
    tab.type("What stood out", "Calm.")
    set_team(our.atlas, [our.gil.id])
    wait(5s)
    tab.click(css("label", text: "Birch"))
    tab.click("Vouch")
    expect tab.has_text(css("form"), not_shared)

    tab.click(css("label", text: "A project that you no longer share"))
    tab.click("Vouch")
    expect seats(tab) == ["Ann on Birch"] and tab.is_visible("“Calm.”")
  })
}

test "an unsaved vouch is still in the form when its author is brought back and signs in" {
  play(() => {
    (our, cora) = (studio(), coordinator())
    our.bo.vouch(our.gil, [our.birch])
    our.cy.vouch(our.gil, [our.coral])
    tab = our.ann.open_tab("/people/{our.gil.id}")
    tab.type("What stood out", "Calm.")
    cora.send(Server.roll.set_left(our.ann.id, true))
    expect becomes_true(10s, () => tab.is_visible("Your session has ended."))

    cora.send(Server.roll.set_left(our.ann.id, false))
    sign_in_by_form(tab, "Ann", "a-password")
    expect not tab.is_visible("Your session has ended.") and tab.value("What stood out") == "Calm."
  })
}

const ends_of_sharing = Setback.all.filter(it => it.ends_sharing)

fn send_with_only_birch(tab: BrowserTab, our: Studio) {
  for id in [our.atlas, our.birch, our.coral] {
    box = css("input[value='{id}']")
    if tab.count(box) == 1 and tab.is_checked(box) != (id == our.birch) { tab.click(box) }
  }

  tab.click(css("form .primary"))
}

test "the vouch form sends just the boxes that show as ticked, whatever changes while it's open" {
  play(() => {
    our = studio()
    saved = each("", our.atlas, our.coral)
    if saved != "" { our.ann.vouch(our.gil, [saved]) }
    tab = our.ann.open_tab("/people/{our.gil.id}")
    if saved != "" { tab.click("Change vouch") }
    if saved != our.atlas { tab.click(css("label", text: "Atlas")) }
    tab.click(css("label", text: "Birch"))
    tab.type("What stood out", "Calm.")

    each(ends_of_sharing).befall(our.ann, our.gil, our.atlas)
    wait(5s)
    if each(false, true) {
      // A form whose choices have changed starts afresh, and what was typed is quoted in a notice.
      tab.reload()
      expect tab.has_text(css("#notices"), "Calm.")
      if saved != "" { tab.click("Change vouch") }
      tab.type("What stood out", "Calm.")
    }

    send_with_only_birch(tab, our)
    expect our.ann.send(Server.vouches.mine(our.gil.id)).backing
      == Backing { project_ids: [our.birch], note: "Calm." }
  })
}

test "a vouch can be edited with no shared project left, and keeps its citation however that lapsed" {
  play(() => {
    our = studio()
    for id in [our.birch, our.coral] { set_team(id, []) }
    our.ann.vouch(our.gil, [our.atlas])
    tab = our.ann.open_tab("/people/{our.gil.id}")
    (setback, is_open_first) = (each(ends_of_sharing), each(false, true))
    if is_open_first { tab.click("Change vouch") }
    setback.befall(our.ann, our.gil, our.atlas)
    wait(5s)
    if not is_open_first { tab.click("Change vouch") }
    label =
      "{if setback is :project_deleted { "A deleted project" } else { "Atlas" }} · no longer counts"
    expect tab.texts(css("fieldset label")) == [label] and tab.is_checked(label)

    tab.type("What stood out", "Calm.")
    tab.click("Save vouch")
    expect tab.has_text(css("main"), "Your vouch doesn't count") and our.gil.vouch_count() == 0
    expect our.ann.send(Server.vouches.mine(our.gil.id)).backing
      == Backing { project_ids: [our.atlas], note: "Calm." }
  })
}
