import test_tabs { BrowserTab, css }
import server/scenarios { becomes_true }
import ./helpers { coordinator, delete_project, founder, guest, invitation, project_of, studio }
import ./main { play }
import ./roll { Invitation }

with scenarios

test "members see the projects, latest year first, with their teams" {
  play(() => {
    (cora, ann, gil) = (coordinator(), founder("Ann"), guest("Gil"))
    for (title, year) in [("Atlas", 2025), ("Birch", 2027), ("Coral", 2026)] {
      _ = cora.send(Server.projects.record(Details { title, year, team: [gil.id, ann.id] }))
    }

    listings = ann.send(Server.projects.list())
    expect listings.map(it => Text(it.details.title)) == ["Birch", "Coral", "Atlas"]
    expect listings[0].team.map(it => it.name) == ["Gil", "Ann"]
  })
}

test "a project can't be recorded twice, however its title is typed" {
  play(() => {
    _ = project_of("Night Atlas", [])
    again = Details { title: each("Night Atlas", " night  ATLAS "), year: 2026 }
    expect coordinator().send(Server.projects.record(again)) fails e
      and e.message == "There's already a project called Night Atlas."
  })
}

// A title that's pasted from a document or a chat often has one of these in it.
test "a project can't be recorded again with a no-break space or an invisible character" {
  play(() => {
    _ = project_of("Night Atlas", [])
    title = each("Night\u{a0}Atlas", "Night Atlas\u{200b}", "Night At\u{ad}las")
    expect project_of(title, []) fails e
      and e.message == "There's already a project called Night Atlas."
  })
}

test "a title is refused if it only differs in accents, the dot on an i, apostrophes or dashes" {
  play(() => {
    (cora, birch) = (coordinator(), project_of("Birch", []))
    saved = cora.send(Server.projects.one(birch)).details
    twins = [
      ("Işık", "IŞIK"),
      ("İzmir signs", "izmir signs"),
      ("Οδός", "ΟΔΟΣ"),
      ("Łódź", "LODZ"),
      ("Café menu", "CAFE MENU"),
      ("Ann's site", "Ann’s site"),
      ("Ferry - signs", "Ferry – signs"),
    ]
    for (first, title) in twins {
      _ = project_of(first, [])
      refusal = "There's already a project called {first}."
      expect project_of(title, []) fails e and e.message == refusal
      renaming = Server.projects.correct(birch, Edit.of(saved, Details { ..saved, title }))
      expect cora.send(renaming) fails e and e.message == refusal
    }
  })
}

test "other marks and punctuation tell titles apart" {
  play(() => {
    titles = ["C++ guide", "C# guide", "Map 1.5", "Map 15", "かき", "かぎ", "कल", "काल"]
    for title in titles { _ = project_of(title, []) }
    expect coordinator().send(Server.projects.list()).size == 8
  })
}

test "a project that has changed can't be corrected or deleted from a screen that's behind" {
  play(() => {
    (cora, id) = (coordinator(), project_of("Atlas", []))
    first = cora.send(Server.projects.one(id)).details
    second = cora.send(Server.projects.correct(id, Edit.of(first, Details { ..first, year: 2020 })))

    late_edit = Edit.of(first, Details { ..first, year: 2021 })
    expect cora.send(Server.projects.correct(id, late_edit)) fails e
      and e.code == "changed_elsewhere"
    expect cora.send(Server.projects.delete(id, Seen.of(first))) fails e
      and e.code == "changed_elsewhere"
    cora.send(Server.projects.delete(id, Seen.of(second)))
    expect cora.send(Server.projects.list()).is_empty()
  })
}

test "a team never names someone who isn't listed" {
  play(() => {
    cora = coordinator()
    gil = cora.send(Server.roll.invite(invitation("Gil", :guest)))
    hana = cora.send(Server.roll.invite(invitation("Hana", :guest)))
    _ = project_of("Atlas", [gil])
    expect cora.send(Server.roll.delete_invitation(gil)) fails e
      and e.message.contains("Mark them as having left")

    cora.send(Server.roll.delete_invitation(hana))
    expect project_of("Birch", [hana]) fails e and e.message.contains("no longer listed")
  })
}

// ## Through the page

fn add_to_team(tab: BrowserTab, name: Str) {
  tab.type("Who worked on it", name)
  tab.click(css("[role=option]", text: "{name} {name.lower_ascii()}@example.com"))
}

test "a coordinator records a project, corrects its team and deletes it" with test_tabs {
  play(() => {
    _ = (founder("Ann"), founder("Bo"), guest("Gil"))
    tab = coordinator().open_tab("/projects")
    tab.click("Record a project")
    tab.type("Title", "Atlas")
    tab.type("Client", "Tern Line")
    tab.type("Year", "26")
    for name in ["Gil", "Ann"] { add_to_team(tab, name) }
    tab.click("Save project")
    expect tab.is_visible("Enter a year, such as 2026.")
    tab.type("Year", "2026")
    tab.click("Save project")
    expect tab.texts(css(".person span:last-child")) == ["Ann", "Gil"]

    tab.click("Edit")
    tab.press_in("Who worked on it", "backspace")
    add_to_team(tab, "Bo")
    tab.click("Save project")
    tab.click("Projects")
    expect tab.texts(css("tbody td")) == ["Atlas", "Tern Line", "2026", "Gil, Bo"]

    tab.click("Atlas")
    tab.click("Delete")
    tab.click("Delete project")
    expect tab.is_visible("No projects have been recorded yet.")
  })
}

test "the team picker tells namesakes apart by their addresses, which a member doesn't see"
    with test_tabs {
  play(() => {
    (_, bo, gil) = (founder("Ann"), founder("Bo"), guest("Gil"))
    gil.rename("Ann")
    tab = coordinator().open_tab("/new-project")
    tab.type("Title", "Atlas")
    tab.type("Year", "2026")
    tab.type("Who worked on it", "Ann")
    expect tab.texts(css("[role=option]")) == ["Ann ann@example.com", "Ann gil@example.com"]
    tab.type("Who worked on it", "gil@")
    expect tab.texts(css("[role=option]")) == ["Ann gil@example.com"]
    tab.click(css("[role=option]"))
    expect tab.count(css("[role=option]", showing: "gil@")) == 0
    expect tab.has_text(css(".team"), "Ann gil@example.com")
    tab.click("Save project")

    saved = bo.send(Server.projects.list())[0]
    expect saved.details.team == [gil.id]
    bos_tab = bo.open_tab("/projects/{saved.id}")
    expect bos_tab.texts(css(".person span:last-child")) == ["Ann"]
    expect not bos_tab.screen().contains("@")
  })
}

// The last few are meant to pass for Ann's name and address, or to turn the address around.
type Disguise = same | in_capitals | with_invisible | with_address | as_address | reversing

table name_for(disguise: Disguise) -> Str {
  :same           => "Ann"
  :in_capitals    => "ANN"
  :with_invisible => "Ann\u{200b}"
  :with_address   => "Ann ann@example.com"
  :as_address     => "ann@example.com"
  :reversing      => "Ann\u{202e}"
}

test "whatever people call themselves, the one who is picked by their address joins the team"
    with test_tabs {
  set_time_limit(2m)
  play(() => {
    (ann, gil, id) = (founder("Ann"), guest("Gil"), project_of("Atlas", []))
    gil.rename(name_for(each(Disguise.all)))
    if each(false, true) { coordinator().send(Server.roll.set_left(gil.id, true)) }
    (wanted_id, address) = each((ann.id, "ann@example.com"), (gil.id, "gil@example.com"))
    tab = coordinator().open_tab("/projects/{id}/edit")
    tab.type("Who worked on it", each("an", address[..4]))
    offered = tab.texts(css("[role=option]")).filter(it => it.ends_with(" {address}"))
    expect offered.size == 1
    tab.click(css("[role=option]", text: offered[0]))
    tab.click("Save project")
    expect ann.send(Server.projects.one(id)).details.team == [wanted_id]

    tab.click("Edit")
    expect tab.texts(css(".chip")) == ["{offered[0]} ×"]
  })
}

test "the team picker shows all of the longest name and address on a phone" with test_tabs {
  play(() => {
    addresses = ["1", "2"].map(last => "{"w".repeat(63)}{last}@{"w".repeat(60)}.example.com")
    ids = addresses.map(email => {
      invitee = Invitation { ..invitation("W".repeat(80), :guest), email }
      coordinator().send(Server.roll.invite(invitee))
    })

    tab = coordinator().open_tab("/projects/{project_of("Atlas", [ids[0]])}/edit")
    tab.resize(320, 800)
    tab.type("Who worked on it", "www")
    expect not tab.overflows_horizontally(css("html"))
    for i, part in [".chip", "[role=option]"] {
      expect tab.has_text(css(part), addresses[i])
      expect not tab.overflows_horizontally(css("{part}, {part} *"))
      box = tab.bounding_box(css(part))
      expect box.x >= 0.0 and box.x + box.width <= 320.0
    }
  })
}

test "the team picker follows invitations that are sent or deleted while it's open" with test_tabs {
  play(() => {
    cora = coordinator()
    tab = cora.open_tab("/new-project")
    tab.type("Who worked on it", "gil@")
    expect tab.is_visible("Nobody has that name or address.")
    id = cora.send(Server.roll.invite(invitation("Gil", :guest)))
    expect becomes_true(5s, () => tab.count(css("[role=option]")) == 1)
    tab.click(css("[role=option]"))
    cora.send(Server.roll.delete_invitation(id))
    expect becomes_true(5s, () => tab.texts(css(".chip")) == ["No longer listed ×"])
  })
}

test "a member can read a project, and isn't offered its forms" with test_tabs {
  play(() => {
    id = project_of("Atlas", [])
    tab = founder("Ann").open_tab("/projects")
    expect not tab.is_visible("Record a project")
    tab.click("Atlas")
    expect tab.is_visible("Nobody is on the team yet.")
    expect not tab.is_visible("Edit") and not tab.is_visible("Delete")
    tab.visit("/projects/{id}/edit")
    expect not tab.is_visible("Save project")
  })
}

test "a link to a deleted project says that it may have been deleted" with test_tabs {
  play(() => {
    our = studio()
    our.give_three_vouches()
    delete_project(our.atlas)
    expect our.ann.open_tab("/projects/{our.atlas}")
      .is_visible("We can't find that project. It may have been deleted.")
  })
}
