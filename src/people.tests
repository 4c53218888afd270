import test_tabs { css }
import server/scenarios { checkpoint, wait }
import ./helpers { admitting, coordinator, founder, guest, invitation, mail_to, signed_in, studio }
import ./main { play }
import ./projects { Details }
import ./roll

with scenarios, test_tabs

test "the directory lists everyone by name, and doesn't count those who have left" {
  play(() => {
    (_, ann, _) = (guest("Gil"), founder("Ann"), founder("Bo"))
    office = coordinator().open_tab("/people")
    office.click("Bo")
    office.click("Manage")
    office.click("Mark as having left")
    office.click("They've left")

    tab = ann.open_tab("/people")
    expect tab.texts(css("tbody .person span:last-child")) == ["Ann", "Bo", "Coordinator", "Gil"]
    expect tab.texts(css("tbody td:last-child")) == ["Member", "Has left", "Coordinator", "Guest"]
    expect tab.is_visible("2 members and 1 guest") and not tab.is_visible("Invite someone")
    tab.click("Gil")
    expect tab.is_visible("Guest") and not tab.is_visible("Manage")
  })
}

test "a coordinator invites a guest, and then thinks better of it" {
  play(() => {
    (tab, since) = (coordinator().open_tab("/people"), checkpoint())
    tab.click("Invite someone")
    tab.type("Their name", "Gil")
    tab.type("Their email", "gil@example.com")
    tab.type("Their craft", "Lettering")
    tab.click("A guest")
    tab.click("Send invitation")
    expect mail_to("Gil", since).contains("/reset#") and tab.is_visible("Guest (invited)")

    tab.click("Gil")
    expect tab.is_visible("Guest · Lettering · gil@example.com · Invitation not accepted yet")
    tab.click("Manage")
    tab.click("Delete the invitation")
    tab.click("Delete")
    expect tab.is_visible("1 member and 0 guests")
  })
}

test "someone whose invitation has been deleted can't be found, or sent a new one" {
  play(() => {
    (cora, ann) = (coordinator(), founder("Ann"))
    id = cora.send(Server.roll.invite(invitation("Dev", :founder)))
    cora.send(Server.roll.delete_invitation(id))
    expect ann.open_tab("/people/{id}").is_visible("We can't find that person.")
    expect cora.send(Server.roll.invite_again(id)) fails e
      and e.message == "That invitation has been deleted."
  })
}

test "a coordinator shares their role, takes it back, and brings back someone who has left" {
  play(() => {
    (cora, ann) = (coordinator(), founder("Ann"))
    cora.send(Server.roll.set_left(ann.id, true))
    tab = cora.open_tab("/people/{ann.id}")
    steps = [
      ("Bring back", "Member"),
      ("Make a coordinator", "Coordinator"),
      ("Remove as coordinator", "Member"),
    ]
    for (choice, standing) in steps {
      tab.click("Manage")
      tab.click(choice)
      expect tab.is_visible("{standing} · ann@example.com")
    }
  })
}

test "the question that confirms a coordinator's leaving says that it ends the role" {
  play(() => {
    (cora, ann, is_coordinator) = (coordinator(), founder("Ann"), each(false, true))
    cora.send(Server.roll.set_coordinator(ann.id, is_coordinator))
    tab = cora.open_tab("/people/{ann.id}")
    tab.click("Manage")
    tab.click("Mark as having left")
    expect tab.has_text(css("dialog"), "Any concern of theirs stays open")
    expect tab.has_text(css("dialog"), "Leaving ends their role as a coordinator") == is_coordinator
  })
}

test "bringing back someone who is already back, and a coordinator again, changes nothing" {
  play(() => {
    (cora, ann) = (coordinator(), founder("Ann"))
    cora.send(Server.roll.set_coordinator(ann.id, true))
    cora.send(Server.roll.set_left(ann.id, true))
    tab = cora.open_tab("/people/{ann.id}")
    tab.click("Manage")
    tab.set_network(:late_request(5s))
    tab.click("Bring back")

    cora.send(Server.roll.set_left(ann.id, false))
    cora.send(Server.roll.set_coordinator(ann.id, true))
    (returned, since) = (signed_in("Ann"), checkpoint())
    _ = returned.send(Server.projects.record(Details { title: "Atlas", year: 2026 }))
    wait(20s)
    expect since.was_logged("POST /_calls/roll/set_left")
    _ = returned.send(Server.projects.record(Details { title: "Birch", year: 2026 }))
    expect tab.is_visible("Coordinator · ann@example.com")
  })
}

test "after the first admission, the form only invites guests" {
  play(() => {
    our = studio()
    our.make_ready()
    coordinator().send(admitting(our.gil))
    tab = coordinator().open_tab("/people")
    tab.click("Invite someone")
    expect not tab.is_visible("A founding member")
    tab.type("Their name", "Hana")
    tab.type("Their email", "hana@example.com")
    tab.click("Send invitation")
    expect tab.is_visible("5 members and 1 guest")
  })
}

test "a guest who opens the directory is told why they can't see it" {
  play(() => {
    expect guest("Gil").open_tab("/people").is_visible("That's only for members.")
  })
}
