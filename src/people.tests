import test_tabs { BrowserTab, css }
import server/scenarios { anonymous, checkpoint, wait }
import ./helpers {
  admitting, coordinator, founder, guest, in_chromium, invitation, invite_directly, mail_to,
  recipients, signed_in, studio,
}
import ./main { play }
import ./projects { Details }
import ./roll

with scenarios, test_tabs

test "the directory lists everyone by name, and doesn't count those who have left" {
  play(() => {
    (_, ann, _) = (guest("Gil"), founder("Ann"), founder("Bo"))
    office = coordinator().open_tab("/people")
    office.click("Bo")
    office.click("Manage")
    office.click("Mark as having left")
    office.click("They've left")

    tab = ann.open_tab("/people")
    expect tab.texts(css("tbody .person span:last-child")) == ["Ann", "Bo", "Coordinator", "Gil"]
    expect tab.texts(css("tbody td:last-child")) == ["Member", "Has left", "Coordinator", "Guest"]
    expect tab.is_visible("2 members and 1 guest") and not tab.is_visible("Invite someone")
    tab.click("Gil")
    expect tab.is_visible("Guest") and not tab.is_visible("Manage")
  })
}

test "a coordinator invites a guest, and then thinks better of it" {
  play(() => {
    (tab, since) = (coordinator().open_tab("/people"), checkpoint())
    tab.click("Invite someone")
    tab.type("Their name", "Gil")
    tab.type("Their email", "gil@example.com")
    tab.type("Their craft", "Lettering")
    tab.click("A guest")
    tab.click("Send invitation")
    expect mail_to("Gil", since).contains("/reset#") and tab.is_visible("Guest (invited)")

    tab.click("Gil")
    expect tab.is_visible("Guest · Lettering · gil@example.com · Invitation not accepted yet")
    tab.click("Manage")
    tab.click("Delete the invitation")
    tab.click("Delete")
    expect tab.is_visible("1 member and 0 guests")
  })
}

test "someone whose invitation has been deleted can't be found, or sent a new one" {
  play(() => {
    (cora, ann) = (coordinator(), founder("Ann"))
    id = cora.send(Server.roll.invite(invitation("Dev", :founder)))
    cora.send(Server.roll.delete_invitation(id))
    expect ann.open_tab("/people/{id}").is_visible("We can't find that person.")
    expect cora.send(Server.roll.invite_again(id)) fails e
      and e.message == "That invitation has been deleted."
  })
}

test "a coordinator shares their role, takes it back, and brings back someone who has left" {
  play(() => {
    (cora, ann) = (coordinator(), founder("Ann"))
    cora.send(Server.roll.set_left(ann.id, true))
    tab = cora.open_tab("/people/{ann.id}")
    steps = [
      ("Bring back", "Member"),
      ("Make a coordinator", "Coordinator"),
      ("Remove as coordinator", "Member"),
    ]
    for (choice, standing) in steps {
      tab.click("Manage")
      tab.click(choice)
      expect tab.is_visible("{standing} · ann@example.com")
    }
  })
}

test "the question that confirms a coordinator's leaving says that it ends the role" {
  play(() => {
    (cora, ann, is_coordinator) = (coordinator(), founder("Ann"), each(false, true))
    cora.send(Server.roll.set_coordinator(ann.id, is_coordinator))
    tab = cora.open_tab("/people/{ann.id}")
    tab.click("Manage")
    tab.click("Mark as having left")
    expect tab.has_text(css("dialog"), "Any concern of theirs stays open")
    expect tab.has_text(css("dialog"), "Leaving ends their role as a coordinator") == is_coordinator
  })
}

test "bringing back someone who is already back, and a coordinator again, changes nothing" {
  play(() => {
    (cora, ann) = (coordinator(), founder("Ann"))
    cora.send(Server.roll.set_coordinator(ann.id, true))
    cora.send(Server.roll.set_left(ann.id, true))
    tab = cora.open_tab("/people/{ann.id}")
    tab.click("Manage")
    tab.set_network(:late_request(5s))
    tab.click("Bring back")

    cora.send(Server.roll.set_left(ann.id, false))
    cora.send(Server.roll.set_coordinator(ann.id, true))
    (returned, since) = (signed_in("Ann"), checkpoint())
    _ = returned.send(Server.projects.record(Details { title: "Atlas", year: 2026 }))
    wait(20s)
    expect since.was_logged("POST /_calls/roll/set_left")
    _ = returned.send(Server.projects.record(Details { title: "Birch", year: 2026 }))
    expect tab.is_visible("Coordinator · ann@example.com")
  })
}

test "after the first admission, the form only invites guests" {
  play(() => {
    our = studio()
    our.make_ready()
    coordinator().send(admitting(our.gil))
    tab = coordinator().open_tab("/people")
    tab.click("Invite someone")
    expect not tab.is_visible("A founding member")
    tab.type("Their name", "Hana")
    tab.type("Their email", "hana@example.com")
    tab.click("Send invitation")
    expect tab.is_visible("5 members and 1 guest")
  })
}

test "a guest who opens the directory is told why they can't see it" {
  play(() => {
    expect guest("Gil").open_tab("/people").is_visible("That's only for members.")
  })
}

// ## Addresses

const use_ascii = "Type the address in plain ASCII. For a domain with accents, use its xn-- form."

fn invite_by_form(tab: BrowserTab, address: Str) {
  if tab.count(css("dialog form")) == 0 { tab.click("Invite someone") }
  tab.type("Their name", "Jo")
  tab.type("Their email", address)
  tab.click("A founding member")
  tab.click("Send invitation")
}

test "an address that isn't plain ASCII is refused and stays in the form, but its xn-- form works" {
  play(() => {
    (tab, since) = (in_chromium(coordinator().open_tab("/people")), checkpoint())
    for address in ["jo@straße.example", "max@müller.example", "jörg@example.com"] {
      invite_by_form(tab, address)
      expect recipients(since) == []
      expect tab.is_visible(use_ascii) and tab.value("Their email") == address
      reply = invite_directly(address)
      expect reply.status() == 400 and reply.text_at("message") == use_ascii
    }

    expect coordinator().send(Server.people.list()).size == 1 and recipients(since) == []
    invite_by_form(tab, "jo@xn--strae-oqa.example")
    expect recipients(since) == ["jo@xn--strae-oqa.example"]
  })
}

// Browsers rewrite the first row when it's in a domain, and each in their own way. The second row
// is ASCII that means something to a mail relay or a link.
const odd_pieces: List<Text> = [
  "ß", "ς", "ü", "İ", "\u{212a}", "\u{ff4a}", "\u{3002}", "\u{ad}", "\u{200d}", "\u{a0}", "\u{430}",
  "J", "+", "-", ".", ",", ";", " ", "%", "!", "<", "\"", "(x)", "@", "/", "xn--",
]

// What comes before a piece and after it.
const address_ends: List<(Text, Text)> = [
  ("jo@ex", "ample.com"), ("j", "o@example.com"), ("jo@example.com", ""),
]

test "whatever is typed, an invitation goes to just that address or to nobody" {
  set_time_limit(5m)
  play(() => {
    (start, end) = each(address_ends)
    typed = List.filled_by(odd_pieces.size, i => "{i}{start}{odd_pieces[i]}{end}")
    since = checkpoint()
    if each(true, false) {
      tab = in_chromium(coordinator().open_tab("/people"))
      for address in typed { invite_by_form(tab, address) }
    } else {
      for address in typed { _ = invite_directly(address) }
    }

    sent = recipients(since)
    expect not sent.is_empty()
    expect sent.filter(to => not typed.any(address => address.trim() == to)) == []
  })
}

test "an address is invited without the spaces around it, and a mistyped one is refused" {
  play(() => {
    (tab, since) = (coordinator().open_tab("/people"), checkpoint())
    for typed in ["jo", "jo@example.com,", "jo@example-.com", "Jo <jo@example.com>"] {
      invite_by_form(tab, typed)
      expect tab.count(css("dialog :is(.field-error, .form-error)")) == 1
    }

    invite_by_form(tab, " Jo@example.com ")
    expect recipients(since) == ["Jo@example.com"]
  })
}

test "whatever ADMIN_EMAIL is, a new server refuses it or its owner can sign in by typing it" {
  set_time_limit(5m)
  main.play_on([], autostart: false, () => {
    (start, end) = each(address_ends)
    (address, since) = ("{start}{each(odd_pieces)}{end}", checkpoint())
    scenarios.start(["ADMIN_EMAIL={address}"])
    wait(5s)
    if not since.exit_codes().is_empty() {
      // Stet's accounts refuse what isn't an address at all, in their own words.
      expect since.was_logged("ADMIN_EMAIL")
        or (address.bytes.is_ascii() and since.was_logged("bad_name"))
      return
    }

    tab = in_chromium(anonymous().open_tab("/"))
    tab.type("Email", address)
    tab.type("Password", "a-password")
    tab.click("Sign in")
    expect tab.is_visible("People")
  })
}
