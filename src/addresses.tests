import json
import test_tabs { BrowserTab, css }
import server/scenarios { Reply, anonymous, checkpoint, wait }
import ./account
import ./helpers { coordinator, founder, in_chromium, invitation, recipients }
import ./main { play }
import ./people
import ./roll { Invitation }

with scenarios, test_tabs

// ## Invitations

const use_ascii = "Type the address in plain ASCII. For a domain with accents, use its xn-- form."

// Invites Jo as a founder with no page in between, so the address can be any text at all.
fn invite_directly(email: Str) -> Reply {
  body = json.fill(
    `{"invitation": {"name": "Jo", "email": ?, "craft": "", "invited_as": "founder"}}`,
    email,
  )
  coordinator().post("/_calls/roll/invite", body)
}

fn invite_by_form(tab: BrowserTab, address: Str) {
  if tab.count(css("dialog form")) == 0 { tab.click("Invite someone") }
  tab.type("Their name", "Jo")
  tab.type("Their email", address)
  tab.click("A founding member")
  tab.click("Send invitation")
}

test "an address that isn't plain ASCII is refused and stays in the form, but its xn-- form works" {
  play(() => {
    (tab, since) = (in_chromium(coordinator().open_tab("/people")), checkpoint())
    for address in ["jo@straße.example", "max@müller.example", "jörg@example.com"] {
      invite_by_form(tab, address)
      expect recipients(since) == []
      expect tab.is_visible(use_ascii) and tab.value("Their email") == address
      reply = invite_directly(address)
      expect reply.status() == 400 and reply.text_at("message") == use_ascii
    }

    expect coordinator().send(Server.people.list()).size == 1 and recipients(since) == []
    invite_by_form(tab, "jo@xn--strae-oqa.example")
    expect recipients(since) == ["jo@xn--strae-oqa.example"]
  })
}

// Browsers rewrite the first row when it's in a domain, and each in their own way. The second row
// is ASCII that means something to a mail relay or a link.
const odd_pieces: List<Text> = [
  "ß", "ς", "ü", "İ", "\u{212a}", "\u{ff4a}", "\u{3002}", "\u{ad}", "\u{200d}", "\u{a0}", "\u{430}",
  "J", "+", "-", ".", ",", ";", " ", "%", "!", "<", "\"", "(x)", "@", "/", "xn--",
]

// What comes before a piece and after it.
const address_ends: List<(Text, Text)> = [
  ("jo@ex", "ample.com"), ("j", "o@example.com"), ("jo@example.com", ""),
]

test "whatever is typed, an invitation goes to just that address or to nobody" {
  set_time_limit(5m)
  play(() => {
    (start, end) = each(address_ends)
    typed = List.filled_by(odd_pieces.size, i => "{i}{start}{odd_pieces[i]}{end}")
    since = checkpoint()
    if each(true, false) {
      tab = in_chromium(coordinator().open_tab("/people"))
      for address in typed { invite_by_form(tab, address) }
    } else {
      for address in typed { _ = invite_directly(address) }
    }

    sent = recipients(since)
    expect not sent.is_empty()
    expect sent.filter(to => not typed.any(address => address.trim() == to)) == []
  })
}

test "an address is invited without the spaces around it, and a mistyped one is refused" {
  play(() => {
    (tab, since) = (coordinator().open_tab("/people"), checkpoint())
    for typed in ["jo", "jo@example.com,", "jo@example-.com", "Jo <jo@example.com>"] {
      invite_by_form(tab, typed)
      expect tab.count(css("dialog :is(.field-error, .form-error)")) == 1
    }

    invite_by_form(tab, " Jo@example.com ")
    expect recipients(since) == ["Jo@example.com"]
  })
}

// ## ADMIN_EMAIL

test "whatever ADMIN_EMAIL is, a new server refuses it or its owner can sign in by typing it" {
  set_time_limit(5m)
  main.play_on([], autostart: false, () => {
    (start, end) = each(address_ends)
    (address, since) = ("{start}{each(odd_pieces)}{end}", checkpoint())
    scenarios.start(["ADMIN_EMAIL={address}"])
    wait(5s)
    if not since.exit_codes().is_empty() {
      // Stet's accounts refuse what isn't an address at all, in their own words.
      expect since.was_logged("ADMIN_EMAIL")
        or (address.bytes.is_ascii() and since.was_logged("bad_name"))
      return
    }

    tab = in_chromium(anonymous().open_tab("/"))
    tab.type("Email", address)
    tab.type("Password", "a-password")
    tab.click("Sign in")
    expect tab.is_visible("People")
  })
}

test "a new server doesn't start with an ADMIN_EMAIL that isn't plain ASCII, and adds nobody" {
  main.play_on([], autostart: false, () => {
    since = checkpoint()
    scenarios.start(["ADMIN_EMAIL={each("cora@müller.example", "jörg@example.com")}"])
    wait(5s)
    expect since.exit_codes() == [2]
    expect since.was_logged("ADMIN_EMAIL: {use_ascii}")

    scenarios.start(["ADMIN_EMAIL=cora@xn--mller-kva.example"])
    wait(5s)
    signing_in = Server.account.sign_in("cora@xn--mller-kva.example", "a-password")
    cora = scenarios.as_user("Cora").with_login(anonymous().post_call(signing_in))
    expect cora.send(Server.people.list()).map(it => it.email else "")
      == ["cora@xn--mller-kva.example"]
  })
}

test "a server that has data doesn't start with an ADMIN_EMAIL that nobody could sign in with" {
  play(() => {
    (ann, since) = (founder("Ann"), checkpoint())
    scenarios.kill()
    scenarios.start(["ADMIN_EMAIL={each("di@müller.example", "di@example.com-")}"])
    expect since.exit_codes() == [2] and since.was_logged("ADMIN_EMAIL: ")
    scenarios.start(["ADMIN_EMAIL=cora@example.com"])
    expect ann.send(Server.people.list()).size == 2
  })
}

test "a domain that can't exist is refused in the same words in an invitation and in ADMIN_EMAIL" {
  play(() => {
    (email, bad_domain) = ("jo@example-.com", "That address's domain isn't valid.")
    expect coordinator()
        .send(Server.roll.invite(Invitation { ..invitation("Jo", :guest), email })) fails e
      and e.message == bad_domain
      and e.field == "email"

    scenarios.kill()
    since = checkpoint()
    scenarios.start(["ADMIN_EMAIL={email}"])
    expect since.exit_codes() == [2] and since.was_logged("ADMIN_EMAIL: {bad_domain}")
  })
}
