// Scenes on data that an earlier release saved.
import calls { Edit }
import test_tabs { css }
import server/scenarios { anonymous, checkpoint, start, wait }
import ./admissions
import ./helpers { coordinator, in_chromium, mailed_code, project_of, recipients, set_team }
import ./main
import ./people
import ./projects { Details }
import ./reset
import ./roll

// From the built server at commit 090046c. Cora is its coordinator, Ann left while she was one too,
// and Bo has seven concerns open about the guest Gil, from "Worry 1" to "Worry 7".
pub const earlier_data = embed "../test/earlier_data/"

// From the built server at commit f84f802. Cora had admitted Yuki, and Gil was ready.
const before_notices = embed "../test/before_notices/"

// From the built server at commit 75be956. For Gil, Ann cites "Işık", Bo cites "IŞIK" and Max cites
// Atlas, and notice was given while the relay was down. Max is at max@xn--mller-kva.example, as
// Chromium sent max@müller.example. Jo was invited by a direct call at jo@straße.example, and
// hasn't accepted.
const twin_titles = embed "../test/twin_titles/"

// From a scene at commit 11850c8, since a welcome takes three days to come by. With the relay down,
// Hana asked Ann for a vouch on Dune, and Gil was given notice and then admitted.
const waiting_mail = embed "../test/waiting_mail/"

// Runs a scene on one of those, with the server yet to be started.
fn load(saved: [(Str, [u8])], scene: fn()) {
  paths = saved.map(file => "data/{file.0}")
  files = List.filled_by(saved.size, i => (paths[i][..], saved[i].1))
  main.play_on(files, autostart: false, scene)
}

// Starts the server on one of those, and runs a scene in which Cora can sign in.
pub fn play(saved: [(Str, [u8])], scene: fn()) {
  load(saved, () => {
    start([])
    renew_password("Cora")
    scene()
  })
}

// Scenes use a faster hash, which matches no password that a real server saved.
pub fn renew_password(name: Str) {
  since = checkpoint()
  anonymous().send(Server.reset.send_link("{name.lower_ascii()}@example.com"))
  anonymous().send(Server.reset.set_password(mailed_code(name, since), "a-password"))
}

pub fn id_of(name: Str) -> Text {
  everyone = coordinator().send(Server.people.list())
  everyone.first_where(it => it.profile.name == name)?.id else panic("the data has no such person")
}

test "an admission from before notices stands, and a guest who was ready needs notice"
    with scenarios, test_tabs {
  load(before_notices, () => {
    since = checkpoint()
    start([])
    wait(1h)
    expect since.outgoing_calls("MAIL").is_empty()

    renew_password("Cora")
    tab = coordinator().open_tab("/")
    expect tab.texts(css(".guest h3")) == ["Gil"] and tab.texts(css(".needs_notice h3")) == ["Gil"]
    tab.visit("/people/{id_of("Yuki")}")
    expect tab.is_visible("Admitted by Coordinator on Jan 8, 2027")
    expect not tab.screen().lower_ascii().contains("notice")
  })
}

test "twin titles that are already saved both count, and a third is refused" with scenarios {
  play(twin_titles, () => {
    cora = coordinator()
    counted = cora.send(Server.admissions.readiness(id_of("Gil"))).counted
    expect counted.map(it => it.project.name) == ["Işık", "IŞIK", "Atlas"]
    refusal = "There's already a project called Işık."
    expect project_of("isik", []) fails e and e.message == refusal

    twin = counted[1].project.id
    expect set_team(twin, []) fails e and e.message == refusal
    saved = cora.send(Server.projects.one(twin)).details
    _ = cora.send(Server.projects.correct(twin, Edit.of(saved, Details {
      ..saved,
      title: "Işık 2",
    })))

    expect cora.send(Server.admissions.readiness(id_of("Gil"))).counted.size == 3
  })
}

test "someone who was invited at a domain with an accent still signs in by typing it"
    with scenarios, test_tabs {
  play(twin_titles, () => {
    (tab, since) = (in_chromium(anonymous().open_tab("/forgot-password")), checkpoint())
    tab.type("Email", "max@müller.example")
    tab.click("Send a link")
    expect recipients(since) == ["max@xn--mller-kva.example"]
    code = since.outgoing_calls("MAIL")[0].body.lines()[0].cut('#').1 else panic("it has a code")
    anonymous().send(Server.reset.set_password(code, "a-password"))

    tab.visit("/")
    tab.type("Email", "max@müller.example")
    tab.type("Password", "a-password")
    tab.click("Sign in")
    expect tab.has_text(css(".own-account"), "Max")
  })
}

test "an earlier invitation that isn't plain ASCII is sent again to its own domain" with scenarios {
  play(twin_titles, () => {
    since = checkpoint()
    coordinator().send(Server.roll.invite_again(id_of("Jo")))
    expect recipients(since) == ["jo@xn--strae-oqa.example"]
  })
}

test "a notice from before the warning about mail goes without it, and leads to an admission"
    with scenarios, test_tabs {
  play(twin_titles, () => {
    office = coordinator().open_tab("/people/{id_of("Gil")}")
    office.click("Admit Gil")
    expect not office.screen().contains("emailed")
    office.click("Admit")
    expect office.is_visible("Gil is now a member.")
  })
}

test "each kind of mail that an earlier release left waiting is sent once" with scenarios {
  load(waiting_mail, () => {
    since = checkpoint()
    start([])
    wait(1h)
    sent = since.outgoing_calls("MAIL").map(it => "{it.header("to")}: {it.header("subject")}")
    expect sent.sorted() == [
      "ann@example.com: Hana asks for a vouch on Dune",
      "ann@example.com: Notice: Gil may be admitted",
      "bo@example.com: Notice: Gil may be admitted",
      "cora@example.com: Notice: Gil may be admitted",
      "cora@example.com: The notice about Gil has ended",
      "cy@example.com: Notice: Gil may be admitted",
      "gil@example.com: Welcome to the collective",
    ]
  })
}
