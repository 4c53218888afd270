// A collective that has been running for a while, with a guest at each stage. It's for tests of the
// screens, and for taking pictures of them with `stet eval`.
import calls { Edit }
import server/scenarios { TestClient }
import ./account { Profile }
import ./concerns
import ./helpers { Actor, coordinator, founder, guest, serve_notice }
import ./notices
import ./projects { Details }

pub data Showcase {
  amara: Actor,
  noor: Actor,
  mateo: Actor,
  felix: Actor,
  ines: Actor,
  tomas: Actor,
}

pub fn showcase() -> Showcase {
  introduce(coordinator(), "Cora Lindqvist", "Design operations", "Malmö")
  amara = known(founder("Amara"), "Amara Okafor", "Brand identity", "Lagos")
  jonas = known(founder("Jonas"), "Jonas Weber", "Type design", "Leipzig")
  mei = known(founder("Mei"), "Mei Tanaka", "Motion", "Osaka")
  ravi = known(founder("Ravi"), "Ravi Subramaniam", "Service design", "Chennai")
  yuki = known(guest("Yuki"), "Yuki Sørensen", "Illustration", "Aarhus")
  noor = known(guest("Noor"), "Noor Haddad", "Editorial design", "Amman")
  mateo = known(guest("Mateo"), "Mateo Álvarez", "Wayfinding", "Valparaíso")
  felix = known(guest("Felix"), "Felix Dubois", "Packaging", "Lyon")

  ferry = project("Ferry wayfinding", "Tern Line", 2026, [amara, jonas, mei, mateo, noor])
  seeds = project("Seed library identity", "Kindred Gardens", 2026, [jonas, mateo, felix, noor])
  museum = project("Night museum posters", "Museo del Mar", 2027, [amara, ravi, mateo, felix])
  atlas = project("Atlas of small rivers", "Fieldnote Press", 2025, [mei, ravi, noor, felix, yuki])

  amara.vouch(
    mateo,
    [ferry],
    "He walked the whole terminal with a wheelchair user before drawing a sign.",
  )
  jonas.vouch(mateo, [ferry, seeds], "Generous in critique, and his files are a joy to inherit.")
  mei.vouch(mateo, [ferry])
  amara.vouch(noor, [ferry], "Noor made a timetable that people pin to their fridges.")
  jonas.vouch(noor, [ferry, seeds], "The best eye for bilingual layout that I've worked with.")
  mei.vouch(noor, [atlas], "Kept three time zones moving without a single meeting.")
  for (member, cited) in [(amara, museum), (jonas, seeds), (mei, atlas)] {
    member.vouch(felix, [cited])
  }

  ines = known(guest("Ines"), "Inês Carvalho", "Lettering", "Porto")
  tomas = known(guest("Tomas"), "Tomas Novak", "Exhibitions", "Brno")
  for (member, title) in [(amara, "Tram tickets"), (mei, "Opera titles"), (ravi, "Clinic forms")] {
    cited = project(title, "City of Brno", 2026, [member, ines, tomas])
    for candidate in [ines, tomas] { member.vouch(candidate, [cited]) }
  }

  for candidate in [ines, felix] { coordinator().send(Server.notices.give(candidate.id, 7)) }
  serve_notice(noor)
  worry = "The posters are in his portfolio with no credit to the team. I've asked him about it."
  _ = ravi.send(Server.concerns.raise(felix.id, worry))
  Showcase { amara, noor, mateo, felix, ines, tomas }
}

fn known(actor: Actor, name: Str, craft: Str, place: Str) -> Actor {
  introduce(actor.client, name, craft, place)
  actor
}

fn introduce(client: TestClient, name: Str, craft: Str, place: Str) {
  saved = client.send(Server.account.me()).profile
  _ = client.send(Server.account.edit_profile(Edit.of(saved, Profile { name, craft, place })))
}

fn project(title: Str, client: Str, year: Int, team: [Actor]) -> Text {
  details = Details { title, client, year, team: team.map(it => it.id) }
  coordinator().send(Server.projects.record(details))
}
