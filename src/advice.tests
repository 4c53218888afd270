// What members are told that a guest still needs. model.tests also tries it on generated teams.
import test_tabs { BrowserTab, css }
import server/scenarios { becomes_true }
import ./helpers { Actor, coordinator, founder, guest, hints_on, project_of }
import ./main { play }
import ./roll

with scenarios, test_tabs

fn expect_advice(tab: BrowserTab, most_possible: Int, advice: Str) {
  tab.reload()
  expect tab.texts(css(".openings > p"))
    == ["Even if everyone vouched, the work so far would give {most_possible} of 3. {advice}"]
}

fn founders() -> (Actor, Actor, Actor) { (founder("Amara"), founder("Jonas"), founder("Mei")) }

test "a third project can be with someone from the first two" {
  play(() => {
    ((amara, jonas, mei), noor) = (founders(), guest("Noor"))
    team: List<Text> = [amara.id, jonas.id, mei.id, noor.id]
    (ferry, seeds) = (project_of("Ferry", team), project_of("Seeds", team))
    tab = mei.open_tab("/people/{noor.id}")
    expect_advice(tab, 2, "Noor needs 1 more project. The next project can be with any member.")
    for member in [amara, jonas, mei] { member.vouch(noor, [ferry, seeds]) }
    expect_advice(tab, 2, "Noor needs 1 more project. The next project can be with any member.")

    atlas = project_of("Atlas", [amara.id, noor.id])
    expect becomes_true(5s, () => tab.count(css(".openings > p")) == 0)
    expect tab.texts(css(".openings .person span:last-child, .openings li .muted"))
      == ["Amara", "by citing Atlas"]
    amara.vouch(noor, [ferry, seeds, atlas])
    expect becomes_true(5s, () => tab.is_visible("3 of 3 vouches."))
    expect noor.vouch_count() == 3
  })
}

test "a guest with one project needs two more" {
  play(() => {
    ((amara, jonas, mei), mateo) = (founders(), guest("Mateo"))
    _ = project_of("Ferry", [amara.id, jonas.id, mei.id, mateo.id])
    tab = mei.open_tab("/people/{mateo.id}")
    expect_advice(tab, 1, "Mateo needs 2 more projects. The next project can be with any member.")
  })
}

test "a guest who hasn't worked with a member needs three projects" {
  play(() => {
    ((_, _, mei), felix) = (founders(), guest("Felix"))
    tab = mei.open_tab("/people/{felix.id}")
    expect_advice(tab, 0, "Felix needs 3 more projects. The next project can be with any member.")
    _ = project_of("Ferry", [felix.id, guest("Noor").id])
    expect_advice(tab, 0, "Felix needs 3 more projects. The next project can be with any member.")
  })
}

test "a member is no help if nobody could take their place" {
  play(() => {
    ((amara, jonas, mei), yuki) = (founders(), guest("Yuki"))
    _ = project_of("Ferry", [amara.id, yuki.id])
    _ = project_of("Seeds", [jonas.id, mei.id, yuki.id])
    tab = mei.open_tab("/people/{yuki.id}")
    expect_advice(
      tab,
      2,
      "Yuki needs 1 more project. The next project can be with any member but Amara.",
    )
  })
}

test "the advice follows the roll, until there are too few members for anyone to be admitted" {
  play(() => {
    ((amara, jonas, mei), ines) = (founders(), guest("Ines"))
    for title in ["Ferry", "Seeds", "Atlas"] {
      _ = project_of(title, [amara.id, jonas.id, ines.id])
    }

    tab = amara.open_tab("/people/{ines.id}")
    expect_advice(
      tab,
      2,
      "Ines needs 1 more project. The next project can be with any member but Amara or Jonas.",
    )

    coordinator().send(Server.roll.set_left(jonas.id, true))
    expect_advice(
      tab,
      1,
      "Ines needs 2 more projects. The next project can be with any member but Amara.",
    )
    coordinator().send(Server.roll.set_left(mei.id, true))
    expect_advice(tab, 1, "Nobody can be admitted until the collective has three members.")
  })
}

// Neither the order in which these two joined nor their names' bytes would put Jonas last.
test "members are named in the order of their names, whatever their capitals and accents" {
  play(() => {
    ((_, jonas, mei), ines) = (founders(), guest("Ines"))
    name = each("Émile", "de Vries")
    mei.rename(name)
    _ = (project_of("Ferry", [jonas.id, ines.id]), project_of("Seeds", [mei.id, ines.id]))
    expect_advice(
      jonas.open_tab("/people/{ines.id}"),
      2,
      "Ines needs 1 more project. The next project can be with any member but {name} or Jonas.",
    )
  })
}

test "the next vouch and the next project each have their own heading" {
  play(() => {
    (amara, gil, _) = (founder("Amara"), guest("Gil"), founder("Bo"))
    solo = project_of("Solo", [amara.id, gil.id])
    tab = amara.open_tab("/people/{gil.id}")
    vouch: List<Text> = ["Who could add the next vouch", "Amara", "by citing Solo"]
    work: List<Text> = [
      "Work still needed",
      "Even if everyone vouched, the work so far would give 1 of 3. Gil needs 2 more projects. The next project can be with any member but Amara.",
    ]
    expect hints_on(tab) == vouch + work
    amara.vouch(gil, [solo])
    tab.reload()
    expect hints_on(tab) == work
  })
}

test "a guest whose work could give three vouches has no heading about work" {
  play(() => {
    hana = guest("Hana")
    for (name, title) in [("Ann", "Atlas"), ("Bo", "Birch"), ("Amara", "Coral")] {
      _ = project_of(title, [founder(name).id, hana.id])
    }

    expect hints_on(coordinator().open_tab("/people/{hana.id}")).join(" | ")
      == "Who could add the next vouch | Ann | by citing Atlas | Bo | by citing Birch | Amara | by citing Coral"
  })
}

test "if no single vouch would help, that's said under the heading about vouches" {
  play(() => {
    ((amara, jonas, mei), noor) = (founders(), guest("Noor"))
    ferry = project_of("Ferry", [amara.id, jonas.id, noor.id])
    _ = project_of("Seeds", [amara.id, noor.id])
    amara.vouch(noor, [ferry])
    atlas = project_of("Atlas", [mei.id, noor.id])
    mei.vouch(noor, [atlas])
    expect hints_on(mei.open_tab("/people/{noor.id}")) == [
      "Who could add the next vouch",
      "No single vouch would help yet. Someone who has vouched has to cite more of their projects first.",
    ]
  })
}
