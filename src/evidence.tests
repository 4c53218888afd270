import test_tabs { BrowserTab, css }
import server/scenarios
import ./helpers { coordinator, founder, guest, project_of, studio }
import ./main { play }
import ./board
import ./guests
import ./projects { Details }
import ./roll

with scenarios, test_tabs

fn openings_in(tab: BrowserTab) -> List<Text> {
  tab.texts(css(".openings .person span:last-child, .openings li .muted"))
}

test "the drawing has a line for each citation, and those that count are bold" {
  play(() => {
    our = studio()
    our.ann.vouch(our.gil, [our.atlas, our.coral], "Calm under pressure.")
    for member in [our.bo, our.cy] { member.vouch(our.gil, [our.atlas]) }
    tab = our.cy.open_tab("/people/{our.gil.id}")
    expect tab.texts(css(".lineup a")) == ["Ann", "Bo", "Cy", "Atlas", "Birch", "Coral"]
    expect tab.texts(css(".lineup a.counted.place-0")) == ["Ann", "Coral"]
    expect tab.texts(css(".lineup a.counted.place-1")) == ["Bo", "Atlas"]
    expect tab.count(css(".threads path")) == 4 and tab.count(css("path.counted")) == 2
    expect tab.attribute(css("path.counted.place-0"), "d") == "M0 1 C1 1 1 5 2 5"
    expect tab.attribute(css("path.counted.place-1"), "d") == "M0 3 C1 3 1 1 2 1"

    expect tab.texts(css(".vouch .badge")) == ["Atlas", "Coral · counts", "Atlas · counts", "Atlas"]
    expect tab.is_visible("“Calm under pressure.”")
  })
}

test "the screen names just the citations that would raise the count" {
  play(() => {
    (ann, bo, cy, gil) = (founder("Ann"), founder("Bo"), founder("Cy"), guest("Gil"))
    atlas = project_of("Atlas", [ann.id, bo.id, cy.id, gil.id])
    birch = project_of("Birch", [ann.id, gil.id, guest("Hana").id])
    ann.vouch(gil, [atlas])
    tab = cy.open_tab("/people/{gil.id}")

    // No one citation helps yet, since it takes both Ann's move to Birch and a vouch on Atlas.
    expect openings_in(tab).is_empty()

    ann.vouch(gil, [atlas, birch])
    tab.reload()
    expect openings_in(tab) == ["Bo", "by citing Atlas", "Cy", "by citing Atlas"]

    bo.vouch(gil, [atlas])
    tab.reload()
    expect openings_in(tab).is_empty()
    expect tab.has_text(css(".openings"), "the work so far would give 2 of 3")
  })
}

test "a guest isn't sent to find more work when a member only has to cite more" {
  play(() => {
    (ann, bo, cy, gil) = (founder("Ann"), founder("Bo"), founder("Cy"), guest("Gil"))
    ann.vouch(gil, [project_of("Atlas", [ann.id, bo.id, gil.id])])
    _ = project_of("Birch", [ann.id, gil.id])
    cy.vouch(gil, [project_of("Coral", [cy.id, gil.id])])
    expect bo.open_tab("/people/{gil.id}").has_text(css(".openings"), "has to cite more")
  })
}

test "the vouch of a member who has left is shown as lapsed, and has no line" {
  play(() => {
    our = studio()
    our.give_three_vouches()
    coordinator().send(Server.roll.set_left(our.bo.id, true))
    tab = our.ann.open_tab("/people/{our.gil.id}")
    expect tab.texts(css(".vouch .badge"))
      == ["Atlas · counts", "Birch · no longer counts", "Coral · counts"]
    expect tab.count(css(".threads path")) == 2 and openings_in(tab).is_empty()
  })
}

test "the board and a guest's screen open when two members cite 200 projects each" {
  play(() => {
    (ann, bo, gil, cora) = (founder("Ann"), founder("Bo"), guest("Gil"), coordinator())
    var project_ids = List<Text>()
    for number in 0..200 {
      details = Details { title: "Job {number}", year: 2026, team: [ann.id, bo.id, gil.id] }
      project_ids.push(cora.send(Server.projects.record(details)))
    }

    for member in [ann, bo] { member.vouch(gil, project_ids) }
    cards = ann.send(Server.board.cards()) else panic("Ann is a member")
    expect cards.map(card => (Int(card.readiness.counted.size), card.own_part))
      == [(2, :has_vouched)]
    case = ann.send(Server.guests.case_for(gil.id)) else panic("Gil is a guest")
    expect case.openings.is_empty() and case.outlook.most_possible == 2
  })
}
