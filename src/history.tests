import test_tabs { css }
import server/scenarios
import ./concerns
import ./helpers { admitting, coordinator, delete_project, founder, project_of, studio }
import ./main { play }
import ./roll

with scenarios, test_tabs

test "a new member's screen keeps how they joined, even if a project or a voucher goes" {
  play(() => {
    (our, cora) = (studio(), coordinator())
    _ = project_of("Dune", [our.ann.id])
    our.make_ready()
    our.ann.vouch(our.gil, [our.atlas], "Calm under pressure.")
    cora.send(admitting(our.gil))
    delete_project(our.atlas)
    cora.send(Server.roll.set_left(our.bo.id, true))

    tab = our.gil.open_tab("/people/{our.gil.id}")
    expect tab.texts(css(".seats li")) == ["Ann on Atlas", "Bo on Birch", "Cy on Coral"]
    expect tab.is_visible("Admitted by Coordinator on Mar 4, 2027")
    expect tab.is_visible("“Calm under pressure.”") and not tab.is_visible("Raise a concern")
    expect tab.texts(css(".their-projects a")) == ["Coral", "Birch"]
    expect not tab.is_visible("Founding member")
  })
}

test "anyone who came in without vouches is shown as a founding member" {
  play(() => {
    ann = founder("Ann")
    tab = founder("Bo").open_tab("/people/{ann.id}")
    expect tab.is_visible("Founding member") and not tab.is_visible("Vouched in")
  })
}

test "members still see the vouches and concerns of a guest who has left" {
  play(() => {
    our = studio()
    our.ann.vouch(our.gil, [our.atlas], "Calm under pressure.")
    _ = our.bo.send(Server.concerns.raise(our.gil.id, "Missed two handovers."))
    coordinator().send(Server.roll.set_left(our.gil.id, true))
    tab = our.bo.open_tab("/people/{our.gil.id}")
    expect tab.is_visible("Missed two handovers.") and tab.is_visible("“Calm under pressure.”")
    expect not tab.is_visible("Raise a concern") and not tab.is_visible("Vouch")

    tab.click("Withdraw concern")
    tab.click("Withdraw")
    expect our.ann.send(Server.concerns.about(our.gil.id)).is_empty()
  })
}

type Fate = stays | leaves | returns

fn meet(fate: Fate, id: Str) {
  if fate is not :stays { coordinator().send(Server.roll.set_left(id, true)) }
  if fate is :returns { coordinator().send(Server.roll.set_left(id, false)) }
}

test "a person's screen has each vouch and open concern once, whatever has become of anyone" {
  play(() => {
    our = studio()
    our.make_ready()
    is_admitted = each(false, true)
    if is_admitted {
      coordinator().send(admitting(our.gil))
    } else {
      for text in ["Late.", "Curt."] { _ = our.bo.send(Server.concerns.raise(our.gil.id, text)) }
    }

    meet(each(Fate.all), our.gil.id)
    meet(each(Fate.all), our.bo.id)
    tab = our.ann.open_tab("/people/{our.gil.id}")
    expect tab.texts(css(".vouch .person span:last-child")) == ["Ann", "Bo", "Cy"]
    expect tab.texts(css(".concern .written")).join(" ")
      == if is_admitted { "" } else { "Late. Curt." }
  })
}
