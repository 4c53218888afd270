import calls { Edit }
import tasks
import server/scenarios { TestClient, anonymous, checkpoint, kill, start, stored_rows }
import ./helpers { Actor, collective, delete_project, project_of, readers, set_team }
import ./main { play }
import ./progress
import ./projects { Details }
import ./roll

with scenarios

// The titles of the projects that have the button.
fn offered(person: Actor) -> List<Text> {
  person.send(Server.progress.mine()).projects.filter(it => it.can_ask).map(it => it.title)
}

fn asked(person: Actor, title: Str) -> List<Text> { person.own_project(title).ask?.names else [] }

fn refusal(client: TestClient, handle: Str) -> Text {
  client.send(Server.asks.ask(handle)) catch refused { return refused.message }
  panic("the ask was accepted")
}

test "each guest can ask once about each project that has a member" {
  play(() => {
    our = collective()
    expect offered(our.gil) == ["Atlas", "Ferry"] and offered(our.ann).is_empty()
    our.gil.ask("Ferry")
    kill()
    start([])
    expect offered(our.gil) == ["Atlas"] and asked(our.gil, "Ferry") == ["Ann", "Bo"]
    our.gil.ask("Atlas")
    expect offered(our.gil).is_empty() and asked(our.gil, "Atlas") == ["Cora", "Dev"]
    expect our.gil.vouch_count() == 0
    expect offered(our.hana) == ["Solo", "Ferry"] and asked(our.hana, "Ferry").is_empty()
  })
}

test "of two asks at the same moment, just one is saved and mailed" {
  play(() => {
    (our, since) = (collective(), checkpoint())
    call = Server.asks.ask(our.gil.own_project("Ferry").handle)
    simulate(only: [], () => {
      replies = tasks.map_index(2, _ => our.gil.client.post_call(call))
      expect replies.count(it => it.status() == 200) == 1
      expect replies.count(it => it.contains("You've already asked about Ferry.")) == 1
      expect readers(since) == ["ann", "bo"]
    })
  })
}

test "an ask outlasts changes to the title and the team, and doesn't take in newcomers" {
  play(() => {
    (our, since) = (collective(), checkpoint())
    handle = our.gil.own_project("Ferry").handle
    our.gil.ask("Ferry")
    saved = our.cora.send(Server.projects.one(our.ferry)).details
    renamed = Details { ..saved, title: "Ferry signs", team: saved.team + [our.amara.id] }
    _ = our.cora.send(Server.projects.correct(our.ferry, Edit.of(saved, renamed)))
    set_team(our.ferry, renamed.team.filter(id => id != our.gil.id))
    set_team(our.ferry, renamed.team)
    expect offered(our.gil) == ["Atlas"] and asked(our.gil, "Ferry signs") == ["Ann", "Bo"]
    expect refusal(our.gil.client, handle) == "You've already asked about Ferry signs."
    expect readers(since) == ["ann", "bo"]
  })
}

test "an ask from an out-of-date page is about the same project, though another has its title" {
  play(() => {
    our = collective()
    handle = our.gil.own_project("Ferry").handle
    saved = our.cora.send(Server.projects.one(our.ferry)).details
    renaming = Edit.of(saved, Details { ..saved, title: "Ferry signs" })
    _ = our.cora.send(Server.projects.correct(our.ferry, renaming))
    _ = project_of("Ferry", [our.amara.id, our.gil.id])
    our.gil.send(Server.asks.ask(handle))
    expect offered(our.gil) == ["Ferry", "Atlas"] and asked(our.gil, "Ferry signs") == ["Ann", "Bo"]
  })
}

test "the names follow the team's order, and keep those who have left it" {
  play(() => {
    our = collective()
    our.gil.ask("Ferry")
    set_team(our.ferry, [our.gil.id, our.bo.id, our.ann.id])
    our.ann.rename("Annie")
    our.cora.send(Server.roll.set_left(our.bo.id, true))
    expect asked(our.gil, "Ferry") == ["Bo", "Annie"]

    our.gil.ask("Atlas")
    set_team(our.atlas, [our.gil.id])
    our.cora.rename("Cora L.")
    our.cora.send(Server.roll.delete_invitation(our.dev.id))
    expect asked(our.gil, "Atlas") == ["Cora", "Dev"]
  })
}

test "only a guest can ask, about a project of their own that has a member" {
  play(() => {
    (our, since) = (collective(), checkpoint())
    (ferry, zine) = (our.gil.own_project("Ferry").handle, our.gil.own_project("Zine").handle)
    for handle in [our.hana.own_project("Solo").handle, "", our.ferry] {
      expect refusal(our.gil.client, handle) == "That isn't one of your projects."
    }

    expect refusal(our.gil.client, zine) == "There's no member to ask about Zine."
    expect refusal(our.ann.client, ferry) == "Only a guest can ask for a vouch."
    expect anonymous().post_call(Server.asks.ask(ferry)).status() == 401
    expect stored_rows("asks").is_empty() and readers(since).is_empty()
  })
}

test "an ask is refused at 3 of 3, and allowed again at 2" {
  play(() => {
    our = collective()
    handle = our.gil.own_project("Atlas").handle
    our.give_vouches()
    expect offered(our.gil).is_empty()
    expect refusal(our.gil.client, handle) == "You already have all three vouches."
    our.amara.withdraw_vouch(our.gil)
    expect offered(our.gil).has("Atlas")
    our.gil.send(Server.asks.ask(handle))
  })
}

test "a project's asks go when it's deleted, and no others" {
  play(() => {
    our = collective()
    for (asker, title) in [(our.gil, "Ferry"), (our.hana, "Ferry"), (our.gil, "Atlas")] {
      asker.ask(title)
    }

    delete_project(our.ferry)
    expect stored_rows("asks").size == 1 and asked(our.gil, "Atlas") == ["Cora", "Dev"]
  })
}
