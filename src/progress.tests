import test_tabs { css }
import server/scenarios { becomes_true, checkpoint, day, kill, move_clock, start, wait }
import ./concerns
import ./helpers {
  admitting, collective, guest, mail_to, project_of, readers, sign_in_by_form, studio,
}
import ./main { play }
import ./projects { Details }

with scenarios, test_tabs

test "a new guest has no vouches and no projects" {
  play(() => {
    tab = guest("Gil").open_tab("/")
    expect tab.is_visible("You have 0 of 3 vouches") and tab.count(css("main .filled")) == 0
    expect tab.has_text(css("main"), "Your projects will appear here")
      and tab.count(css("nav")) == 0
    expect tab.has_text(css(".steps"), "members get some days' notice")
  })
}

test "a guest watches their count of separate vouches, and sees only their own projects" {
  play(() => {
    our = studio()
    _ = project_of("Dune", [our.ann.id])
    tab = our.gil.open_tab("/")
    for member in [our.ann, our.bo, our.cy] { member.vouch(our.gil, [our.atlas, our.birch]) }
    expect becomes_true(5s, () => tab.is_visible("You have 2 of 3 vouches"))
    expect tab.count(css("main .filled")) == 2
    expect tab.texts(css(".list strong")) == ["Coral", "Birch", "Atlas"]
    expect tab.texts(css(".list small"))[0] == "With Ann, Bo, and Cy"
  })
}

test "a concern changes nothing on a guest's screen" {
  play(() => {
    our = studio()
    our.give_three_vouches()
    tab = our.gil.open_tab("/")
    as_it_was = tab.screen()
    _ = our.ann.send(Server.concerns.raise(our.gil.id, "Missed two handovers."))
    wait(5s)
    expect tab.screen() == as_it_was and tab.is_visible("You have 3 of 3 vouches")
  })
}

test "a guest's screen is the same all through a notice, and their only mail is the welcome" {
  play(() => {
    (our, since) = (collective(), checkpoint())
    our.give_vouches()
    tab = our.gil.open_tab("/")
    as_it_was = tab.screen()
    var concern_id = ""
    for today in [0, 2, 4, 6, 8] {
      if today == 0 { _ = our.give_notice(7) } else { move_clock(day * 2) }
      if today == 2 {
        concern_id = our.bo.send(Server.concerns.raise(our.gil.id, "Late."))
      }

      wait(5s)
      expect tab.screen() == as_it_was
    }

    our.bo.send(Server.concerns.withdraw(our.gil.id, concern_id))
    our.cora.send(admitting(our.gil))
    expect mail_to("Gil", since).starts_with("You're now a member")
    expect since.outgoing_calls("MAIL gil@example.com").size == 1
  })
}

test "a guest asks from their page, and a member follows the link and vouches" {
  play(() => {
    (our, since) = (collective(), checkpoint())
    tab = our.gil.open_tab("/")
    expect tab.texts(css(".list strong")) == ["Zine", "Atlas", "Ferry"]
    expect tab.texts(css(".asking")) == ["Ask for a vouch", "Ask for a vouch"]
    expect not tab.is_visible("Ask for a vouch on Zine")
    tab.click("Ask for a vouch on Ferry")
    rows: List<Text> = ["Ask for a vouch", "You asked Ann and Bo on Mar 1, 2027."]
    expect tab.texts(css(".asking")) == rows and readers(since) == ["ann", "bo"]
    wait(day * 2)
    kill()
    start([])
    tab.reload()
    expect tab.texts(css(".asking")) == rows and tab.is_visible("You have 0 of 3 vouches")

    link = mail_to("Ann", since).lines()[4]
    anns = our.ann.open_tab(link["https://app.example".size..])
    anns.click(css("fieldset input"))
    anns.click("Vouch")
    expect becomes_true(20s, () => tab.is_visible("You have 1 of 3 vouches"))
    expect tab.texts(css(".asking")) == rows
  })
}

test "the buttons go at 3 of 3, when an out-of-date one is refused, and come back at 2" {
  play(() => {
    our = collective()
    our.gil.ask("Ferry")
    tab = our.gil.open_tab("/")
    tab.set_network(:offline)
    our.give_vouches()
    tab.click("Ask for a vouch on Atlas")
    tab.set_network(:ok)
    expect becomes_true(20s, () => tab.has_text(css("body"), "You already have all three vouches."))
    expect becomes_true(30s, () => tab.is_visible("You have 3 of 3 vouches"))
    expect tab.texts(css(".asking")) == ["You asked Ann and Bo on Mar 1, 2027."]
    our.amara.withdraw_vouch(our.gil)
    expect becomes_true(5s, () => tab.is_visible("Ask for a vouch on Atlas"))
  })
}

test "an ask whose reply is lost is saved once, and isn't shown as refused" {
  play(() => {
    (our, since) = (collective(), checkpoint())
    tab = our.gil.open_tab("/")
    tab.set_network(:lost_reply(1))
    tab.click("Ask for a vouch on Atlas")
    expect readers(since) == ["cora", "dev"] and not tab.has_text(css("body"), "already asked")
    expect tab.is_visible("You asked Cora and Dev on Mar 1, 2027.")
  })
}

test "an ask's date is in the reader's own time" {
  play(() => {
    collective().gil.ask("Ferry")
    tab = test_tabs.open_blank_tab()
    tab.set_time_zone("Pacific/Honolulu")
    tab.visit("/")
    sign_in_by_form(tab, "Gil", "a-password")
    expect tab.is_visible("You asked Ann and Bo on Feb 28, 2027.")
  })
}

test "a project's row fits a phone, before and after an ask, with the longest names" {
  play(() => {
    (our, long) = (collective(), "W".repeat(80))
    our.ann.rename(long)
    team: List<Text> = [our.ann.id, our.bo.id, our.gil.id]
    _ = our.cora.send(Server.projects.record(Details {
      title: long,
      client: long,
      year: 2027,
      team,
    }))

    tab = our.gil.open_tab("/")
    tab.resize(320, 800)
    expect not tab.overflows_horizontally(css("html, .own-project, .own-project > *"))
    tab.click("Ask for a vouch on {long}")
    expect tab.is_visible("You asked {long} and Bo on Mar 1, 2027.")
    expect not tab.overflows_horizontally(css("html, .own-project, .own-project > *"))
  })
}
