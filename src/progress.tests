import test_tabs { css }
import server/scenarios { becomes_true, checkpoint, day, move_clock, wait }
import ./concerns
import ./helpers { admitting, collective, guest, mail_to, project_of, studio }
import ./main { play }

with scenarios, test_tabs

test "a new guest has no vouches and no projects" {
  play(() => {
    tab = guest("Gil").open_tab("/")
    expect tab.is_visible("You have 0 of 3 vouches") and tab.count(css("main .filled")) == 0
    expect tab.has_text(css("main"), "Your projects will appear here")
      and tab.count(css("nav")) == 0
    expect tab.has_text(css(".steps"), "members get some days' notice")
  })
}

test "a guest watches their count of separate vouches, and sees only their own projects" {
  play(() => {
    our = studio()
    _ = project_of("Dune", [our.ann.id])
    tab = our.gil.open_tab("/")
    for member in [our.ann, our.bo, our.cy] { member.vouch(our.gil, [our.atlas, our.birch]) }
    expect becomes_true(5s, () => tab.is_visible("You have 2 of 3 vouches"))
    expect tab.count(css("main .filled")) == 2
    expect tab.texts(css(".list strong")) == ["Coral", "Birch", "Atlas"]
    expect tab.texts(css(".list small"))[0] == "With Ann, Bo, and Cy"
  })
}

test "a concern changes nothing on a guest's screen" {
  play(() => {
    our = studio()
    our.give_three_vouches()
    tab = our.gil.open_tab("/")
    as_it_was = tab.screen()
    _ = our.ann.send(Server.concerns.raise(our.gil.id, "Missed two handovers."))
    wait(5s)
    expect tab.screen() == as_it_was and tab.is_visible("You have 3 of 3 vouches")
  })
}

test "a guest's screen is the same all through a notice, and their only mail is the welcome" {
  play(() => {
    (our, since) = (collective(), checkpoint())
    tab = our.gil.open_tab("/")
    as_it_was = tab.screen()
    var concern_id = ""
    for today in [0, 2, 4, 6, 8] {
      if today == 0 { _ = our.give_notice(7) } else { move_clock(day * 2) }
      if today == 2 {
        concern_id = our.bo.send(Server.concerns.raise(our.gil.id, "Late."))
      }

      wait(5s)
      expect tab.screen() == as_it_was
    }

    our.bo.send(Server.concerns.withdraw(our.gil.id, concern_id))
    our.cora.send(admitting(our.gil))
    expect mail_to("Gil", since).starts_with("You're now a member")
    expect since.outgoing_calls("MAIL gil@example.com").size == 1
  })
}
