import test_tabs { css }
import server/scenarios { becomes_true }
import ./concerns
import ./helpers { coordinator, founder, guest, project_of, studio }
import ./main { play }
import ./roll
import ./showcase { showcase }

with scenarios, test_tabs

test "the board puts each guest at their stage, with their count and the member's own part" {
  play(() => {
    our = showcase()
    tab = our.amara.open_tab("/")
    expect tab.texts(css(".ready h3")) == ["Noor Haddad"]
    expect tab.texts(css(".on_notice h3")) == ["Inês Carvalho"]
    expect tab.texts(css(".needs_notice h3")) == ["Tomas Novak"]
    expect tab.texts(css(".gathering h3")) == ["Mateo Álvarez", "Yuki Sørensen"]
    expect tab.texts(css(".on_hold h3")) == ["Felix Dubois"]
    expect tab.texts(css(".stage > .row > .badge")) == ["1", "1", "1", "2", "1"]
    expect tab.texts(css(".guest strong"))
      == ["3 of 3", "3 of 3", "3 of 3", "2 of 3", "0 of 3", "3 of 3"]
    expect tab.count(css(".gathering .filled")) == 2
    expect tab.texts(css(".own-part")) == [
      "You've vouched",
      "You've vouched",
      "You've vouched",
      "You could add one",
      "No project with you",
      "You've vouched",
    ]
    expect tab.texts(css(".guest .notice")).map(it => Text(it.cut(',').0))
      == ["Notice ended Mar 4", "Notice ends Mar 8", "Notice ends Mar 8"]
    expect tab.is_visible("Your vouch would move 1 guest a step closer.")

    expect tab.texts(css(".guest .status")) == ["1 open concern"]
    _ = our.amara.send(Server.concerns.raise(our.felix.id, "I saw that too."))
    expect becomes_true(5s, () => tab.is_visible("2 open concerns, including yours"))
  })
}

test "a member whose vouch isn't needed isn't urged to give one" {
  play(() => {
    our = studio()
    our.give_three_vouches()
    di = founder("Di")
    _ = project_of("Dune", [di.id, our.gil.id])
    expect di.open_tab("/").texts(css(".own-part")) == ["You worked together"]
  })
}

test "a guest isn't sent the board, and is off it once they've left" {
  play(() => {
    (cora, gil) = (coordinator(), guest("Gil"))
    expect gil.send(Server.board.cards()) is none
    cora.send(Server.roll.set_left(gil.id, true))
    expect cora.open_tab("/").is_visible("There are no guests right now")
  })
}

test "the board and a guest's screen fit a phone, and a laptop has the groups in two rows" {
  play(() => {
    our = showcase()
    tab = coordinator().open_tab("/")
    tab.resize(1280, 800)
    expect Set.of(tab.bounding_boxes(css(".stage")).map(box => box.y.to_fixed(0))).size == 2

    tab.resize(320, 800)
    for path in ["/", "/people/{our.tomas.id}", "/people/{our.ines.id}", "/people/{our.felix.id}"] {
      tab.visit(path)
      expect not tab.overflows_horizontally(css("html, .guest, .verdict"))
    }
  })
}
