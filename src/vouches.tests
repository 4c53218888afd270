import server/scenarios
import ./helpers { coordinator, guest, project_of, studio, vouching }
import ./main { play }
import ./roll
import ./setbacks { Setback }

with scenarios

test "a whole team on one project counts once, until some of them cite others" {
  play(() => {
    our = studio()
    for member in [our.ann, our.bo, our.cy] { member.vouch(our.gil, [our.atlas]) }
    expect our.gil.vouch_count() == 1
    our.ann.vouch(our.gil, [our.atlas, our.birch, our.coral])
    expect our.gil.vouch_count() == 2
    our.bo.vouch(our.gil, [our.atlas, our.birch])
    expect our.gil.vouch_count() == 3
    expect guest("Hana").vouch_count() == 0
  })
}

test "a vouch has to cite projects that both people worked on" {
  play(() => {
    our = studio()
    (anns, gils) = (project_of("Dune", [our.ann.id]), project_of("Ember", [our.gil.id]))
    for other in [anns, gils, "no-such-project"] {
      expect our.ann.vouch(our.gil, [our.atlas, other]) fails e
        and e.message == "You can only cite a project that you and Gil both worked on."
    }

    expect our.ann.vouch(our.gil, []) fails e and e.message.contains("at least one project")
    expect our.ann.vouch(our.gil, [our.atlas, our.atlas]) fails e
      and e.message.contains("only once")
    expect our.gil.vouch_count() == 0
  })
}

test "only a member can vouch, and only for a guest who is still here" {
  play(() => {
    (our, hana) = (studio(), guest("Hana"))
    dune = project_of("Dune", [our.gil.id, hana.id])
    for caller in [our.gil, hana] {
      expect caller.send(vouching(our.gil, [dune])) fails e
        and e.message == "That's only for members."
    }

    expect our.ann.send(vouching(our.bo, [our.atlas])) fails e
      and e.message == "Bo is already a member."
    coordinator().send(Server.roll.set_left(our.gil.id, true))
    expect our.ann.send(vouching(our.gil, [our.atlas])) fails e
      and e.message == "Gil has left the collective."
  })
}

test "a vouch stops counting when what it rests on has gone" {
  play(() => {
    our = studio()
    our.give_three_vouches()

    // A guest who has left can't ask for their count.
    each(Setback.all.filter(it => it is not :guest_leaves)).befall(our.ann, our.gil, our.atlas)
    expect our.gil.vouch_count() == 2
  })
}

test "a vouch that was changed on another device isn't overwritten or withdrawn unseen" {
  play(() => {
    our = studio()
    our.ann.vouch(our.gil, [our.atlas])
    expect our.ann.send(vouching(our.gil, [our.birch])) fails e and e.code == "changed_elsewhere"
    expect our.ann.send(Server.vouches.withdraw(our.gil.id, Seen.of(Backing {}))) fails e
      and e.code == "changed_elsewhere"
  })
}
