import calls { Edit }
import server/scenarios { checkpoint, day, kill, set_peer, start, wait }
import ./asks
import ./helpers {
  admitting, collective, delete_project, mail_to, project_of, readers, refuse_mail_to, serve_notice,
  set_team,
}
import ./main { play }
import ./roll

with scenarios

test "each member of the project gets one mail for each guest who asks" {
  play(() => {
    (our, since) = (collective(), checkpoint())
    our.gil.ask("Ferry")
    expect readers(since) == ["ann", "bo"]
    expect mail_to("Ann", since).lines() == [
      "Gil is asking the members who worked on Ferry for a vouch.",
      "",
      "If you can speak to their work on it, you can vouch for them here:",
      "",
      "https://app.example/people/{our.gil.id}",
    ]

    for sent in since.outgoing_calls("MAIL") {
      expect sent.header("subject") == "Gil asks for a vouch on Ferry"
      expect ["ann", "bo", "gil", "hana", "lee"].count(it => sent.contains("{it}@example.com")) == 1
    }

    our.gil.ask("Atlas")
    expect readers(since) == ["ann", "bo", "cora", "dev"]
    later = checkpoint()
    our.hana.ask("Ferry")
    expect readers(later) == ["ann", "bo"] and mail_to("Bo", later).starts_with("Hana is asking")
  })
}

test "a member is spared just if they've cited that project for that guest" {
  play(() => {
    our = collective()
    our.ann.vouch(our.gil, [project_of("Birch", [our.ann.id, our.gil.id])])
    our.ann.vouch(our.hana, [our.ferry])
    our.bo.vouch(our.gil, [project_of("Coral", [our.bo.id, our.gil.id]), our.ferry])
    since = checkpoint()
    our.gil.ask("Ferry")
    our.gil.ask("Coral")
    expect readers(since) == ["ann"]
    expect our.gil.own_project("Ferry").ask?.names == ["Ann", "Bo"]
    expect our.gil.own_project("Coral").ask?.names == ["Bo"]
  })
}

type Interlude =
  | nothing_changes
  | bo_leaves
  | bo_off_team
  | bo_cites
  | gil_leaves
  | gil_off_team
  | gil_has_three
  | gil_admitted
  | ferry_deleted

table still_mailed(interlude: Interlude) -> Str {
  :nothing_changes or :gil_off_team or :gil_has_three => "ann bo"
  :bo_leaves or :bo_off_team or :bo_cites             => "ann"
  :gil_leaves or :gil_admitted or :ferry_deleted      => ""
}

test "mail outlasts a relay that's down and a restart, for as long as it's wanted" {
  play(() => {
    (our, since, interlude) = (collective(), checkpoint(), each(Interlude.all))
    set_peer("smtp", :down)
    our.gil.ask("Ferry")
    wait(1m)
    match interlude {
      :nothing_changes => {}
      :bo_leaves => our.cora.send(Server.roll.set_left(our.bo.id, true))
      :bo_off_team => set_team(our.ferry, [our.ann.id, our.amara.id, our.gil.id])
      :bo_cites => our.bo.vouch(our.gil, [our.ferry])
      :gil_leaves => our.cora.send(Server.roll.set_left(our.gil.id, true))
      :gil_off_team => set_team(our.ferry, [our.ann.id, our.bo.id])
      :gil_has_three => our.give_vouches()
      :gil_admitted => {
        our.give_vouches()
        serve_notice(our.gil)
        our.cora.send(admitting(our.gil))
      }
      :ferry_deleted => delete_project(our.ferry)
    }

    kill()
    start([])
    wait(1h)
    set_peer("smtp", :ok)
    wait(1h)
    expect readers(since, about: "Ferry").join(" ") == still_mailed(interlude)
  })
}

test "a member who was spared gets no mail for withdrawing their vouch afterwards" {
  play(() => {
    (our, since) = (collective(), checkpoint())
    our.bo.vouch(our.gil, [our.ferry])
    set_peer("smtp", :down)
    our.gil.ask("Atlas")
    wait(1h)
    our.gil.ask("Ferry")
    our.bo.withdraw_vouch(our.gil)
    set_peer("smtp", :ok)
    wait(1h)
    expect readers(since) == ["ann", "cora", "dev"]
  })
}

test "mail to an address that's refused is tried for 30 days and no longer" {
  play(() => {
    (our, since, is_in_time) = (collective(), checkpoint(), each(false, true))
    refuse_mail_to("Dev")
    our.gil.ask("Atlas")
    wait(if is_in_time { day * 30 - 1h } else { day * 30 + 1h })
    expect readers(since) == ["cora"]
    set_peer("smtp", :ok)
    wait(day)
    expect readers(since).has("dev") == is_in_time
    expect since.was_logged("tried for 30 days") != is_in_time
  })
}

test "a refused address holds up nobody else's mail, through an ask, a notice and an admission" {
  play(() => {
    (our, since, days) = (collective(), checkpoint(), each(29, 31))
    refuse_mail_to("Dev")
    our.gil.ask("Atlas")
    our.give_vouches()
    serve_notice(our.gil)
    our.cora.send(admitting(our.gil))
    expect readers(since) == ["amara", "ann", "bo", "cora", "cora", "cora", "gil"]

    // If the relay now takes Dev's mail, whatever is still being tried arrives.
    wait(day * (days - 3))
    later = checkpoint()
    set_peer("smtp", :ok)
    wait(day * 2)
    expect later.outgoing_calls("MAIL").map(it => "{it.header("to")}: {it.header("subject")}")
      == if days == 29 { ["dev@example.com: Notice: Gil may be admitted"] } else { [] }
  })
}

test "no name or title stops the mail, or adds a line to it" {
  play(() => {
    our = collective()
    (written, shown) = each(
      ("A\r\nBcc: eve@example.com", "A  Bcc: eve@example.com"),
      ("🦊".repeat(80), "🦊".repeat(80)),
    )
    our.gil.rename(written)
    _ = project_of(written, [our.ann.id, our.gil.id])
    since = checkpoint()
    our.gil.ask(written)
    expect readers(since) == ["ann"]
    expect mail_to("Ann", since)
      .starts_with("{shown} is asking the members who worked on {shown} for")
  })
}

test "members are mailed just if the ask was saved, whatever befalls the server" {
  play(() => {
    (our, since) = (collective(), checkpoint())
    call = Server.asks.ask(our.gil.own_project("Ferry").handle)
    reply = simulate(() => our.gil.client.post_call(call))
    wait(20m, jumps: 10)
    is_saved = our.gil.own_project("Ferry").ask is not none
    expect is_saved or reply.end is not :status(200)

    // A mail is sent again if the relay's answer is lost, but it has the same id.
    ids = Set.of(since.outgoing_calls("MAIL").map(it => it.header("message-id")))
    expect ids.size == (if is_saved { 2 } else { 0 })
    expect Set.of(readers(since)).size == ids.size
  })
}
