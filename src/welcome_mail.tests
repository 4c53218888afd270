import server/scenarios { checkpoint, day, kill, set_peer, start, wait }
import ./helpers { admitting, coordinator, mail_to, readers, refuse_mail_to, studio }
import ./main { play }

with scenarios

test "a guest is mailed when they're admitted, and not when that's refused" {
  play(() => {
    (our, since) = (studio(), checkpoint())
    expect coordinator().send(admitting(our.gil)) fails _
    wait(30s)
    expect since.outgoing_calls("MAIL gil@example.com").is_empty()

    our.make_ready()
    coordinator().send(admitting(our.gil))
    expect mail_to("Gil", since).lines() == [
      "You're now a member of the collective. See who vouched for you:",
      "",
      "https://app.example/people/{our.gil.id}",
    ]
  })
}

test "the welcome outlasts a restart and an outage of two days, but not one of four" {
  play(() => {
    (our, giving) = (studio(), checkpoint())
    our.make_ready()
    expect readers(giving) == ["ann", "bo", "cora", "cora", "cy"]

    (since, days) = (checkpoint(), each(2, 4))
    set_peer("smtp", :down)
    coordinator().send(admitting(our.gil))
    kill()
    start([])
    wait(day * days)
    set_peer("smtp", :ok)
    wait(day)
    expect since.outgoing_calls("MAIL").map(it => "{it.header("to")}: {it.header("subject")}")
      == if days == 2 { ["gil@example.com: Welcome to the collective"] } else { [] }
  })
}

test "the welcome is given up at the relay's first refusal" {
  play(() => {
    (our, giving) = (studio(), checkpoint())
    our.make_ready()
    expect readers(giving) == ["ann", "bo", "cora", "cora", "cy"]

    since = checkpoint()
    refuse_mail_to("Gil")
    coordinator().send(admitting(our.gil))
    wait(1h)
    set_peer("smtp", :ok)
    wait(day)
    expect readers(since).is_empty()
  })
}
