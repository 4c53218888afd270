import server/scenarios { checkpoint, wait }
import ./helpers { admitting, coordinator, mail_to, studio }
import ./main { play }

test "a guest is mailed when they're admitted, and not when that's refused" with scenarios {
  play(() => {
    (our, since) = (studio(), checkpoint())
    expect coordinator().send(admitting(our.gil)) fails _
    wait(30s)
    expect since.outgoing_calls("MAIL gil@example.com").is_empty()

    our.make_ready()
    coordinator().send(admitting(our.gil))
    expect mail_to("Gil", since).contains("https://app.example/people/{our.gil.id}")
  })
}
