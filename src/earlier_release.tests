// Scenes on data that today's rules wouldn't let anyone save. The files in test/earlier_data are
// from the built server at commit 090046c. Cora is its coordinator, Ann left while she was one too,
// and Bo has seven concerns open about the guest Gil, from "Worry 1" to "Worry 7".
import server/scenarios { anonymous, checkpoint }
import ./helpers { coordinator, mailed_code }
import ./main
import ./people
import ./reset

const state_0: [u8] = embed "../test/earlier_data/state.0"
const state_1: [u8] = embed "../test/earlier_data/state.1"
const state_end: [u8] = embed "../test/earlier_data/state.end"

// Starts the server on that data, and runs a scene in which Cora can sign in.
pub fn play(scene: fn()) {
  files: [(Str, [u8])] = [
    ("data/state.0", state_0),
    ("data/state.1", state_1),
    ("data/state.end", state_end),
  ]
  main.play_on(files, () => {
    renew_password("Cora")
    scene()
  })
}

// Scenes use a faster hash, which matches no password that a real server saved.
pub fn renew_password(name: Str) {
  since = checkpoint()
  anonymous().send(Server.reset.send_link("{name.lower_ascii()}@example.com"))
  anonymous().send(Server.reset.set_password(mailed_code(name, since), "a-password"))
}

pub fn id_of(name: Str) -> Text {
  everyone = coordinator().send(Server.people.list())
  everyone.first_where(it => it.profile.name == name)?.id else panic("the data has no such person")
}
