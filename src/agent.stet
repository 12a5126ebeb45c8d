// The routes that a workstation's agent calls. They take its key, and no other route does.
import json { Json }
import server/http { SignedIn }
import server/verbs { Verbs }
import ./access

pub fn add_routes(edit router: http.Router<Text>) {
  router.with(http.Options { caller_kinds: ["device"] }, group => {
    group.read("GET /agent", identify)
  })
}

data Identity is Json { workstation_id: Int }

fn identify(caller: SignedIn<Text>) -> Identity {
  Identity { workstation_id: access.agent(caller).workstation_id }
}
