// The routes that define and show a planner's networks.
import json { Json }
import server/http { Request, Response, SignedIn }
import server/private_rows { Private }
import server/verbs { Verbs }
import ./access { Viewer }
import ./network { Name, Network }
import ./state { State, database }

pub fn add_routes(edit router: http.Router<Text>) {
  router.with(http.Options { max_body: 4 << 20, cpu: 1s }, group => {
    // allow(mass-assignment): a Network is just what its planner sent.
    group.write("PUT /networks/:name", define)
  })

  router.read("GET /networks", list)
  router.read("GET /networks/:name", show)
}

fn define(caller: SignedIn<Text>, request: Request, name: Name, network: Network) -> Response {
  network.check()
  database.write(request, caller, (state, tx) => {
    state.networks.put(access.writer_for(tx).key(name), Private(tx.user_id, network))
    http.empty(204)
  })
}

data NetworkList is Json { networks: List<Text> }

fn list(caller: SignedIn<Text>, request: Request) -> NetworkList {
  database.read(request, state => NetworkList { networks: names(state, access.viewer_for(caller)) })
}

pub fn names(state: State, viewer: Viewer) -> List<Text> {
  state.networks.keys_in(:under(viewer.planner())).map(((_, name)) => copy name)
}

fn show(caller: SignedIn<Text>, request: Request, name: Name) -> Network {
  database.read(request, state => named(state, access.viewer_for(caller), name))
}

pub fn named(state: State, viewer: Viewer, name: Str) -> Network {
  viewer.open(state.networks.get(viewer.key(name)))
}
