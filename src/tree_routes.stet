// The routes by which staff describe what the company hosts.
import json { Json }
import server/http { Created, Reply, Request, Response, Staff }
import server/verbs { Verbs }
import ./state { database }
import ./tree { Name, Node }

pub fn add_routes(edit router: http.Router<Text>) { router.write("POST /servers", add_server) }

data NodeView is Json { id: Text, name: Text }
data NewServer is Json { name: Name }

fn add_server(caller: Staff<Text>, request: Request, new: NewServer) -> Response {
  database.write(request, caller, (state, tx) => {
    id = tx.new_id()
    state.nodes.insert(id, Node { name: new.name })
    Created(NodeView { id, name: new.name }).respond()
  })
}
