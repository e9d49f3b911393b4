// The routes by which the operator says who supervises each district.
import error
import server/http { Request, Response, Staff }
import server/verbs { Verbs }
import ./names { Id }
import ./state { database, Supervisor }

pub fn add_routes(edit router: http.Router<Text>) {
  router.write("PUT /districts/:district/supervisors/:member", appoint)
  router.write("DELETE /districts/:district/supervisors/:member", dismiss)
}

fn appoint(caller: Staff<Text>, request: Request, district: Id, member: Id) -> Response {
  database.write(request, caller, (state, tx) => {
    account = error.found(tx.members.get(member))
    state.supervisors.put((member, district), Supervisor { name: account.name })
    http.empty(204)
  })
}

fn dismiss(caller: Staff<Text>, request: Request, district: Id, member: Id) -> Response {
  database.write(request, caller, (state, tx) => {
    state.supervisors.remove((member, district))
    tx.withhold_stored_responses(member)
    http.empty(204)
  })
}
