// The routes for villages, and for the advisers and farmers who are enrolled in them.
import error
import json { Json }
import server/http { Created, Reply, Request, Response, SignedIn }
import server/saved_state { Tx }
import server/verbs { Verbs }
import ./access
import ./names { Id, Name }
import ./paging { Paging }
import ./state { database, LocalRole, Person, Role, State, Village }

pub fn add_routes(edit router: http.Router<Text>) {
  router.write("POST /districts/:district/villages", create)
  router.read("GET /villages", list)
  router.read("GET /villages/:village/people", list_people)
  router.write("PUT /villages/:village/people/:member", enroll)
  router.write("DELETE /villages/:village/people/:member", dismiss)
}

data NewVillage is Json { name: Name }
data VillageView is Json { id: Text, name: Text, district: Text, role: Role }

fn create(caller: SignedIn<Text>, request: Request, district: Id, new: NewVillage) -> Response {
  database.write(request, caller, (state, tx) => {
    access.permit_new_village(state, tx.user_id, district)
    id = tx.new_id()
    state.villages.insert(id, Village { name: new.name, district })
    Created(VillageView { id, name: new.name, district, role: :supervisor }).respond()
  })
}

data Villages is Json { villages: List<VillageView> }

fn list(caller: SignedIn<Text>, request: Request) -> Villages {
  database.read(request, state => {
    villages = state.villages_of(caller.id).map(id => {
      Village { name, district } = state.villages.get(id) else panic("villages are never removed")
      role = state.role(caller.id, id) else panic("it's one of the caller's villages")
      VillageView { id, name, district, role }
    })

    Villages { villages }
  })
}

data PersonView is Json { id: Text, name: Text, role: LocalRole }
data People is Json { people: List<PersonView>, next: Text? }

fn list_people(caller: SignedIn<Text>, request: Request, village: Id, paging: Paging) -> People {
  database.read(request, state => {
    access.permit(state, caller.id, village, :see_village)
    rows = state.people.all().under(village)
    page = rows.page(paging.from, paging.limit, ((_, id), person) => {
      PersonView { id, name: person.name, role: person.role }
    })

    People { people: page.items, next: page.next }
  })
}

data Enrollment is Json { role: LocalRole }

fn enroll(
  caller: SignedIn<Text>,
  request: Request,
  village: Id,
  member: Id,
  enrollment: Enrollment,
) -> Response {
  database.write(request, caller, (state, tx) => {
    access.permit(state, tx.user_id, village, task_to_enroll(enrollment.role))
    account = error.found(tx.members.get(member))
    end_enrollment(edit state, edit tx, village, member)
    state.people.insert((village, member), Person { name: account.name, role: enrollment.role })
    http.empty(204)
  })
}

fn dismiss(caller: SignedIn<Text>, request: Request, village: Id, member: Id) -> Response {
  database.write(request, caller, (state, tx) => {
    access.permit(state, tx.user_id, village, :enroll_farmers)
    end_enrollment(edit state, edit tx, village, member)
    http.empty(204)
  })
}

// Only someone who could have given a role can take it away.
fn end_enrollment(edit state: State, edit tx: Tx, village: Str, member: Str) {
  person = state.people.get((village, member)) else return
  access.permit(state, tx.user_id, village, task_to_enroll(person.role))
  state.people.remove((village, member))
  tx.withhold_stored_responses(member)
}

table task_to_enroll(role: LocalRole) -> access.Task {
  :adviser => :enroll_advisers
  :farmer  => :enroll_farmers
}
