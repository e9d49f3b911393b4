// The routes by which advisers send their edits, and supervisors decide those that are held.
import error
import json { Json }
import server/http { Request, Response, SignedIn }
import server/verbs { Verbs }
import ./access
import ./action { Action }
import ./conflict { Conflict, Reason }
import ./edit_log { Decision, Edit, Note, Status, Verdict }
import ./merge
import ./names { Id }
import ./paging { Paging }
import ./refusal { refuse }
import ./state { database }

pub fn add_routes(edit router: http.Router<Text>) {
  router.read("GET /villages/:village/edits", list)
  router.read("GET /villages/:village/edits/:id", show)
  router.with(http.Options { max_body: 1 << 20, cpu: 5s }, group => {
    group.write("POST /villages/:village/edits", send)
    group.write("POST /villages/:village/edits/:id/decision", decide)
  })
}

data ConflictView is Json { reason: Reason, message: Text, about: List<Text> }

fn conflict_view(found: Conflict) -> ConflictView {
  ConflictView { reason: found.reason, message: found.reason.message, about: found.about }
}

const max_batch = 500

data SentEdit is Json { id: Id, action: Action }
type SentEdits = List<SentEdit> where it.size <= max_batch
data Batch is Json { edits: SentEdits }

data Receipt is Json { id: Text, status: Status, conflict: ConflictView? }
data Receipts is Json { edits: List<Receipt> }

fn send(caller: SignedIn<Text>, request: Request, village: Id, batch: Batch) -> Response {
  database.write(request, caller, (state, tx) => {
    access.permit(state, tx.user_id, village, :send_edits)
    var receipts = List<Receipt>()
    for at, sent in batch.edits {
      record = merge.receive(
        edit state,
        village,
        sent.id,
        sent.action,
        tx.user_id,
        tx.now,
      ) catch e {
        fail error.with_field(e, "edits[{at}].id")
      }

      found = record.conflict.map(held => conflict_view(held))
      receipts.push(Receipt { id: sent.id, status: record.status(), conflict: found })
    }

    http.json_of(200, Receipts { edits: receipts })
  })
}

data EditView is Json {
  id: Text,
  author: Text,
  received: Moment,
  action: Action,
  status: Status,
  conflict: ConflictView?,
  decision: Decision?,
}

fn edit_view(id: Str, record: Edit) -> EditView {
  EditView {
    id,
    author: record.author,
    received: record.received,
    action: record.action,
    status: record.status(),
    conflict: record.conflict.map(found => conflict_view(found)),
    decision: record.decision,
  }
}

fn show(caller: SignedIn<Text>, request: Request, village: Id, id: Id) -> EditView {
  database.read(request, state => {
    access.permit(state, caller.id, village, :see_village)
    edit_view(id, error.found(state.edits.get((village, id))))
  })
}

data Filter is http.Query { status: Status? }
data Edits is Json { edits: List<EditView>, next: Text? }

fn list(
  caller: SignedIn<Text>,
  request: Request,
  village: Id,
  filter: Filter,
  paging: Paging,
) -> Edits {
  database.read(request, state => {
    access.permit(state, caller.id, village, :see_village)
    page = match filter.status {
      some(status) => state.edits
        .all_by(it => it.status)
        .under((village, status.name))
        .page(paging.from, paging.limit, ((_, id), record) => edit_view(id, record))
      none => state.edits
        .all_by(it => it.arrival)
        .under(village)
        .page(paging.from, paging.limit, ((_, id), record) => edit_view(id, record))
    }

    Edits { edits: page.items, next: page.next }
  })
}

type Actions = List<Action> where 1 <= it.size <= max_batch
data Ruling is Json { verdict: Verdict, note: Note = "", instead: Actions? }

fn decide(
  caller: SignedIn<Text>,
  request: Request,
  village: Id,
  id: Id,
  ruling: Ruling,
) -> Response {
  database.write(request, caller, (state, tx) => {
    access.permit(state, tx.user_id, village, :decide_edits)
    Ruling { verdict, note, instead } = ruling
    error.check(verdict is :accept or instead is none, "A rejection can't have `instead`.")

    decision = Decision { supervisor: tx.user_id, at: tx.now, verdict, note, instead }
    record = merge.decide(edit state, village, id, decision) catch Conflict(found) {
      // A 4xx discards the whole change, including any of the actions that did fit.
      return refuse(found.reason.name, found.reason.message, found.about)
    }

    http.json_of(200, edit_view(id, record))
  })
}
