// Plays random moves, undos and decisions, by two authors in two villages, against a plain list of
// the edits that are held.
import random { Rng }
import ./action { Action, Move }
import ./actions { two_fields }
import ./conflict { Conflict }
import ./edit_log { Decision, Verdict }
import ./merge
import ./plain_map { PlainMap }
import ./shapes { points }
import ./state { State }

data Sent { id: Text, author: Text, moves: List<Move> }

fn Sent.action(self) -> Action { :move_corners(action.Moves { moves: @moves }) }

// `held` is in order of arrival.
data PlainVillage { name: Text, map: PlainMap = PlainMap {}, held: List<Sent> = [] }

fn PlainVillage.undone_by(self, sent: Sent) -> Text? {
  if @map.after(sent.action()) != @map { return none }
  undone = @held.first_where(other => {
    other.id != sent.id
      and other.author == sent.author
      and Set.of(other.moves) == Set.of(taken_back(sent.moves))
  })

  undone?.id
}

// Checks what became of an edit that arrived or was accepted, and follows it.
fn PlainVillage.expect_outcome(edit self, sent: Sent, found: Conflict?) {
  if @undone_by(sent) is some(id) {
    expect found == Conflict { reason: :undoes_held_edit, about: [id] }
  } else if @map.after(sent.action()) is some(next) {
    expect found is none
    @map = next
  } else {
    expect found is some(other) and other.reason != :undoes_held_edit
  }
}

fn taken_back(moves: [Move]) -> List<Move> {
  moves.map(move => Move { ..move, from: move.to, to: move.from })
}

// Each corner has three places, of which the last spoils the map.
fn random_moves(edit rng: Rng) -> List<Move> {
  corners = [("b", "10000,0 11000,0 21000,0"), ("c", "10000,10000 9000,10000 21000,10000")]
  rng.sample(corners, rng.between(1, 2)).map(((corner, places)) => {
    Move { corner, from: points(places)[rng.below(3)], to: points(places)[rng.below(3)] }
  })
}

fn decide(edit state: State, village: Str, id: Str, verdict: Verdict) -> Conflict? {
  decision = Decision { supervisor: "sita", at: Moment.epoch(), verdict, note: "", instead: none }
  _ = merge.decide(edit state, village, id, decision) catch Conflict(found) { return found }
  none
}

test "a move is held as an undo just when it takes back its author's held move" (seed: u32) {
  var rng = random.new(seed), state = State {}
  var villages = [PlainVillage { name: "khed" }, PlainVillage { name: "wai" }]
  for edit village in villages {
    for step in two_fields() {
      state.map.apply(village.name, step)
      village.map = village.map.after(step) else panic("the fields fit")
    }
  }

  for number in reverse 0..300 {  // So the ids don't sort in order of arrival.
    all_held = villages.flat_map(village => village.held)
    edit village = villages[rng.below(2)]
    if rng.chance(0.4) and not village.held.is_empty() {
      at = rng.below(village.held.size)
      (sent, verdict) = (copy village.held[at], Verdict.all[rng.below(2)])
      found = decide(edit state, village.name, sent.id, verdict)
      if verdict is :accept { village.expect_outcome(sent, found) }
      if found is none { village.held.remove(at) }
      continue
    }

    var moves = random_moves(edit rng)
    if rng.chance(0.5) and rng.choice(all_held) is some(other) { moves = taken_back(other.moves) }
    rng.shuffle(edit moves)
    sent = Sent { id: "x{number}", author: ["asha", "anil"][rng.below(2)], moves }
    record =
      merge.receive(edit state, village.name, sent.id, sent.action(), sent.author, Moment.epoch())
    village.expect_outcome(sent, record.conflict)
    if record.conflict is not none { village.held.push(sent) }
  }
}
