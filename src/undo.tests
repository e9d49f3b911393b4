// Plays random moves, relabelings, amendments, undos and decisions, by two authors in two villages,
// against a plain list of the edits that are held.
import random { Rng }
import ./action { Action, Label, Move }
import ./actions { amend, divide, draw, plant, relabel, two_fields, withdraw }
import ./conflict { Conflict }
import ./edit_log { Decision, Verdict }
import ./merge
import ./plain_map { PlainMap }
import ./planting { Sowing }
import ./shapes { points }
import ./state { Person, State }

data Sent { id: Text, author: Text, action: Action }

// `sowings` is by planting, and leaves out those that are withdrawn.
data PlainLand { map: PlainMap = PlainMap {}, sowings: Map<Text, Sowing> = Map() }

// Returns none if the action doesn't fit.
fn PlainLand.after(self, step: Action) -> PlainLand? {
  var next = PlainLand { ..self, map: try @map.after(step) }
  match step {
    :relabel_field(relabeling) => if relabeling.to.farmer == "stranger" { return none }
    :record_planting(new) => next.sowings[new.id] = sowings_of(new.id)[0]
    :withdraw_planting(withdrawal) => _ = next.sowings.swap_remove(withdrawal.planting)
    :amend_planting(action.Amendment { planting: id, from, to }) => {
      if not [from, to].has(try @sowings.get(id)) { return none }
      next.sowings[id] = to
    }
    else => {}
  }

  next
}

// `held` is in order of arrival.
data PlainVillage { name: Text, land: PlainLand = PlainLand {}, held: List<Sent> = [] }

fn PlainVillage.undone_by(self, sent: Sent) -> Text? {
  if @land.after(sent.action) != @land { return none }
  undone = @held.first_where(other => {
    other.id != sent.id
      and other.author == sent.author
      and is_same_action(other.action, taken_back(sent.action))
  })

  undone?.id
}

fn is_same_action(one: Action, other: Action) -> Bool {
  if one is :move_corners(first) and other is :move_corners(second) {
    return Set.of(first.moves) == Set.of(second.moves)
  }

  one == other
}

// Checks what became of an edit that arrived or was accepted, and follows it.
fn PlainVillage.expect_outcome(edit self, sent: Sent, found: Conflict?) {
  if @undone_by(sent) is some(id) {
    expect found == Conflict { reason: :undoes_held_edit, about: [id] }
  } else if @land.after(sent.action) is some(next) {
    expect found is none
    @land = next
  } else {
    expect found is some(other) and other.reason != :undoes_held_edit
  }
}

// A new action won't compile until it's listed here. If it can be taken back, add it to
// `random_action` too.
fn taken_back(step: Action) -> Action {
  match step {
    :move_corners(moving) => :move_corners(action.Moves {
      moves: moving.moves.map(move => Move { ..move, from: move.to, to: move.from }),
    })
    :relabel_field(action.Relabeling { field, from, to }) => relabel(field, to, from)
    :amend_planting(action.Amendment { planting: id, from, to }) => amend(id, to, from)
    :draw_field(_)
      | :add_corner(_)
      | :divide_field(_)
      | :join_fields(_)
      | :record_planting(_)
      | :withdraw_planting(_) => panic("it has no `from` and `to` to swap")
  }
}

// The field "gone" is replaced, and the planting "gone" withdrawn. Each planting has its own
// season.
fn first_steps() -> List<Action> {
  two_fields() + ["west", "east", "gone"].map(id => plant(id, "west", season: id)) + [
    withdraw("gone"),
    draw("gone", "p@0,-900 q@90,-900 r@90,-800 s@0,-800"),
    divide("gone", "p", "r", "left", "right"),
  ]
}

// A planting starts with the first of these.
fn sowings_of(id: Str) -> List<Sowing> {
  first = Sowing { crop: "गेहूँ", season: id, rate: 100 }
  [
    first,
    Sowing { ..first, rate: 1000 },
    Sowing { ..first, crop: "गेहूँ " },
    Sowing { ..first, season: id.upper_ascii() },
  ]
}

fn labels_of(id: Str) -> List<Label> {
  name: Text = "Plot {id}"
  [
    Label { name },
    Label { name: name.upper_ascii() },
    Label { name, farmer: "ravi" },
    Label { name, farmer: "stranger" },
  ]
}

fn random_action(edit rng: Rng) -> Action {
  (id, from, to) = (["west", "east", "gone"][rng.below(3)], rng.below(4), rng.below(4))
  match rng.below(3) {
    0 => relabel(id, labels_of(id)[from], labels_of(id)[to])
    1 => amend(id, sowings_of(id)[from], sowings_of(id)[to])
    else => :move_corners(action.Moves { moves: random_moves(edit rng) })
  }
}

// Each corner has three places, of which the last spoils the map.
fn random_moves(edit rng: Rng) -> List<Move> {
  corners = [("b", "10000,0 11000,0 21000,0"), ("c", "10000,10000 9000,10000 21000,10000")]
  rng.sample(corners, rng.between(1, 2)).map(((corner, places)) => {
    Move { corner, from: points(places)[rng.below(3)], to: points(places)[rng.below(3)] }
  })
}

fn decide(edit state: State, village: Str, id: Str, verdict: Verdict) -> Conflict? {
  decision = Decision { supervisor: "sita", at: Moment.epoch(), verdict, note: "", instead: none }
  _ = merge.decide(edit state, village, id, decision) catch Conflict(found) { return found }
  none
}

test "an edit is held as an undo just when it takes back its author's held one" (seed: u32) {
  var rng = random.new(seed), state = State {}
  var villages = [PlainVillage { name: "khed" }, PlainVillage { name: "wai" }]
  for edit village in villages {
    state.people.insert((village.name, "ravi"), Person { name: "Ravi", role: :farmer })
    for step in first_steps() {
      state.map.apply(village.name, step)
      village.land = village.land.after(step) else panic("the step fits")
    }
  }

  for number in reverse 0..900 {  // So the ids don't sort in order of arrival.
    some_held = copy rng.choice(villages[rng.below(2)].held)
    edit village = villages[rng.below(2)]
    if rng.chance(0.4) and not village.held.is_empty() {
      at = rng.below(village.held.size)
      (sent, verdict) = (copy village.held[at], Verdict.all[rng.below(2)])
      found = decide(edit state, village.name, sent.id, verdict)
      if verdict is :accept { village.expect_outcome(sent, found) }
      if found is none { village.held.remove(at) }
      continue
    }

    var step = random_action(edit rng)
    if rng.chance(0.5) and some_held is some(other) { step = taken_back(other.action) }
    if edit step is :move_corners(moving) { rng.shuffle(edit moving.moves) }
    sent = Sent { id: "x{number}", author: ["asha", "anil"][rng.below(2)], action: step }
    record =
      merge.receive(edit state, village.name, sent.id, sent.action, sent.author, Moment.epoch())
    village.expect_outcome(sent, record.conflict)
    if record.conflict is not none { village.held.push(sent) }
  }
}

test "the largest move and amendment fit in the index of held edits" {
  longest = Sowing { crop: "\u{1}".repeat(300), season: "\u{1}".repeat(300), rate: 100_000 }
  far = points("-10000000,-10000000")[0]
  moves = List.filled_by(500, at => Move { corner: at.zero_pad(64), from: far, to: far })
  step = each(amend("p".repeat(64), longest, longest), :move_corners(action.Moves { moves }))
  var state = State {}
  expect merge.receive(edit state, "khed", "x", step, "asha", Moment.epoch()).status() is :held
}

test "values that only look alike have different texts" {
  texts = [
    point_text(Point { x: 1, y: 2 }),
    label_text(Label { name: "2", farmer: "1" }),
    label_text(Label { name: "1 2" }),
    label_text(Label { name: "1 a b", farmer: "1000" }),
    sowing_text(Sowing { crop: "a", season: " b", rate: 1 }),
    sowing_text(Sowing { crop: "a ", season: "b", rate: 1 }),
  ]
  expect Set.of(texts).size == texts.size
}
