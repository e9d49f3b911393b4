// The land that outlines have in common.
//
// That land's border is made of stretches of the outlines' own edges: those that have every other
// outline's land just to their left. Asking about the ground beside an edge, and not under it,
// means that shared edges and corners need no special cases. Positions along an edge are exact
// fractions, so no sliver is too thin to be found.
import ./geometry { Edge, Outline, wedge_area }

// Whether some land is inside all of the outlines. A shared edge or corner isn't land.
pub fn share_land(outlines: [Outline]) -> Bool {
  claim if are_apart(outlines) { not result }

  not common_border(outlines).is_empty()
}

pub spec fn are_apart(outlines: [Outline]) -> Bool {
  outlines is [first, second] and not first.extent().meets(second.extent())
}

// Whether all of `inner`'s land is in `outer`. Outlines have no holes, so its edges decide that.
pub fn contains(outer: Outline, inner: Outline) -> Bool {
  inner.edges().all(edge => spans(beside_land(edge, :left, outer), whole_edge))
}

// Whether the parts together cover all of `whole`. A part is the land that its outlines have in
// common. They do if, wherever one part ends inside `whole`, another begins.
pub fn fill(parts: [List<Outline>], whole: Outline) -> Bool {
  border = parts.flat_map(part => common_border(part + [copy whole]))
  not border.is_empty() and border.all(((edge, stretch)) => {
    var beyond = parts.flat_map(part => beside_common_land(edge, :right, part))
    beyond.sort_with((a, b) => a.start.is_before(b.start))
    narrowed([stretch], beside_land(edge, :right, whole)).all(inner => spans(beyond, inner))
  })
}

// The area inside all of the outlines, to the nearest half of a square centimeter.
pub fn common_area(outlines: [Outline]) -> Int {
  // Each term is cut to a millionth of a unit, so that only the total is noticeably rounded.
  scale = 1_000_000
  var total = i128(0)
  for (edge, stretch) in common_border(outlines) {
    wedge = i128(wedge_area(edge.from, edge.to)) * scale
    total += stretch.end.times(wedge) - stretch.start.times(wedge)
  }

  Int((total + scale / 2) / scale)
}

// A position on an edge's line, where the edge runs from 0 to 1.
data Fraction { part: Int, whole: Int } where whole > 0

fn Fraction.is_before(self, other: Fraction) -> Bool {
  i128(@part) * other.whole < i128(other.part) * @whole
}

fn Fraction.times(self, amount: i128) -> i128 { amount * @part / @whole }

data Stretch { start: Fraction, end: Fraction }

const whole_edge = Stretch {
  start: Fraction { part: 0, whole: 1 },
  end: Fraction { part: 1, whole: 1 },
}

type Side = left | right

fn common_border(outlines: [Outline]) -> List<(Edge, Stretch)> {
  claim if are_apart(outlines) { result.is_empty() }

  extents = outlines.map(outline => outline.extent())
  var border = List<(Edge, Stretch)>()
  for own, outline in outlines {
    invariant if are_apart(outlines) { border.is_empty() }

    for edge in outline.edges() {
      if not extents.all(extent => extent.meets(edge.extent())) { continue }

      // The edge is inside its own outline's extent, so that meets all the others too.
      prove not are_apart(outlines)

      var stretches: List<Stretch> = [whole_edge]
      for at, other in outlines {
        if at == own or stretches.is_empty() { continue }
        stretches = narrowed(stretches, beside_land(edge, :left, other))

        // Where two outlines run together, the stretch is counted for the earlier one alone.
        if at < own {
          stretches = narrowed(stretches, beside_land(edge, :right, other))
        }
      }

      for stretch in stretches { border.push((edge, stretch)) }
    }
  }

  border
}

// The stretches of an edge's whole line, in order, that have the outline's land just to one side.
fn beside_land(line: Edge, side: Side, outline: Outline) -> List<Stretch> {
  sign = if side is :left { 1 } else { -1 }
  var crossings = List<Fraction>()
  for at in 0..outline.points.size {
    edge = outline.edge(at)
    if (sign * line.side_of(edge.from) > 0) != (sign * line.side_of(edge.to) > 0) {
      crossings.push(crossing(line, edge))
    }
  }

  // The line goes into the outline at one crossing, and out at the next.
  crossings.sort_with((a, b) => a.is_before(b))
  crossings.chunks(2).map(pair => Stretch { start: pair[0], end: pair[1] })
}

fn beside_common_land(edge: Edge, side: Side, outlines: [Outline]) -> List<Stretch> {
  var stretches: List<Stretch> = [whole_edge]
  for outline in outlines {
    stretches = narrowed(stretches, beside_land(edge, side, outline))
  }

  stretches
}

// Where `line` meets the line of an edge that isn't parallel to it.
fn crossing(line: Edge, edge: Edge) -> Fraction {
  part = edge.side_of(line.from)
  whole = part - edge.side_of(line.to)
  Fraction { part: part * whole.sign(), whole: whole.abs() }
}

// The parts of `stretches` that are within one of `limits`, and have some length.
fn narrowed(stretches: [Stretch], limits: [Stretch]) -> List<Stretch> {
  var kept = List<Stretch>(), at = 0, limit_at = 0
  while stretches.get(at) is some(stretch) and limits.get(limit_at) is some(limit) {
    ends_first = stretch.end.is_before(limit.end)
    start = if stretch.start.is_before(limit.start) { limit.start } else { stretch.start }
    end = if ends_first { stretch.end } else { limit.end }
    if start.is_before(end) { kept.push(Stretch { start, end }) }
    if ends_first { at += 1 } else { limit_at += 1 }
  }

  kept
}

// Whether the stretches, which are in order, leave no gap in `target`.
fn spans(stretches: [Stretch], target: Stretch) -> Bool {
  var reached = target.start
  for stretch in stretches {
    if reached.is_before(stretch.start) { break }
    if reached.is_before(stretch.end) { reached = stretch.end }
  }

  not reached.is_before(target.end)
}
