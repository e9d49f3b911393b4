// The land that outlines have in common.
//
// Such land is a Patch, which is known by its border. That's made of stretches of the outlines' own
// edges, each with the land just to its left. Asking about the ground beside an edge, and not under
// it, means that shared edges and corners need no special cases. Positions along an edge are exact
// fractions, so no sliver is too thin to be found, and nothing creeps however often it's cut.
import server/store
import ./geometry { Edge, Extent, Outline, wedge_area }

// Whether some land is inside all of the outlines. A shared edge or corner isn't land.
pub fn share_land(outlines: [Outline]) -> Bool {
  claim if are_apart(outlines) { not result }

  if outlines is [first, second] and not first.extent().meets(second.extent()) { return false }
  not common_land(outlines).is_empty()
}

pub spec fn are_apart(outlines: [Outline]) -> Bool {
  outlines is [first, second] and not first.extent().meets(second.extent())
}

pub fn common_land(outlines: [Outline], on_gap: OnGap = :stop) -> Patch {
  require not outlines.is_empty()

  var land = Patch.of(outlines[0])
  for outline in outlines[1..] { land = land.within(Patch.of(outline), on_gap) }
  land
}

// Land of any shape, which may be in several pieces or have holes.
pub type Patch { border: List<Line> }
pub Patch is store.Row
pub Patch is Equal

// A stretch of border, which has the land on its left.
data Line { edge: Edge, stretch: Stretch }

// What to do on finding that a border isn't closed, which only a bug can cause. Carrying on would
// give wrong land, and is only for the upgrade of stored plantings, which isn't allowed to panic.
pub type OnGap = stop | carry_on

pub fn Patch.empty() -> Patch { Patch { border: [] } }

pub fn Patch.of(outline: Outline) -> Patch {
  Patch { border: outline.edges().map(edge => Line { edge, stretch: whole_edge }) }
}

pub fn Patch.is_empty(self) -> Bool { @border.is_empty() }

// The land that's in both. Here and in `plus`, where the two borders run together, that stretch is
// taken from the first alone.
pub fn Patch.within(self, other: Patch, on_gap: OnGap = :stop) -> Patch {
  own = other.with_land(:left, @border, on_gap)
  theirs = @with_land(:right, @with_land(:left, other.border, on_gap), on_gap)
  Patch { border: own + theirs }
}

// The land that's in either. A cut through it leaves no trace once the parts are added up again.
pub fn Patch.plus(self, other: Patch, on_gap: OnGap = :stop) -> Patch {
  own = other.without_land(:right, @border, on_gap)
  theirs = @without_land(:left, @without_land(:right, other.border, on_gap), on_gap)
  Patch { border: mended(own + theirs) }
}

// Whether it has all of the other's land. Any that it lacked would have a border.
pub fn Patch.covers(self, other: Patch) -> Bool {
  @without_land(:left, other.border, :stop).is_empty()
    and other.with_land(:right, @border, :stop).is_empty()
}

// To the nearest half of a square centimeter.
pub fn Patch.area(self) -> Size {
  // Each term is cut to a millionth of a unit, so that only the total is noticeably rounded.
  scale = 1_000_000
  var total = i128(0)
  for Line { edge, stretch } in @border {
    wedge = i128(wedge_area(edge.from, edge.to)) * scale
    total += stretch.end.times(wedge) - stretch.start.times(wedge)
  }

  Size((total + scale / 2) / scale)
}

type Side = left | right

// The parts of the lines that have this patch's land just to one side.
fn Patch.with_land(self, side: Side, lines: [Line], on_gap: OnGap) -> List<Line> {
  extent = @extent()
  lines.flat_map(line => line.parts_in(@beside_land(line.edge, side, extent, on_gap)))
}

// The parts that don't.
fn Patch.without_land(self, side: Side, lines: [Line], on_gap: OnGap) -> List<Line> {
  extent = @extent()
  lines.flat_map(line => line.parts_in(gaps_between(@beside_land(line.edge, side, extent, on_gap))))
}

// It holds all of the land, and may be larger than it has to be.
fn Patch.extent(self) -> Extent? {
  var extent = (try @border.first()).edge.extent()
  for line in @border { extent = extent.plus(line.edge.extent()) }
  extent
}

// The stretches of an edge, in order, that have this land just to one side. They may reach past the
// edge's ends.
fn Patch.beside_land(
  self,
  edge: Edge,
  side: Side,
  extent: Extent?,
  on_gap: OnGap,
) -> List<Stretch> {
  if extent?.meets(edge.extent()) != true { return [] }
  var crossings = List<Fraction>()
  for line in @border {
    if line.crossing(edge, side) is some(at) { crossings.push(at) }
  }

  // A border is closed, so the edge's line goes into the land at one crossing, and out at the next.
  if on_gap is :stop and crossings.size % 2 == 1 { panic("a patch's border isn't closed") }
  crossings.sort_with((a, b) => a.is_before(b))
  List.filled_by(crossings.size / 2, at => Stretch {
    start: crossings[2 * at],
    end: crossings[2 * at + 1],
  })
}

// Where along an edge's whole line this passes to or from the ground on one side of it.
fn Line.crossing(self, edge: Edge, side: Side) -> Fraction? {
  sign = if side is :left { 1 } else { -1 }
  (from, to) = (sign * edge.side_of(@edge.from), sign * edge.side_of(@edge.to))
  if (from > 0) == (to > 0) { return none }
  if @stretch.start.is_positive(from, to) == @stretch.end.is_positive(from, to) { return none }

  (part, whole) = (sign * @edge.side_of(edge.from), to - from)
  Fraction { part: if whole > 0 { part } else { -part }, whole: whole.abs() }
}

// Its parts that are within one of `limits`, and have some length.
fn Line.parts_in(self, limits: [Stretch]) -> List<Line> {
  limits.filter_map(limit => {
    start = if @stretch.start.is_before(limit.start) { limit.start } else { @stretch.start }
    end = if limit.end.is_before(@stretch.end) { limit.end } else { @stretch.end }
    if start.is_before(end) { Line { edge: @edge, stretch: Stretch { start, end } } } else { none }
  })
}

// Makes one line of any that carry on from each other along the same edge.
fn mended(lines: [Line]) -> List<Line> {
  var by_edge = Map<Edge, List<Stretch>>(), longest = List<Line>()
  for line in lines { by_edge.get_or_insert(line.edge, []).push(line.stretch) }
  for edge, edit stretches in by_edge {
    stretches.sort_with((a, b) => a.start.is_before(b.start))
    for stretch in stretches {
      if edit longest.last() is some(last)
          and last.edge == edge
          and not last.stretch.end.is_before(stretch.start) {
        last.stretch.end = stretch.end
      } else {
        longest.push(Line { edge, stretch })
      }
    }
  }

  longest
}

// A position on an edge's line, where the edge runs from 0 to 1.
data Fraction { part: Int, whole: Int } where whole > 0

fn Fraction.is_before(self, other: Fraction) -> Bool {
  i128(@part) * other.whole < i128(other.part) * @whole
}

fn Fraction.times(self, amount: i128) -> i128 { amount * @part / @whole }

// Whether an amount is positive here, if it changes evenly from one end of the edge to the other.
fn Fraction.is_positive(self, at_start: Int, at_end: Int) -> Bool {
  i128(at_start) * @whole > (i128(at_start) - at_end) * @part
}

data Stretch { start: Fraction, end: Fraction }

const whole_edge = Stretch {
  start: Fraction { part: 0, whole: 1 },
  end: Fraction { part: 1, whole: 1 },
}

// What's left of an edge without these stretches, which are in order. A gap may have no length.
fn gaps_between(stretches: [Stretch]) -> List<Stretch> {
  var gaps = List<Stretch>(), start = whole_edge.start
  for stretch in stretches {
    gaps.push(Stretch { start, end: stretch.start })
    start = stretch.end
  }

  gaps + [Stretch { start, end: whole_edge.end }]
}
