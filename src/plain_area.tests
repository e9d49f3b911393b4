// A slow, plain way to measure common land, which shares no code and no method with overlay.stet.
// It cuts each outline into a fan of signed triangles, and clips those in floating point.
import ./geometry { Outline, Point }

data Spot { x: F64, y: F64 }

// A convex piece, which runs counterclockwise. Its land is added or taken away, by its sign.
data Piece { sign: F64, spots: List<Spot> }

// The land that's inside all of `rings`.
pub type Land { pieces: List<Piece>, rings: List<List<Point>> }
pub Land is Equal

pub fn inside(ring: [Point]) -> Land { Land { pieces: fan(ring), rings: [copy ring] } }

pub fn Land.within(self, ring: [Point]) -> Land {
  triangles = fan(ring)
  pieces = @pieces.flat_map(piece => triangles.map(triangle => clipped(piece, triangle)))
  Land { pieces: pieces.filter(piece => piece.spots.size >= 3), rings: @rings + [copy ring] }
}

pub fn Land.shared_with(self, other: Land) -> Land {
  var land = copy self
  for ring in other.rings {
    if not land.rings.has(ring) { land = land.within(ring) }
  }

  land
}

// In halves of a square centimeter.
pub fn Land.area(self) -> F64 {
  var total = 0.0
  for Piece { sign, spots } in @pieces {
    for at in 2..spots.size { total += sign * turn(spots[0], spots[at - 1], spots[at]) }
  }

  total
}

pub fn common(outlines: [Outline]) -> F64 {
  var land = inside(outlines[0].points)
  for outline in outlines[1..] { land = land.within(outline.points) }
  land.area()
}

fn turn(a: Spot, b: Spot, c: Spot) -> F64 { (b.x - a.x) * (c.y - a.y) - (c.x - a.x) * (b.y - a.y) }

fn fan(ring: [Point]) -> List<Piece> {
  spots = ring.map(point => Spot { x: F64(point.x), y: F64(point.y) })
  var triangles = List<Piece>()
  for at in 2..spots.size {
    (a, b, c) = (spots[0], spots[at - 1], spots[at])
    if turn(a, b, c) > 0.0 { triangles.push(Piece { sign: 1.0, spots: [a, b, c] }) }
    if turn(a, b, c) < 0.0 { triangles.push(Piece { sign: -1.0, spots: [a, c, b] }) }
  }

  triangles
}

fn clipped(piece: Piece, triangle: Piece) -> Piece {
  var spots = copy piece.spots
  for at in 0..3 {
    spots = left_of(spots, triangle.spots[at], triangle.spots[(at + 1) % 3])
  }

  Piece { sign: piece.sign * triangle.sign, spots }
}

fn left_of(spots: [Spot], a: Spot, b: Spot) -> List<Spot> {
  var kept = List<Spot>()
  for at, spot in spots {
    next = spots[(at + 1) % spots.size]
    (here, there) = (turn(a, b, spot), turn(a, b, next))
    if here >= 0.0 { kept.push(spot) }
    if here * there < 0.0 {
      share = here / (here - there)
      kept.push(Spot {
        x: spot.x + share * (next.x - spot.x),
        y: spot.y + share * (next.y - spot.y),
      })
    }
  }

  kept
}
