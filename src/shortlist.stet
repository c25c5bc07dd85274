// Picks the stock panels that are worth searching for one of a job's parts.
//
// A search can't settle until it has a plan, and doesn't count the work of finding a panel's clear
// areas. One CUT can afford that for a full stock, but forty parts can't.
import ./clear_areas
import ./geometry { Dimensions, Rect }
import ./jobs { Piece, Step, takes }
import ./panel { Panel, Stock }
import ./part { Part }
import ./ways { Way }

// Roughly the most that each blemish adds to finding the clear areas, in the planner's units.
const effort_per_blemish = 100

// A panel is measured when a part first needs it, and just once for the whole job.
pub type Candidate { pub readonly piece: Piece, clear_sizes: List<Dimensions>? = none }
  claim if @clear_sizes is some(sizes) { are_clear_sizes(sizes, @piece.panel) }

// Whether the panel has a clear rectangle of each size, and none that's larger than them all.
spec fn are_clear_sizes(sizes: [Dimensions], panel: Panel) -> Bool {
  (every size in sizes {
    any spot: Rect { clear_areas.is_clear(panel, spot) and spot.size() == size }
  })
    and every spot: Rect {
      if clear_areas.is_clear(panel, spot) {
        any size in sizes { spot.size().fits_in(size) }
      }
    }
}

// Whether these are just the panels in stock.
pub spec fn are_all_of(stock: Stock, candidates: [Candidate]) -> Bool {
  every piece: Piece {
    piece.is_in(stock) == any candidate in candidates { candidate.piece == piece }
  }
}

// Returns them smallest first, and otherwise in the order of their numbers.
pub fn candidates(stock: Stock) -> List<Candidate> {
  claim are_all_of(stock, result)

  stock.all()
    .to_list()
    .map(((label, panel)) => Candidate { piece: Piece { source: :stocked(label), panel } })
    .sorted_by(candidate => candidate.piece.panel.area())
}

fn Candidate.could_give(edit self, part: Part, way: Way) -> Bool {
  claim @piece == old @piece
  claim result == any spot: Rect { way.gives(@piece.panel, spot, part) }

  footprints = part.footprints(@piece.panel, way)
  if not footprints.any(size => size.fits_in(@piece.panel.size)) { return false }

  if @clear_sizes is none { @clear_sizes = largest_clear_sizes(@piece.panel) }
  prove every size in footprints, area: Rect {
    if clear_areas.is_clear(@piece.panel, area) and size.fits_in(area.size()) {
      any spot: Rect { way.gives(@piece.panel, spot, part) }
    }
  } by {
    corner = Rect { ..area, right: area.left + size.length, top: area.bottom + size.width }
    prove way.gives(@piece.panel, corner, part)
  }

  @clear_sizes is some(sizes) and footprints.any(size => sizes.any(clear => size.fits_in(clear)))
}

// Keeps no size that fits in another, which leaves far fewer than there are clear areas.
fn largest_clear_sizes(panel: Panel) -> List<Dimensions> {
  claim are_clear_sizes(result, panel)

  var sizes = List<Dimensions>()
  areas = clear_areas.of(panel)
  for done, area in areas {
    invariant every earlier in areas[..done] {
      any size in sizes { earlier.size().fits_in(size) }
    }

    size = area.size()
    if sizes.any(other => size.fits_in(other)) { continue }
    sizes.retain(other => not other.fits_in(size))
    sizes.push(size)
  }

  sizes
}

// The first panels that could give the part and that no step has taken, up to `effort_limit`.
pub fn of(
  edit stock: [Candidate],
  steps: [Step],
  part: Part,
  way: Way,
  effort_limit: Int,
) -> List<Piece> {
  claim stock.size == (old stock).size
    and every i, candidate in stock { candidate.piece == (old stock)[i].piece }
  claim every piece in result {
    not takes(steps, piece.source) and any candidate in old stock { candidate.piece == piece }
  }

  // However low the limit, it has a panel that can give the part if any can.
  claim every candidate in old stock {
    every spot: Rect {
      if way.gives(candidate.piece.panel, spot, part) and not takes(steps, candidate.piece.source) {
        any piece in result {
          any place: Rect { way.gives(piece.panel, place, part) }
        }
      }
    }
  }

  var pieces = List<Piece>(), effort = 0
  for edit candidate in stock {
    if not candidate.could_give(part, way) { continue }
    if steps.any(step => step.source == candidate.piece.source) { continue }

    pieces.push(candidate.piece)
    effort += candidate.piece.panel.blemishes.size * effort_per_blemish
    if effort > effort_limit { break }
  }

  pieces
}
