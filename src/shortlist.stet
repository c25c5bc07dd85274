// Picks the stock panels that are worth searching for one of a job's parts.
//
// A search can't settle until it has a plan, and doesn't count the work of finding a panel's clear
// areas. One CUT can afford that for a full stock, but forty parts can't.
import ./clear_areas
import ./geometry { Dimensions }
import ./jobs { Piece, Step }
import ./panel { Label, Panel }
import ./part { Part }

// Roughly the most that each blemish adds to finding the clear areas, in the planner's units.
const effort_per_blemish = 100

// A panel is measured when a part first needs it, and just once for the whole job.
pub type Candidate { pub readonly piece: Piece, clear_sizes: List<Dimensions>? = none }

// Returns them smallest first, and otherwise in the stock's order.
pub fn candidates(stock: [(Label, Panel)]) -> List<Candidate> {
  stock
    .map(((label, panel)) => Candidate { piece: Piece { source: :stocked(label), panel } })
    .sorted_by(candidate => candidate.piece.panel.area())
}

fn Candidate.could_give(edit self, part: Part) -> Bool {
  footprints = part.footprints(@piece.panel)
  if not footprints.any(size => size.fits_in(@piece.panel.size)) { return false }

  if @clear_sizes is none { @clear_sizes = largest_clear_sizes(@piece.panel) }
  @clear_sizes is some(sizes) and footprints.any(size => sizes.any(clear => size.fits_in(clear)))
}

// Keeps no size that fits in another, which leaves far fewer than there are clear areas.
fn largest_clear_sizes(panel: Panel) -> List<Dimensions> {
  var sizes = List<Dimensions>()
  for area in clear_areas.of(panel) {
    size = area.size()
    if sizes.any(other => size.fits_in(other)) { continue }
    sizes.retain(other => not other.fits_in(size))
    sizes.push(size)
  }

  sizes
}

// The first panels that could give the part and that no step has taken, up to `effort_limit`.
pub fn of(edit stock: [Candidate], steps: [Step], part: Part, effort_limit: Int) -> List<Piece> {
  var pieces = List<Piece>(), effort = 0
  for edit candidate in stock {
    if not candidate.could_give(part) { continue }
    if steps.any(step => step.source == candidate.piece.source) { continue }

    pieces.push(candidate.piece)
    effort += candidate.piece.panel.blemishes.size * effort_per_blemish
    if effort > effort_limit { break }
  }

  pieces
}
