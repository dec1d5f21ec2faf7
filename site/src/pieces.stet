// How a machine's copies are cut into the pieces of a meter's bar.
import ./cluster { Color, Machine, Replica, Services }
import ./resources { Resource }

// A copy is wide if no more than this many of it would fill the bar. That's four pixels or so of
// the shortest bar, which is enough to spare one for a divider.
const max_wide_copies = 40

// A wide copy has a piece to itself, and so does a moving one. The rest may be less than a pixel
// each, so those of one color share a piece.
pub data Piece { color: Color, thousandths: Int, is_wide: Bool, is_moving: Bool }

fn Piece.is_shared(self) -> Bool { not @is_wide and not @is_moving }

pub fn pieces_of(
  machine: Machine,
  resource: Resource,
  services: Services,
  moving: Replica?,
) -> List<Piece> {
  var pieces = List<Piece>()
  for replica in machine.replicas {
    thousandths = replica.needs(resource, services)
    piece = Piece {
      color: services[replica.service].color,
      thousandths,
      is_wide: thousandths * max_wide_copies >= machine.capacity.thousandths(resource),
      is_moving: moving == replica,
    }

    shared = pieces.find_where(it => it.is_shared() and it.color == piece.color)
    if piece.is_shared() and shared is some(at) {
      pieces[at].thousandths += thousandths
    } else {
      pieces.push(piece)
    }
  }

  pieces
}
