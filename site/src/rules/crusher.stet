// The crusher's memory of what has gone through it.
import ./pieces { Piece }

// The pieces are in the order that they fell in, and none is there twice.
pub type Crusher { pub readonly crushed: List<Piece> }
  claim every piece in @crushed { @crushed.count(other => other.id == piece.id) == 1 }

pub fn Crusher.new() -> Crusher { Crusher { crushed: [] } }

pub fn Crusher.has(self, id: Size) -> Bool { @crushed.any(piece => piece.id == id) }

// Returns false if the piece has been crushed already.
pub fn Crusher.swallow(edit self, piece: Piece) -> Bool {
  claim result == not (old self).has(piece.id)
  claim @crushed == if result { old @crushed + [piece] } else { old @crushed }

  if @has(piece.id) { return false }
  @crushed.push(piece)
  true
}
