// Fills the tables from a volume, and makes its first cells.
part of state

pub fn State.load(edit self, volume: Volume, digest: Str) {
  require @volume_digest is none
  claim @is_draft_of(old self)
  claim if (old self).is_blank() { @has_whole_cells() and @has_all(volume.fragments) }

  @volume_digest = digest
  whole = Region { fragments: volume.fragments.keys().sorted(), bonds: @add_links(volume) }
  pieces = whole.pieces()
  spec linked = self
  spec var created = List<CellId>()
  for done, piece in pieces {
    invariant if (old self).is_blank() { @has_made(linked, pieces[..done], created, none) }

    cell = Cell { hue: colors.for_cell(@next_cell()), size: piece.size, made_by: none }
    spec was = self
    id = @add_cell(cell, piece, Makeup { gained: piece })
    prove if (old self).is_blank() {
      @has_made(linked, pieces[..done + 1], created + [id], none)
    } by {
      reasons.one_more_cell(linked, was, self, pieces, created, id, none)
    }

    spec created = created + [id]
  }

  prove if (old self).is_blank() { @has_whole_cells() } by {
    reasons.loading_makes_cells_whole(linked, self, whole, pieces, created)
  }
}

// Saves the volume's links, and returns those that start out joined.
fn State.add_links(edit self, volume: Volume) -> List<Bond> {
  claim @is_draft_of(old self) and @keeps_all_but_links(old self)
  claim every ends: Pair {
    @is_joined(ends) == ((old self).is_joined(ends) or region.has_bond(result, ends))
  }

  var bonds = List<Bond>()
  for ends, score in volume.links {
    is_joined = score >= volume.threshold
    @links.insert(ends, Link { score, is_joined })
    if is_joined { bonds.push(Bond { ends, score }) }
  }

  bonds
}
