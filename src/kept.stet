// The payloads of one book and its font that a reader says it has, by their fingerprints.
import bitset { BitSet }
import ./book { Book }
import ./piece { Fingerprint, Kind, Piece }

// A fingerprint is recorded as the number of the first piece that has it, and one that no piece has
// is dropped. So this takes a bit for each piece, however many fingerprints a reader lists.
pub type Kept { text: BitSet = BitSet.new(), shapes: BitSet = BitSet.new() }

pub fn Kept.new() -> Kept { Kept {} }

fn Kept.numbers(self, kind: Kind) -> edit BitSet {
  match kind {
    :text => @text
    :shape => @shapes
  }
}

pub spec fn Kept.has(self, opened: Book, kind: Kind, fingerprint: Fingerprint) -> Bool {
  opened.index(kind).first_with.get(fingerprint) is some(number) and @numbers(kind).has(number)
}

pub fn Kept.has_payload_of(self, opened: Book, piece: Piece) -> Bool {
  require piece.number < opened.index(piece.kind).entries.size
  claim result == @has(opened, piece.kind, opened.entry(piece).fingerprint)

  @numbers(piece.kind).has(opened.entry(piece).first_alike)
}

// Returns whether any piece of that kind has the fingerprint.
pub fn Kept.add(edit self, opened: Book, kind: Kind, fingerprint: Fingerprint) -> Bool {
  claim result == opened.has_fingerprint(kind, fingerprint)
  claim every other_kind: Kind, other: Fingerprint {
    @has(opened, other_kind, other)
      == ((old self).has(opened, other_kind, other)
        or (result and other_kind == kind and other == fingerprint))
  }

  number = opened.index(kind).first_with.get(fingerprint) else return false
  @numbers(kind).add(number)
  true
}

// This withdraws the piece's fingerprint, and so it affects each piece with the same payload.
pub fn Kept.withdraw(edit self, opened: Book, piece: Piece) {
  require piece.number < opened.index(piece.kind).entries.size
  claim every kind: Kind, fingerprint: Fingerprint {
    @has(opened, kind, fingerprint)
      == ((old self).has(opened, kind, fingerprint)
        and not opened.is_fingerprint_of(piece, kind, fingerprint))
  }

  @numbers(piece.kind).remove(opened.entry(piece).first_alike)
}

// This withdraws the fingerprints of the pieces that have those numbers.
pub fn Kept.withdraw_all(edit self, opened: Book, kind: Kind, numbers: BitSet) {
  proved require every number: Size {
    if numbers.has(number) { number < opened.index(kind).entries.size }
  }

  claim every other_kind: Kind, fingerprint: Fingerprint {
    @has(opened, other_kind, fingerprint)
      == ((old self).has(opened, other_kind, fingerprint)
        and not (other_kind == kind and any number, entry in opened.index(kind).entries {
          numbers.has(number) and entry.fingerprint == fingerprint
        }))
  }

  entries = opened.index(kind).entries
  var next = 0
  loop {
    invariant 0 <= next <= entries.size
    invariant every other_kind: Kind, fingerprint: Fingerprint {
      @has(opened, other_kind, fingerprint)
        == ((old self).has(opened, other_kind, fingerprint)
          and not (other_kind == kind and any done, entry in entries {
            done < next and numbers.has(done) and entry.fingerprint == fingerprint
          }))
    }

    decreases entries.size - next

    // Inside a span, testing the next number is much quicker than searching for it.
    number = if numbers.has(next) { next } else { numbers.first_from(next) else break }
    @numbers(kind).remove(entries[number].first_alike)
    next = number + 1
  }
}
