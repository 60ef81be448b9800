// A piece is what's sent, checked and acknowledged: a stretch of text, or one shape.
import crc

pub type Kind = text | shape

// A piece of text is numbered within its book, and a shape within its font.
pub data Piece { kind: Kind, number: Size }

Piece is Shown {
  fn text(self) -> Text { "{@kind.name} {@number}" }
}

// The numbers from `first` to `last`, including both.
pub data Span { first: Size, last: Size } where first <= last

pub spec fn is_listed(spans: [Span], number: Int) -> Bool {
  any span in spans { span.first <= number <= span.last }
}

// A piece with its contents, as it's sent.
pub data Parcel { piece: Piece, payload: Text, checksum: u32 }

// The checksum covers the piece's name too, so one piece can't pass for another.
pub fn Piece.parcel(self, take payload: Text) -> Parcel {
  Parcel { piece: self, checksum: crc.crc32(crc.crc32(0, "{self}\n"), payload), payload }
}
