// A piece is what's sent, checked and acknowledged: a stretch of text, or one shape.
import crc
import sha256

pub type Kind = text | shape

// A piece of text is numbered within its book, and a shape within its font.
pub data Piece { kind: Kind, number: Size }

Piece is Shown {
  fn text(self) -> Text { "{@kind.name} {@number}" }
}

// The numbers from `first` to `last`, including both.
pub data Span { first: Size, last: Size } where first <= last

pub spec fn is_listed(spans: [Span], number: Int) -> Bool {
  any span in spans { span.first <= number <= span.last }
}

// It stands for a payload alone, so it outlasts the piece's number, and the revision or edition.
pub type Fingerprint = u64

pub fn fingerprint_of(payload: Str) -> Fingerprint {
  sha256.sha256(payload).be64(0) else panic("a digest has 32 bytes")
}

// A piece with its contents, as it's sent.
pub type Parcel {
  pub readonly piece: Piece,
  pub readonly payload: Text,
  pub readonly checksum: u32,
}
  // The checksum covers the piece's name too, so one piece can't pass for another.
  claim @checksum == crc.crc32_of(0, "{@piece.kind.name} {@piece.number}\n".bytes + @payload.bytes)

pub fn Piece.parcel(self, take payload: Text) -> Parcel {
  claim result.piece == self and result.payload == old payload

  Parcel { piece: self, checksum: crc.crc32(crc.crc32(0, "{self}\n"), payload), payload }
}
