// A shaped page, and the pieces that a reader needs in order to draw it.
import ./cutting { TextPiece }
import ./font { Font }
import ./piece { Parcel, Piece }
import ./shapes { ShapeId }

pub type Page {
  pub readonly font: Frozen<Font>,
  pub readonly text: List<TextPiece>,
  pub readonly first_piece: Size,  // the number of text[0]
  pub readonly shapes: List<ShapeId>,
}
  claim every id in drawn_shapes(@text) { @shapes.has(id) }
  claim @font.shapes.has_every_component(@shapes)

  // There's nothing extra.
  claim every id in @shapes {
    drawn_shapes(@text).has(id) or any user in @shapes { @font.shapes.all[user].components.has(id) }
  }

pub fn new(take font: Frozen<Font>, take text: List<TextPiece>, first_piece: Size) -> Page {
  // allow(slow-guard): it passes once over the page, as shaping it did.
  shapes = font.shapes.with_components(drawn_shapes(text))
  Page { font, text, first_piece, shapes }
}

fn drawn_shapes(text: [TextPiece]) -> List<ShapeId> {
  claim every piece in text {
    every glyph in piece.glyphs {
      if glyph.drawing is :alone(id) | :first_of_pair(id) { result.has(id) }
    }
  }

  claim every id in result {
    any piece in text {
      any glyph in piece.glyphs { glyph.shape() == id }
    }
  }

  text.flat_map(piece => piece.glyphs.filter_map(glyph => glyph.shape()))
}

pub fn Page.need_count(self) -> Int { @text.size + @shapes.size }

// The needs are in the order that they're sent: the text, and then each shape after its components.
pub fn Page.need(self, at: Size) -> Piece {
  require at < @need_count()

  if at < @text.size { return Piece { kind: :text, number: @first_piece + at } }
  Piece { kind: :shape, number: @shapes[at - @text.size] }
}

pub fn Page.parcel(self, at: Size) -> Parcel {
  require at < @need_count()

  piece = @need(at)
  piece.parcel(match piece.kind {
    :text => @text[at].payload()
    :shape => @font.shapes.all[piece.number].payload()
  })
}
