// A shaped page, and the pieces that a reader needs in order to draw it.
import ./cutting { TextPiece }
import ./font { Font }
import ./piece { Parcel, Piece }
import ./shapes { ShapeId }

pub type Page {
  pub readonly font: Frozen<Font>,
  pub readonly text: List<TextPiece>,
  pub readonly first_piece: Size,  // the number of text[0]
  pub readonly shapes: List<ShapeId>,

  // These are in the order that they're sent: the text, and then each shape after its components.
  pub readonly needs: List<Piece>,
}
  claim every piece in @text {
    every glyph in piece.glyphs {
      if glyph.shape() is some(id) { @shapes.has(id) }
    }
  }

  claim @font.shapes.has_every_component(@shapes)

  // There's no shape that the page doesn't use.
  claim every id in @shapes {
    is_drawn(@text, id) or any user in @shapes { @font.shapes.all[user].components.has(id) }
  }

  claim @needs.size == @text.size + @shapes.size
    and (every at in 0..@text.size {
      @needs[at].kind is :text and @needs[at].number == @first_piece + at
    })
    and every at, id in @shapes {
      @needs[@text.size + at] == Piece { kind: :shape, number: id }
    }

pub spec fn is_drawn(text: [TextPiece], id: ShapeId) -> Bool {
  any piece in text {
    any glyph in piece.glyphs { glyph.shape() == id }
  }
}

// A shape is listed as often as it's drawn.
pub fn drawn_shapes(text: [TextPiece]) -> List<ShapeId> {
  claim every id: ShapeId { result.has(id) == is_drawn(text, id) }

  text.flat_map(piece => piece.glyphs.filter_map(glyph => glyph.shape()))
}

pub fn new(take font: Frozen<Font>, take text: List<TextPiece>, first_piece: Size) -> Page {
  // allow(slow-guard): it passes once over the page, as shaping it did.
  shapes = font.shapes.with_components(drawn_shapes(text))
  needs = List.filled_by(text.size, at => Piece { kind: :text, number: first_piece + at })
    + shapes.map(id => Piece { kind: :shape, number: id })
  Page { font, text, first_piece, shapes, needs }
}

// The parcel has the text or the shape that its name stands for.
pub spec fn Page.is_source_of(self, parcel: Parcel) -> Bool {
  number = parcel.piece.number
  match parcel.piece.kind {
    :text => @text.get(number - @first_piece) is some(text) and parcel.payload == text.payload()
    :shape => @font.shapes.all.get(number) is some(shape) and parcel.payload == shape.payload()
  }
}

pub fn Page.parcel(self, at: Size) -> Parcel {
  require at < @needs.size
  claim result.piece == @needs[at] and @is_source_of(result)

  piece = @needs[at]
  piece.parcel(match piece.kind {
    :text => @text[at].payload()
    :shape => @font.shapes.all[piece.number].payload()
  })
}
