// A font's shapes, and the components that they share.

// A shape's position in its font, from 0.
pub type ShapeId = Size

// The server passes `outline` on without looking inside it. It names components by their positions
// in the list, so their order and their repeats matter.
pub data Shape { components: List<ShapeId>, outline: Text }

// What a reader is sent for a shape: a line that lists its components, and then its outline.
pub fn Shape.payload(self) -> Text { "{@components.map(id => "{id}").join(" ")}\n{@outline}" }

pub type Shapes { pub readonly all: List<Shape> }
  // A component comes before every shape that uses it, so no shape can contain itself.
  claim every id, shape in @all {
    every component in shape.components { component < id }
  }

pub fn Shapes.new() -> Shapes { Shapes { all: [] } }

pub fn Shapes.add(edit self, take shape: Shape) -> ShapeId {
  require every component in shape.components { component < @all.size }

  @all.push(shape)
  @all.size - 1
}

// Returns the shapes in `drawn` and all of their components, in ascending order.
pub fn Shapes.with_components(self, drawn: [ShapeId]) -> List<ShapeId> {
  require every id in drawn { id < @all.size }
  claim every id in drawn { result.has(id) }
  claim @has_every_component(result)

  // There's nothing extra.
  claim every id in result {
    drawn.has(id) or any user in result { @all[user].components.has(id) }
  }

  var found = Found {}
  found.add_all(drawn)

  var visited = 0
  while visited < found.ids.size {
    decreases @all.size - visited
    invariant every id in found.ids { id < @all.size }

    // Each shape that has been visited has had its components added.
    invariant every at in 0..visited {
      every component in @all[found.ids[at]].components { found.ids.has(component) }
    }

    invariant every id in found.ids {
      drawn.has(id) or any user in found.ids { @all[user].components.has(id) }
    }

    // No shape is found twice, so there are no more to visit than the font has.
    proof pigeonhole_in_range(found.ids, id => id, 0, @all.size)
    found.add_all(@all[found.ids[visited]].components)
    visited += 1
  }

  found.ids.sorted()
}

// A set that can be read in order while it grows.
type Found { ids: List<ShapeId> = [], seen: Set<ShapeId> = Set() }
  claim every id: ShapeId { @seen.has(id) == @ids.has(id) }
  claim every later in 0..@ids.size {
    every earlier in 0..later { @ids[earlier] != @ids[later] }
  }

fn Found.add_all(edit self, more: [ShapeId]) {
  claim @ids.starts_with(old @ids)
  claim every id: ShapeId { @ids.has(id) == ((old @ids).has(id) or more.has(id)) }

  for each in more {
    if @seen.add(each) { @ids.push(each) }
  }
}

// It follows that `ids` has the components of those components too, however deep they go.
pub spec fn Shapes.has_every_component(self, ids: [ShapeId]) -> Bool {
  every id in ids {
    id < @all.size and every component in @all[id].components { ids.has(component) }
  }
}
