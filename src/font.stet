// A font: its joining table, its shapes, and which shape draws each letter and each merged pair.
import codec
import sha256 { Sha256 }
import unicode
import ./index { Index }
import ./joining { Form, JoiningTable }
import ./records { Invalid, Record }
import ./shapes { Shape, ShapeId, Shapes }

// These limit a connection's memory. OpenType can't number more shapes than this either.
pub const max_shapes = 65_536
pub const max_components = 65_536
pub const max_outline_bytes = 64 << 10

pub type Letters = Map<(Char, Form), ShapeId>

pub type Font {
  pub readonly joining: JoiningTable,
  pub readonly shapes: Shapes,
  pub readonly index: Index,
  pub readonly letters: Letters,
  pub readonly merges: Map<(ShapeId, ShapeId), ShapeId>,

  // This is a hash of the shapes, so nobody can change one and forget to change the edition.
  pub readonly edition: Text,
}
  claim @index.entries.size == @shapes.all.size
  claim every id, shape in @shapes.all { @index.describes(id, shape.payload()) }
  claim every _, id in @letters { id < @shapes.all.size }
  claim every _, id in @merges { id < @shapes.all.size }
  claim has_rows_for_joined_letters(@joining, @letters)
  claim every (first, second), _ in @merges {
    can_merge(@joining, @letters, first) and can_merge(@joining, @letters, second)
  }

// No letter that the font can draw joined is left to the default type, which never joins.
spec fn has_rows_for_joined_letters(joining_table: JoiningTable, letters: Letters) -> Bool {
  every (char, form), _ in letters {
    if unicode.is_letter(char) and form is :final | :initial | :medial {
      joining_table.has_row_for(char)
    }
  }
}

// Only a character that joining doesn't skip over is ever half of a pair.
spec fn can_merge(joining_table: JoiningTable, letters: Letters, shape: ShapeId) -> Bool {
  any (char, _), id in letters {
    id == shape and joining_table.type_of(char) is not :transparent
  }
}

// What has been read of a font's shapes.txt so far.
type Draft {
  joining: JoiningTable,
  shapes: Shapes = Shapes.new(),
  ids: Map<Text, ShapeId> = Map(),
  letters: Letters = Map(),
  merges: Map<(ShapeId, ShapeId), ShapeId> = Map(),
  merge_lines: Map<ShapeId, Int> = Map(),  // the first line on which each shape is half of a pair
}
  claim every _, id in @ids { id < @shapes.all.size }
  claim every _, id in @letters { id < @shapes.all.size }
  claim every _, id in @merges { id < @shapes.all.size }
  claim has_rows_for_joined_letters(@joining, @letters)

pub fn parse(take joining_table: JoiningTable, file: Str) -> Font fails Invalid {
  var draft = Draft { joining: joining_table }
  for record in records.parse(file) {
    match record.fields[..] {
      ["shape", name, components, outline] => draft.add_shape(record, name, components, outline)
      ["letter", code_point, _, ..] => draft.add_letter(record, code_point, record.fields[2..])
      ["merge", first, second, merged] => draft.add_merge(record, first, second, merged)
      else => fail record.invalid("expected a `shape`, `letter` or `merge` with all its fields")
    }
  }

  draft.check_merges()
  Draft { joining: types, shapes: all, letters, merges, .. } = take draft
  Font {
    edition: edition_of(all),
    index: index_of(all),
    joining: types,
    shapes: all,
    letters,
    merges,
  }
}

fn Draft.id_of(self, record: Record, name: Str) -> ShapeId fails Invalid {
  @ids.get(name) else fail record.invalid("no shape above this line is called {name}")
}

fn Draft.add_shape(edit self, record: Record, name: Str, components: Str, outline: Str) {
  // The shape has just the components that its row names, in that order.
  claim if succeeds {
    @shapes.all[@ids[name]].components == components.words().list().map(each => (old @ids)[each])
  }

  if name.words().count() != 1 { fail record.invalid("a shape's name has to be one word") }
  if @ids.has(name) { fail record.invalid("there's already a shape called {name}") }
  if @ids.size == max_shapes {
    fail record.invalid("a font can't have over {max_shapes} shapes")
  }

  if outline.size > max_outline_bytes {
    fail record.invalid("an outline can't have over {max_outline_bytes} bytes")
  }

  names = components.words().list()
  if names.size > max_components {
    fail record.invalid("a shape can't have over {max_components} components, counting repeats")
  }

  ids = names.map(component => @id_of(record, component))

  // allow(slow-guard): it passes once over this row's components, when the font is loaded.
  @ids[name] = @shapes.add(Shape { components: ids, outline })
}

// `names` are in the order of Form's cases. A form that the letter lacks is empty or left off.
fn Draft.add_letter(edit self, record: Record, code_point: Str, names: [Str]) {
  char = record.char(code_point)
  if Form.all.any(form => @letters.has((char, form))) {
    fail record.invalid("the letter {code_point} is listed twice")
  }

  for at, name in names {
    form = Form.all.get(at) else fail record.invalid("a letter has at most four forms")
    if name.is_empty() { continue }
    if form is not :isolated and unicode.is_letter(char) and not @joining.has_row_for(char) {
      fail record.invalid(
        "{records.name_of(char)} has a joined shape, so it needs a row in joining.txt"
      )
    }

    @letters[(char, form)] = @id_of(record, name)
  }
}

fn Draft.add_merge(edit self, record: Record, first: Str, second: Str, merged: Str) {
  pair = (@id_of(record, first), @id_of(record, second))
  if @merges.has(pair) { fail record.invalid("this pair is listed twice") }
  @merges[pair] = @id_of(record, merged)
  for id in [pair.0, pair.1] { _ = @merge_lines.get_or_insert(id, record.line) }
}

// This waits for the end of the file, since a shape's `letter` row may be below its merge.
fn Draft.check_merges(self) {
  claim succeeds == every (first, second), _ in @merges {
    can_merge(@joining, @letters, first) and can_merge(@joining, @letters, second)
  }

  mergeable = @mergeable_shapes()
  for (first, second), _ in @merges {
    if not mergeable.has(first) { fail @unusable_merge(first) }
    if not mergeable.has(second) { fail @unusable_merge(second) }
  }
}

fn Draft.mergeable_shapes(self) -> Set<ShapeId> {
  claim every id: ShapeId { result.has(id) == can_merge(@joining, @letters, id) }

  var mergeable = Set<ShapeId>()
  for (char, _), id in @letters {
    if @joining.type_of(char) is not :transparent { mergeable.add(id) }
  }

  mergeable
}

fn Draft.unusable_merge(self, id: ShapeId) -> Invalid {
  reason: LogLine = "no `letter` row gives it to a character whose joining type isn't T"
  Invalid {
    line: @merge_lines[id],
    problem: "the shape {@ids.keys()[id]} can't merge, since {reason}",
  }
}

fn index_of(all: Shapes) -> Index {
  var shape_index = Index.new()
  for shape in all.all { shape_index.add(shape.payload()) }
  shape_index
}

fn edition_of(all: Shapes) -> Text {
  var hash = Sha256.new()
  for shape in all.all { hash.add("{shape.payload()}\n") }
  version_of(hash)
}

// Shortens a hash to the word that stands for it in the protocol.
pub fn version_of(hash: Sha256) -> Text { codec.hex(hash.digest()[..8]) }
