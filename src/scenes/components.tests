// Shapes that name a component more than once.
import server/scenarios { write_file }
import ./helpers/client { ask, pieces_in, send }
import ./helpers/machine { expect_no_start }
import ./helpers/sample

// The sample's font, with a shape for `!` that has these components.
fn shapes_with_components(components: Str) -> Text {
  sample.shapes_file + "shape; x; {components}; use 0, use 1, use 2\nletter; 0021; x"
}

test "a shape lists a component as often as its row does, and the component is sent once"
    with scenarios {
  (components, header, listed) = each(
    ("dot dot hamza", "shape 162 25 9006d3f3", "0 0 7"),
    ("dot hamza dot", "shape 162 25 8f58cd05", "0 7 0"),
  )
  shapes = shapes_with_components(components)
  sample.with_nile_open(book: sample.book_of(["!\n"]), shapes: shapes, () => {
    expect send("b", "open nile\nread 1\n").ends_with("{header}\n{listed}\nuse 0, use 1, use 2\n")
    expect ask("cost 1") == ["cost text 1 8 shape 3 65"]
    expect pieces_in(send("a", "read 1\n")) == ["text 0", "shape 0", "shape 7", "shape 162"]
  })
}

test "a row with over 65,536 components stops the server, though they're all the same"
    with scenarios {
  shapes = sample.shapes_file + "shape; x; {"dot ".repeat(65_537)}; o"
  sample.with_server_stopped(shapes: shapes, () => {
    expect_no_start(sample.shapes_path, "line 237: a shape can't have over 65536 components")
  })
}

test "moving a repeated component makes another edition" with scenarios {
  sample.with_nile_open(shapes: shapes_with_components("dot dot hamza"), () => {
    before = send("b", "open nile\n")
    write_file(sample.shapes_path, shapes_with_components("dot hamza dot"))
    sample.restart_and_reopen()
    expect ask("have shape {before.words().list()[6]} 162") == ["error stale"]
  })
}
