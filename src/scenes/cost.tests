// `cost`, which says what reading some pages would send.
import server/scenarios
import ./helpers/client { ask, send }
import ./helpers/sample { fatha, first_text, lam_alef }

test "`cost` counts each piece that the pages need once, unless it's kept" with scenarios {
  sample.with_nile_open(() => {
    expect ask("cost 1 1") == ["cost text 1 19 shape 2 41"]
    expect ask("cost 1") == ["cost text 4 1791 shape 103 1910"]
    _ = ask("keep text {first_text}\nkeep shape {lam_alef} {fatha}")
    expect ask("cost 1 1") == ["cost text 0 0 shape 0 0"]
  })
}

test "`cost` needs an open book, and pages that are in it" with scenarios {
  sample.with_nile_open(() => {
    expect send("b", "cost 1\n") == "error not-open\n"
    expect send("a", "cost 0\ncost 5\ncost 2 1\ncost 1 5\n") == "error no-such-page\n".repeat(4)
  })
}
