import ./samples { east_of }

test "any change gains or loses one ribbon at most, and the result survives a link" (
  picks: List<u8>,
) {
  var draft = Draft.plain(:tablet)
  junctions = draft.knot.weave.junctions()
  for pick in picks {
    before = draft.knot.count()
    draft = draft.turned(junctions[Int(pick) % junctions.size])
    expect (draft.knot.count() - before).abs() <= 1
    expect Set.of(draft.dyes).size == draft.knot.count()
  }

  expect from_code(code(draft.shape, draft.knot.weave))?.knot.ribbons == draft.knot.ribbons
}

test "a code has a letter for each junction" {
  weave = Draft.plain(:tablet).turned(east_of(1, 0)).knot.weave
  expect code(:tablet, weave) == "tablet-xxwxxxxxxxxxxxxxxxxxxx"
}

test "a damaged code is refused" {
  expect from_code(each("", "tablet", "tablet-xx", "blob-x", "tablet-éxxxxxxxxxxxxxxxxxxxx"))
    is none
}
