import ./units { mm }

fn draft_of(family: Family, name: Str, typed: [Str]) -> Draft {
  var draft = Draft { family, is_round: typed.size != 3, name }
  for index, dimension in draft.dimensions() { draft.lengths[dimension] = typed[index] }

  draft
}

fn is_allowed(draft: Draft) -> Bool {
  _ = draft.entry(".") catch _ { return false }
  true
}

test "each size is allowed from its least to its most, and no further" {
  size = each(-1, 0, 1, 2, 19, 20, 29, 30, 50, 51, 82, 83, 700, 701, 800, 801)
  typed = mm(10 * size)
  expect is_allowed(draft_of(each(Family.camera, :light, :jet), "A", [typed]))
    == (30 <= size <= 800)
  expect is_allowed(draft_of(:camera, "A", [typed, "1", "0"])) == (30 <= size <= 800)
  expect is_allowed(draft_of(:light, "A", ["1", typed, "0"])) == (30 <= size <= 800)
  expect is_allowed(draft_of(:camera, "A", ["1.65", "8", typed])) == (0 <= size <= 82)
  expect is_allowed(draft_of(:camera, "A", ["8", "1.64", typed])) == (0 <= size <= 82)
  expect is_allowed(draft_of(:channel, "A", [typed, "0.5"])) == (20 <= size <= 700)
  expect is_allowed(draft_of(:service, "A", ["7", typed])) == (2 <= size <= 50)
}

test "a name is trimmed, and has 1 to 24 characters in any script" {
  character = each("a", "瞳", "𠮷", "か\u{3099}", "कि")
  count = each(0, 1, 24, 25)
  draft = draft_of(:jet, "\u{3000} {character.repeat(count)} ", ["1"])
  if 1 <= count <= 24 {
    expect draft.entry(".").name == character.repeat(count)
  } else {
    expect draft.entry(".") fails Mistakes { has_bad_name: true, .. }
  }
}

test "a jet is round, even if the draft was a rectangle before it was a jet" {
  var draft = draft_of(:camera, "A", ["4", "3", "0.5"])
  expect draft.entry(".").form == :rectangle(4000, 3000, 500)
  (draft.family, draft.lengths[:diameter]) = (:jet, "2")
  expect draft.entry(".").form == :round(2000)
}

test "an entry that's opened for editing and saved is as it was" {
  (family, typed): (Family, List<Text>) = each(
    (:jet, ["0.57"]),
    (:light, ["8"]),
    (:camera, ["1", "1", "0.5"]),
    (:light, ["1.13", "4.35", "0.29"]),
    (:channel, ["2.01", "0.07"]),
    (:service, ["0.2", "0.5"]),
  )

  entry = draft_of(family, "瞳 A", typed.map(it => it[..])).entry(".")
  expect Draft.of(entry).entry(".") == entry
}
