fn message(refusal: Refusal) -> Text { "{refusal}" }

test message {
  :damaged_base(Damage { problem: :truncated, at: 9 }) => "the base is damaged: it's cut short (at byte 9)"
  :missing_number(2, 7)                                => "overlay 2 targets node 7, which isn't in the base"
  :no_room(4100)                                       => "the finished tree needs a buffer of 4100 bytes"
  :no_room(1 << 32)                                    => "the finished tree is too large for the format"
  :out_of_scratch                                      => "the scratch space has too few slots"
}

test "an excerpt keeps the end of what it's given, and says if that's not all" (
  parts: List<List<u8>>,
) {
  var excerpt = Excerpt("")
  for part in reverse parts { excerpt.prepend(part) }
  whole = parts.flatten()
  expect excerpt.bytes() == whole.last_items(120) and excerpt.is_cut == (whole.size > 120)
}
