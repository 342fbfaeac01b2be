import ./support/by_hand { every_order, rearranged }

test "blocks in any order, with any gaps, are packed to the same bytes" {
  tree = each(by_hand.small_car(), by_hand.tree_of([1, 0, 2, 9], ""))
  var buffer = rearranged(tree, every_order[each(0..6)], each(0, 1, 24, 200))
  layout = format.check(buffer)
  move_blocks(edit buffer, layout)
  write_header(edit buffer, packed(layout))
  expect buffer[..packed(layout).size] == rearranged(tree, every_order[0], 0)
}
