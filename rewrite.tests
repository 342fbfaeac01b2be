import ./index
import ./inputs { Inputs, base_input }
import ./support/dtc
import ./support/helpers { outline_of }
import ./tree

// Plans by hand that each node of `changes` is added or changed at the same path of the base, and
// returns the tree that results in a buffer of this size. If there are `extensions`, each value
// goes on the end of the old one that many times. A value of "gone" plans a removal instead.
fn rewritten(base: Str, changes: Str, room: Size, extensions: Size = 0) -> List<u8> {
  original = dtc.base(base)
  overlay = dtc.base(changes)
  overlays = [overlay[..]]
  given = Inputs { base: tree.open(original), overlays }
  var slots = [Slot(); 100]
  plan = plan_by_hand(edit slots, given, room, extensions)
  expect preflight.check(overlays, slots, plan)

  var buffer = copy original
  buffer.grow_to(room, 0xee)
  run(edit buffer, overlays, slots, plan)
  copy buffer[..plan.after.size]
}

fn plan_by_hand(edit slots: [Slot], given: Inputs, room: Size, extensions: Size = 0) -> Splices {
  scratch.start(edit slots, given, 50)
  root = index.add_input(edit slots, given, base_input, given.base)
  top = index.add_input(edit slots, given, inputs.overlay_at(0), tree.open(given.overlays[0]))
  plan_changes(edit slots, given, top, root, extensions)
  splices.list(edit slots, given, root, room)
}

fn plan_changes(
  edit slots: [Slot],
  given: Inputs,
  source: scratch.NodeId,
  target: scratch.NodeId,
  extensions: Size,
) {
  var id = node(slots, source).first_property, child = node(slots, source).first_child
  while id != scratch.no_property {
    planned = index.find_or_add_property(edit slots, given, target, property(slots, id).name)
    var change: Change = if extensions == 0 { :copy_of(id) } else { :kept }
    for _ in 0..extensions {
      longer =
        scratch.add(edit slots, :extension(Extension { before: change, added: :copy_of(id) }))
      change = :extended(scratch.ExtensionId(longer))
    }

    is_gone = given.bytes(property(slots, id).value) == "gone\0".bytes
    property(edit slots, planned).change = if is_gone { :removed } else { change }
    id = property(slots, id).next
  }

  while child != scratch.no_node {
    below = index.find_or_add_child(edit slots, given, target, node(slots, child).name)
    plan_changes(edit slots, given, child, below, extensions)
    child = node(slots, child).next_sibling
  }
}

test "added properties and nodes follow the old ones, and names are shared" {
  expected = dtc.base(`
    / {
      p = <1>; q;
      a { p = "x"; b { q = [01]; }; seat { c { }; d { r = <2>; }; }; };
      e { };
      f { };
    };
    `)

  base = `/ { p = <1>; q; a { b { }; }; e { }; };`
  changes = `/ { a { p = "x"; seat { c { }; d { r = <2>; }; }; b { q = [01]; }; }; f { }; };`
  expect rewritten(base, changes, expected.size) == expected
  expect rewritten(base, changes, expected.size - 1) fails :no_room(needed)
    and needed == expected.size
}

fn with_sizes(sizes: [Int], byte: Str) -> Text {
  nodes = List.filled_by(sizes.size, i => "n{i} \{ p = [{byte.repeat(sizes[i])}]; q = <{i}>; };")
  "/ \{ {nodes.join(" ")} };"
}

test "values grow and shrink in any mix, in a buffer with no room to spare" {
  base = with_sizes([40, 40, 40], "11")
  changed = with_sizes([each(0, 37, 41, 120), each(0, 40, 90), each(1, 39, 120)], "22")
  expected = dtc.base(changed)
  expect rewritten(base, changed, max(expected.size, dtc.base(base).size)) == expected
}

test "the base's values are extended at any alignment, in a buffer with no room to spare" {
  (had, added) = ("0102030405"[..2 * each(0..6)], "a1a2a3"[..2 * each(0..4)])
  base = "/ \{ p = [{had}]; q = [{had}]; n \{ kept = <7>; p = [{had}]; }; };"
  changes = "/ \{ p = [{added}]; q = [{added}]; n \{ p = [{added}]; }; };"
  all = "[{had}{added.repeat(3)}]"
  expected = dtc.base("/ \{ p = {all}; q = {all}; n \{ kept = <7>; p = {all}; }; };")
  expect rewritten(base, changes, expected.size, extensions: 3) == expected
}

test "properties are removed among others that grow, in a buffer with no room to spare" {
  base = `/ { p = <1 2 3>; q; n { p = [01]; q = <4>; }; };`
  values = List.filled_by(4, _ => each(`"gone"`, "[]", "<5 6 7 8 9>"))
  changes =
    "/ \{ p = {values[0]}; q = {values[1]}; n \{ p = {values[2]}; q = {values[3]}; m \{ }; }; };"
  expected = dtc.base(changes.replace(`p = "gone";`, "").replace(`q = "gone";`, ""))
  size = expected.load_be32(12) + "p\0q\0".size
  finished = rewritten(base, changes, max(size, dtc.base(base).size))
  expect outline_of(finished) == outline_of(expected) and finished.size == size
}

test "an added property that's removed leaves no name, unless another uses it" {
  changes = `/ { p = "gone"; q = "gone"; n { r = "gone"; q; }; };`
  expected = dtc.base(`/ { n { q; }; };`)
  expect rewritten(`/ { };`, changes, expected.size) == expected
}

test "a plan is stopped if it would write a property that's removed" {
  base = dtc.base(`/ { p; };`)
  overlays = [base[..]]
  var slots = [Slot(); 100]
  plan = plan_by_hand(edit slots, Inputs { base: tree.open(base), overlays }, 1000)
  :property(planned, _) = splice(slots, plan.first).content else panic("only p is changed")
  property(edit slots, planned).change = :removed
  expect not preflight.check(overlays, slots, plan)
}

test "a plan is stopped if an extension has the wrong size" {
  base = dtc.base(`/ { p = <1 2>; };`)
  overlays = [base[..]]
  var slots = [Slot(); 100]
  plan = plan_by_hand(edit slots, Inputs { base: tree.open(base), overlays }, 1000, 2)
  expect preflight.check(overlays, slots, plan)

  :property(planned, _) = splice(slots, plan.first).content else panic("only p is changed")
  :extended(last) = property(slots, planned).change else panic("p was extended")
  extension(edit slots, last).added_size = each(0, 7, 9, 100)
  expect not preflight.check(overlays, slots, plan)
}

test "a plan is stopped if any splice is out of place, the wrong size or left out" {
  base = dtc.base(`/ { p = <1 2>; a { q; }; };`)
  overlay = dtc.base(`/ { p; a { q = <3>; r; }; b { }; };`)
  overlays = [overlay[..]]
  var slots = [Slot(); 100]
  plan = plan_by_hand(edit slots, Inputs { base: tree.open(base), overlays }, 1000)
  expect preflight.check(overlays, slots, plan) and plan.end - plan.first == 5
  expect not preflight.check(overlays, slots, Splices { ..plan, first: plan.first + 1 })
  expect not preflight.check(overlays, slots, Splices { ..plan, end: plan.end - 1 })

  edit wrong = splice(edit slots, plan.first + each(0..5))
  match each(0..6) {
    0 => wrong.at += 4
    1 => wrong.to -= 4
    2 => wrong.removed += 4
    3 => (wrong.at, wrong.to) = (wrong.at + 400, wrong.to + 400)
    4 => wrong.is_for_added_node = not wrong.is_for_added_node
    else => wrong.content = if wrong.content is :end_node {
      :begin_node(NodeId(2))
    } else {
      :end_node
    }
  }

  expect not preflight.check(overlays, slots, plan)
}
