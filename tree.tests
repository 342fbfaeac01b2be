import ./support/by_hand
import ./support/dtc

const car = dtc.base(`
  / {
    model = "gt";
    body {
      left: seat@1 { size = <40 50>; bus = <&can>; pad { }; };
      seat@2 { heated; sides = "a", "b"; linux,phandle = <9>; };
    };
    can: bus { };
  };
  `)

fn outline(node: Node) -> Text {
  var text = ""
  for step in node.walk() {
    match step {
      :enter(entered) => text.add("{entered.name}(")
      :property(property) => text.add("{property.name()}:{property.value.size} ")
      :leave => text.add(")")
    }
  }

  text
}

test "a walk visits a node and what's below it, in order" {
  expect outline(open(by_hand.small_car()).root()) == "(model:3 seat(phandle:4 ))"
  expect outline(try open(car).labeled("left")) == "seat@1(size:8 bus:4 phandle:4 pad())"
}

test "a node lists its own properties and children, and not theirs" {
  root = open(car).root()
  expect root.properties().map(property => property.name()) == ["model"]
  expect root.children().map(child => child.name) == ["body", "bus", "__symbols__"]
  expect (try root.child("bus")).children().count() == 0
  expect root.child("seat@1") is none and root.property("size") is none
  expect root.property(each("mode", "odel", "models")) is none
}

fn name_at(path: Str) -> Text? { (try open(car).at_path(path)).name }

test name_at {
  "/"                => ""
  "/body/seat@1/pad" => "pad"
  "/body//seat@2/"   => "seat@2"
  "/body/seat"       => none
  "/pad"             => none
  "body"             => none
  ""                 => none
}

test "a reference leads to its node" {
  tree = open(car)
  number = try tree.labeled("left")?.property("bus")?.cell(0)
  expect tree.numbered(number)?.name == "bus" and tree.labeled("can")?.number() == number
  expect tree.numbered(9)?.name == "seat@2"
  expect tree.numbered(40) is none and tree.root().number() is none and tree.labeled("x") is none
}

test "a number of the wrong size doesn't count" {
  bytes = dtc.base("/ \{ phandle = {each("<1 2>", "[000001]")}; };")
  expect open(bytes).root().number() is none and open(bytes).numbered(1) is none
}

test "a value is read as numbers or as a string" {
  tree = open(car)
  size = try tree.labeled("left")?.property("size")
  expect size.cell(1) == 50 and size.cell(2) is none and size.text() is none
  expect tree.root().property("model")?.text() == "gt"
  seat = try tree.at_path("/body/seat@2")
  expect (try seat.property("heated")).text() is none
  expect (try seat.property("sides")).text() is none
}

fn texts_in(value: Str) -> List<Text>? {
  bytes = dtc.base("/ \{ p = {value}; };")
  property = open(bytes).root().property("p") else panic("it was just written")
  (try property.texts()).map(text => copy text)
}

test texts_in {
  `[]`              => []
  `"door"`          => ["door"]
  `"door", "tür"`   => ["door", "tür"]
  `""`              => [""]
  `"", "a", "", ""` => ["", "a", "", ""]
  `[61]`            => none
  `"door", <1>`     => none
  `"door", [ff 00]` => none
  `[c3 00 bc 00]`   => none
}

test "a string can be kept while the next is read" {
  var sides = try open(car).at_path("/body/seat@2")?.property("sides")?.texts()
  (first, second) = (sides.next(), sides.next())
  expect sides.next() is none and sides.next() is none and first == "a" and second == "b"
}

test "tokens that mean nothing are skipped" {
  bytes = by_hand.tree_of([4, 1, 0, 4, 3, 0, 0, 4, 1, 0x6200_0000, 4, 2, 4, 2, 9], "a\0")
  expect outline(open(bytes).root()) == "(a:0 b())"
}
