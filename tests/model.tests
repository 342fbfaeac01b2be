// A plain version of applying overlays. It works on source, in which a reference is a label, and
// knows nothing of the package's code. It takes a node's number as a reference to that node, and it
// only uses the overlays' bytes to order what they add to lists, and to tell twins. It's given
// just the fragments that are switched on, so nothing that's left out can change its answer.

import ../support/source { Fragment, Node, Property }

pub const number_names = ["phandle", "linux,phandle"]

// A value is a list of these.
pub type Element = byte(u8) | reference(path: Text)

// The root's path is "".
pub data Car {
  nodes: Map<Text, Map<Text, List<Element>>> = Map(),
  labels: Map<Text, Text> = Map(),
  numbered: Set<Text> = Set(),
}

// If several things are wrong, any of them may be reported.
pub type Outcome = finished(Car) | refused(reasons: Set<Text>)

// A node's path and the name of one of its properties.
type Place = (Text, Text)

// What one overlay says, once its targets and references are known.
data Effect {
  // Its nodes and labels, and the values that it sets.
  changes: Car,
  // The labels and target paths that it takes from the car.
  uses: Set<Text>,
  // Its pieces for each property, joined. They go after any value that it sets.
  tails: Map<Place, List<Element>> = Map(),
  // What it removes and doesn't set again, though it may extend it.
  removed: Set<Place> = Set(),
  // What it removes, even if it sets it again.
  ever_removed: Set<Place> = Set(),
}

// Where an overlay's nodes go in the car.
data Placement {
  // Each node, after its path in the car.
  nodes: List<(Text, Node)> = [],
  // The car's labels and the overlay's own.
  labels: Map<Text, Text>,
  // Each node's path in the compiled overlay, and its path in the car.
  moves: Map<Text, Text> = Map(),
  uses: Set<Text>,
}

// An overlay whose round has come. It `adds` the labels and paths that the car lacked until then.
data Option { position: Int, bytes: List<u8>, effect: Effect, adds: Set<Text>, builds_on: Set<Int> }

pub fn apply(base: Node, overlays: [List<Fragment>], compiled: [List<u8>]) -> Outcome {
  start = car_of(base)
  var car = copy start, applied = List<Option>()
  while applied.size < overlays.size {
    round = next_round(car, applied, overlays, compiled)
    if round.is_empty() { return :refused(why_stuck(car, applied, overlays)) }

    var reasons = Set<Text>()
    for option in round {
      reasons.extend(conflicts_of(option, applied) + taken_labels(option, car))
      car.merge(option.effect)
      applied.push(option)
    }

    for path in car.numbered { reasons.extend(losses_of_number(start, applied, path)) }
    if not reasons.is_empty() { return :refused(reasons) }
    car.join_pieces(round)
  }

  car.name_numbers(start)
  :finished(car)
}

// A round has each waiting overlay that finds all that it needs in the car.
fn next_round(
  car: Car,
  applied: [Option],
  overlays: [List<Fragment>],
  compiled: [List<u8>],
) -> List<Option> {
  var round = List<Option>()
  for position, fragments in overlays {
    if applied.any(option => option.position == position) { continue }
    effect = effect_of(car, fragments) else continue
    (adds, builds_on) = (additions(effect.changes, car), foundations(effect, applied))
    round.push(Option { position, bytes: compiled[position], effect, adds, builds_on })
  }

  round
}

fn additions(changes: Car, car: Car) -> Set<Text> {
  labels = changes.labels.keys().filter(label => not car.labels.has(label))
  paths = changes.nodes.keys().filter(path => not car.nodes.has(path))
  Set.of(labels + paths)
}

// An overlay builds on those that add something that it uses, and on all that they build on.
fn foundations(effect: Effect, applied: [Option]) -> Set<Int> {
  var positions = Set<Int>()
  for other in applied {
    if other.adds.has_any(effect.uses) {
      positions.add(other.position)
      positions.add_all(other.builds_on)
    }
  }

  positions
}

// An overlay has to agree with each earlier one, unless it builds on it or is its twin.
fn conflicts_of(option: Option, earlier: [Option]) -> List<Text> {
  var reasons = List<Text>()
  for other in earlier {
    if option.builds_on.has(other.position) or option.bytes == other.bytes { continue }
    pair = "{min(option.position, other.position)} {max(option.position, other.position)}"
    places = disagreements(option.effect, other.effect) + disagreements(other.effect, option.effect)
    for place in places { reasons.push("conflict {pair} {place}") }
  }

  reasons
}

// Lists what one sets and the other extends or sets differently, and what one removes and the other
// sets or extends.
fn disagreements(one: Effect, other: Effect) -> List<Text> {
  var places = List<Text>()
  for path, properties in one.changes.nodes {
    for name, value in properties {
      differs = other.changes.nodes.get(path)?.get(name) is some(rival) and rival != value
      if differs or other.tails.has((path, name)) { places.push(place_of(path, name)) }
    }
  }

  for (path, name) in one.removed {
    if other.changes.nodes.get(path)?.get(name) is not none or other.tails.has((path, name)) {
      places.push(place_of(path, name))
    }
  }

  places
}

fn place_of(path: Str, name: Str) -> Text { "{if path == "" { "/" } else { path }}:{name}" }

fn taken_labels(option: Option, car: Car) -> List<Text> {
  var reasons = List<Text>()
  for label, path in option.effect.changes.labels {
    if car.labels.get(label) is some(labeled) and labeled != path {
      reasons.push("label_taken {option.position} {label}")
    }
  }

  reasons
}

// Does all that an overlay says, except for its pieces. A label never moves.
fn Car.merge(edit self, effect: Effect) {
  for label, path in effect.changes.labels { _ = @labels.get_or_insert(label, path) }
  for path, properties in effect.changes.nodes {
    _ = @nodes.get_or_insert(path, Map())
    for name, value in properties { @set((path, name), value) }
  }

  for place in effect.removed { @remove(place) }

  // A node is numbered even if the overlay goes on to remove the name that it set.
  @numbered.add_all(effect.changes.numbered)
}

// Within a round the smaller overlay goes first, and then the one with the lower bytes. Twins count
// once.
fn Car.join_pieces(edit self, take round: List<Option>) {
  round.sort_by(option => (option.bytes.size, option.bytes[..]))
  round.dedup_by(option => option.bytes[..])
  for option in round {
    for (path, name), tail in option.effect.tails {
      @nodes[path].get_or_insert(name, []).extend(tail)
    }
  }
}

// A node that the base numbers gains no name, and any other only gets "phandle".
fn names_of_number(base: Car, path: Str) -> List<Text> {
  if not base.numbered.has(path) { return ["phandle"] }
  base.nodes[path].keys().filter(name => number_names.has(name))
}

// Leaves each number with just those names, whichever ones the overlays set.
fn Car.name_numbers(edit self, base: Car) {
  for path in @numbered {
    if not base.numbered.has(path) { @nodes[path]["phandle"] = [:reference(path)] }
    for name in number_names {
      if not names_of_number(base, path).has(name) { _ = @nodes[path].swap_remove(name) }
    }
  }
}

// If overlays between them remove every name of a node's number, any of them may be blamed.
fn losses_of_number(base: Car, applied: [Option], path: Text) -> List<Text> {
  var reasons = List<Text>()
  for name in names_of_number(base, path) {
    removers = applied.filter(option => option.effect.ever_removed.has((path, name)))
    if removers.is_empty() { return [] }
    for option in removers { reasons.push("loses_number {option.position}") }
  }

  reasons
}

fn car_of(base: Node) -> Car {
  nodes = flattened("", base)
  var car = without_properties(nodes)
  for (path, node) in nodes {
    for property in as_compiled(node) {
      car.set((path, property.name), value_of(property, path, car.labels))
    }
  }

  car
}

fn without_properties(nodes: [(Text, Node)]) -> Car {
  var car = Car {}
  for (path, node) in nodes {
    car.nodes[path] = Map()
    for label in node.labels { car.labels[label] = path }
  }

  car
}

fn Car.set(edit self, place: Place, take value: List<Element>) {
  (path, name) = place
  @nodes[path][name] = value
  if number_names.has(name) { @numbered.add(path) }
}

fn Car.remove(edit self, place: Place) {
  (path, name) = place
  _ = @nodes[path].swap_remove(name)
}

// Returns none if the car lacks a label or a path that the overlay needs.
fn placement_of(car: Car, fragments: [Fragment]) -> Placement? {
  needed = outside_labels(fragments)
  if not needed.all(label => car.labels.has(label)) { return none }

  var placement = Placement { labels: car.labels, uses: Set.of(needed) }, supplied = Set<Text>()
  for i, fragment in fragments {
    target: Text = match fragment.target {
      :label(label) => placement.labels[label]
      :path(path) => path.trim_suffix("/")
    }

    // A node that's written inside an earlier fragment isn't taken from the car.
    if fragment.target is :path(_) and not supplied.has(target) {
      if not car.nodes.has(target) { return none }
      placement.uses.add(target)
    }

    for (path, node) in flattened(target, fragment.body) {
      if path != target { supplied.add(path) }
      for label in node.labels { placement.labels[label] = path }
      placement.moves["/fragment@{i}/__overlay__{path.trim_prefix(target)}"] = path
      placement.nodes.push((path, node))
    }
  }

  placement
}

// Returns none if the overlay has to wait. Its properties take effect as written.
fn effect_of(car: Car, fragments: [Fragment]) -> Effect? {
  placement = try placement_of(car, fragments)
  var effect = Effect { changes: without_properties(placement.nodes), uses: placement.uses }
  for (path, node) in placement.nodes {
    for property in as_compiled(node) {
      value = with_path_moved(value_of(property, path, placement.labels), placement.moves)
      if property.name.strip_suffix("+") is some(name) {
        effect.extend((path, name), value)
      } else if property.name.strip_suffix("-") is some(name) {
        effect.remove((path, name))
      } else {
        effect.set((path, property.name), value)
      }
    }
  }

  effect
}

fn Effect.set(edit self, place: Place, take value: List<Element>) {
  @changes.set(place, value)
  _ = @tails.swap_remove(place)
  _ = @removed.swap_remove(place)
}

fn Effect.extend(edit self, place: Place, take piece: List<Element>) {
  @tails.get_or_insert(place, []).append(piece)
}

fn Effect.remove(edit self, place: Place) {
  @changes.remove(place)
  _ = @tails.swap_remove(place)
  @removed.add(place)
  @ever_removed.add(place)
}

// `path` is that of the property's node. A number stands for that node, whatever is written.
fn value_of(property: Property, path: Str, labels: Map<Text, Text>) -> List<Element> {
  if number_names.has(property.name) { return [:reference(path)] }
  property.value.flat_map(part => match part {
    :bytes(bytes) => bytes.map(Element.byte)
    :reference(label) => [:reference(labels[label])]
    :path(label) if property.value.size == 1 => spelled(labels[label])
    :path(_) => panic("a made-up order only uses a label's path as a whole value")
  })
}

// The compiler ends a labeled node's properties with "phandle", unless its source gives it a
// number.
fn as_compiled(node: Node) -> List<Property> {
  has_number = node.properties.any(given => {
    given.name == "phandle" or (given.name == "linux,phandle" and given.value is [:bytes(_)])
  })

  if node.labels.is_empty() or has_number { return node.properties }
  node.properties + [Property { name: "phandle", value: [] }]
}

fn with_path_moved(value: [Element], moves: Map<Text, Text>) -> List<Element> {
  for stored, finished in moves {
    if value == spelled(stored) { return spelled(finished) }
  }

  value
}

fn spelled(path: Str) -> List<Element> {
  concat([if path == "" { "/" } else { path }, "\0"]).map(Element.byte)
}

fn flattened(path: Str, node: Node) -> List<(Text, Node)> {
  var all: List<(Text, Node)> = [(path, node)]
  for child in node.children { all.append(flattened("{path}/{child.name}", child)) }
  all
}

fn nodes_in(fragments: [Fragment]) -> List<Node> {
  fragments.flat_map(fragment => flattened("", fragment.body).map(pair => pair.1))
}

fn own_labels(fragments: [Fragment]) -> List<Text> {
  nodes_in(fragments).flat_map(node => node.labels)
}

fn outside_labels(fragments: [Fragment]) -> List<Text> {
  var used = List<Text>()
  for fragment in fragments {
    if fragment.target is :label(label) { used.push(label) }
  }

  for property in nodes_in(fragments).flat_map(node => node.properties) {
    for part in property.value {
      if part is :reference(label) { used.push(label) }
    }
  }

  own = own_labels(fragments)
  used.filter(label => not own.has(label))
}

fn why_stuck(car: Car, applied: [Option], overlays: [List<Fragment>]) -> Set<Text> {
  defined = overlays.flat_map(fragments => own_labels(fragments))
  var missing = Set<Text>(), lacking_paths = Set<Text>(), waiting = Set<Text>()
  for i, fragments in overlays {
    if applied.any(option => option.position == i) { continue }
    awaited = outside_labels(fragments).filter(label => not car.labels.has(label))
    if awaited.is_empty() { lacking_paths.add("missing_path {i}") }
    for label in awaited {
      if defined.has(label) {
        waiting.add("cycle {i} {label}")
      } else {
        missing.add("missing_label {i} {label}")
      }
    }
  }

  if not missing.is_empty() {
    missing
  } else if not lacking_paths.is_empty() {
    lacking_paths
  } else {
    waiting
  }
}
