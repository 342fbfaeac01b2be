// Builds the description of a car with some options, and then walks it as startup code would.

import devicetree { Node, Slot, Tree }
import ../support/dtc

// These are compiled when the demo is built. A real program would embed what `dtc -@` wrote.
const car_source: Str = embed "car.dts"
const heated_source: Str = embed "options/heated-seats.dts"
const winter_source: Str = embed "options/winter-pack.dts"
const sport_source: Str = embed "options/sport-seats.dts"

const car = dtc.base(car_source)
const heated_seats = dtc.overlay(heated_source)
const winter_pack = dtc.overlay(winter_source)
const sport_seats = dtc.overlay(sport_source)

fn main() {
  start_car("Winter pack and heated seats", [winter_pack, heated_seats])
  start_car("Winter pack alone", [winter_pack])
  start_car("Heated seats and sport seats", [heated_seats, sport_seats])
}

fn start_car(title: Str, options: [[u8]]) {
  var buffer = [u8(0); 2048], slots = [Slot(); 256]
  buffer[..car.size].copy_from(car)
  Console.print("{title}:")

  // After a refusal the buffer still holds the base, so the car can start without its options.
  _ = devicetree.apply(edit buffer, options, edit slots) catch refusal {
    Console.print("  refused: {refusal}")
    0
  }

  tree = devicetree.open(buffer)
  Console.print("  the tree takes {tree.bytes.size} bytes")
  for part in (tree.at_path("/body") else panic("every car has a body")).children() {
    Console.print("  {part.name}: {heating_of(tree, part) else "not heated"}")
  }
}

fn heating_of(tree: Tree, part: Node) -> Text? {
  heater = try part.child("heater")
  watts = try heater.property("watts")?.cell(0)
  controller = try tree.numbered(try heater.property("controller")?.cell(0))
  "{watts} W from {controller.name}, with {try controller.property("levels")?.cell(0)} levels"
}
