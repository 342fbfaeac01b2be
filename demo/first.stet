import devicetree { Slot }
import ../support/dtc

const car = dtc.base(`/ { seat: seat { }; };`)
const heated_seat = dtc.overlay(`&seat { heater: heater { watts = <60>; }; };`)
const winter_pack = dtc.overlay(`&heater { watts = <90>; }; &{/} { wheel { watts = <40>; }; };`)

fn main() {
  var buffer = [u8(0); 4096], slots = [Slot(); 256]
  buffer[..car.size].copy_from(car)

  // List all of the car's options in one call, in any order.
  size = devicetree.apply(edit buffer, [winter_pack, heated_seat], edit slots)

  for step in devicetree.open(buffer[..size]).root().walk() {
    if step is :enter(node) and node.property("watts")?.cell(0) is some(watts) {
      Console.print("{node.name}: {watts} W")
    }
  }
}
