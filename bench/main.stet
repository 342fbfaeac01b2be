// Times applying overlays to cars of several shapes, and checks a reference in each result.

import devicetree { Slot }
import ../support/dtc

fn main() {
  measure("a car", base_with(1000), options(40, 1000))
  measure("a huge car", base_with(100_000), options(1000, 100_000))
  measure("a chain", base_with(1000), chain(1000))
  measure("a crowd", base_with(1000), List.filled_by(1000, i => option(i, 0)))
  measure("three long lists", base_with(1000), List.filled_by(1000, i => waker(i * 7919 % 1000)))
  measure(
    "a thousand removals",
    base_with(1000),
    List.filled_by(1000, i => remover(i * 7919 % 1000)),
  )
}

// The devices are in groups of 50, and each has a label and six properties.
fn base_with(devices: Int) -> Text {
  var text = "/ \{"
  for i in 0..devices {
    if i % 50 == 0 { text.add("{if i > 0 { "};" } else { "" }} bus@{i / 50} \{") }
    text.add(" d{i}: device@{i} \{ compatible = \"maker,device-{i % 97}\"; reg = <{i} 4096>;")
    text.add(" status = \"disabled\"; clocks = <&d{i / 2} 3>; interrupts = <0 {i} 4>; };")
  }

  text + "}; };"
}

fn option(number: Int, device: Int) -> Text {
  parts =
    List.filled_by(5, i => "part@{i} \{ reg = <{i}>; owner = <&o{number}>; power = <&d7 {i}>; };")
  "&d{device} \{ status = \"okay\"; o{number}: option@{number} \{ {parts.join(" ")} }; };"
}

fn options(count: Int, devices: Int) -> List<Text> {
  List.filled_by(count, i => option(i, i * 7919 % devices))
}

fn waker(number: Int) -> Text {
  option(number, number)
    + " &d0 \{ clocks+ = <&o{number}>; names+ = \"o{number}\"; levels+ = <1>; };"
}

fn remover(number: Int) -> Text { option(number, number) + " &d{number} \{ interrupts-; };" }

// Each builds on the next, so there are as many rounds as overlays.
fn chain(count: Int) -> List<Text> {
  List.filled_by(count, i => {
    option(i, i) + if i + 1 < count { " &o{i + 1} \{ }; &d0 \{ level = <{i}>; };" } else { "" }
  })
}

fn measure(title: Str, base_source: Str, sources: [Text]) {
  base = dtc.base(base_source)
  compiled = sources.map(source => dtc.overlay(source))
  overlays = compiled.map(bytes => bytes[..])
  var slots = List.filled(devicetree.slots_needed(base, overlays), Slot())
  var buffer = List.filled(base.size + compiled.sum(bytes => bytes.size), u8(0))

  var applying = 1h, walking = 1h, steps = 0
  for _ in 0..20 {
    buffer[..base.size].copy_from(base)
    start = Clock.monotonic()
    _ = devicetree.apply(edit buffer, overlays, edit slots)
    applied = Clock.monotonic()
    steps = devicetree.open(buffer).root().walk().count()
    applying = min(applying, applied - start)
    walking = min(walking, Clock.monotonic() - applied)
  }

  tree = devicetree.open(buffer)
  owner =
    tree.labeled("o3")?.child("part@4")?.property("owner")?.cell(0) else panic("a part is missing")
  if tree.numbered(owner)?.name != "option@3" { panic("a reference leads to the wrong node") }

  Console.print("{title}: {base.size} bytes and {overlays.size} overlays, {slots.size} slots")
  Console.print("  applied in {applying.micros()} us")
  Console.print("  opened and walked ({steps} steps) in {walking.micros()} us")
}
