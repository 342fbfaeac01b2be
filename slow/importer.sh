#!/bin/sh
# Adds the package to a new program, and proves and runs that. An importer proves much of the
# package again, under stricter rules and without proofs/found/, so it can fail where we pass.
set -eu

package=$(cd "$(dirname "$0")/.." && pwd)
program=$(mktemp -d)
trap 'rm -rf "$program"' EXIT
cd "$program"

stet new car tool empty
cd car
stet add "$package" cars/devicetree
cat > src/main.stet <<'END'
import cars/devicetree { Slot }

// A tree that has only its root, which also serves as an overlay with no fragments.
const words: [u32; 18] = [0xd00d_feed, 72, 56, 72, 40, 17, 16, 0, 0, 16, 0, 0, 0, 0, 1, 0, 2, 9]

fn main() {
  var buffer = [u8(0); 4096], overlay = [u8(0); 72], slots = [Slot(); 256]
  for i, word in words { overlay.store_be32(4 * i, word) }
  buffer[..overlay.size].copy_from(overlay)

  size = devicetree.apply(edit buffer, [overlay[..]], edit slots)
  Console.print("{size} bytes, {devicetree.open(buffer).root().walk().count()} steps")
}
END

stet prove
test "$(stet run src/main.stet)" = "72 bytes, 2 steps"
