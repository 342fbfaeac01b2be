# Notes

## Open questions about the spec
- **Which bytes?** SPEC.md names no format, but describes a flattened devicetree (a .dtb) and its
  overlays (.dtbo files). We use that format, version 17. A "node number" is a `phandle`.
- **What makes two overlays related?** We say that one builds on another if it uses a label, or
  targets a path, that the other adds, directly or through others. It may then override the other's
  values. Any other two are unrelated.
- **If one overlay of several is refused, are the rest applied?** We say no, since a car with half
  of its options described is worse than a clear failure. The refusal says which overlay it was.
- **Should overlays from separate calls conflict?** The format doesn't record who set a property, so
  a finished tree is just a base to the next call, which may override it. Pass all of a car's
  overlays in one call.

## Rules that must always hold
1. Every reference still reaches the node that its author meant.
2. No two nodes have the same number.
3. Two unrelated overlays that give one property different values are reported as conflicting.
4. A refusal, such as for a missing label or too little room, leaves the buffer byte for byte
   unchanged.
5. Each overlay is applied after those that it builds on, however they're listed, and nothing that
   no overlay mentions is changed.
6. Neither applying overlays nor walking the tree allocates memory.
7. Damaged bytes are refused, and never crash startup.
