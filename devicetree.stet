// Applies option overlays to a flattened devicetree in a fixed buffer, and walks the result.

pub module
