# devicetree

Applies option overlays to a flat binary tree that describes a car's hardware.
