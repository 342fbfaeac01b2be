import ./support/dtc
import ./support/helpers { applied_to_bytes }

fn many(pattern: Str) -> Text {
  List.filled_by(200, i => pattern.replace("#", "{i}")).join(" ")
}

// The bound is so generous for a mixed order that one of its parts could be too small unnoticed.
test "there are enough slots for an order that's nearly all one kind of thing" {
  (base, body) = each(
    (many("n# \{ };"), ""),
    (many("p#;"), "q;"),
    (many("l#: n# \{ };"), "p = <{many("&l#")}>;"),
    (many("n# \{ };") + "__symbols__ \{ {many(`l# = "/n#";`)} };", "p = <{many("&l#")}>;"),
    ("", many("n# \{ };")),
    ("", many("p#;")),
    ("", many("p#+;")),
    ("", many("p#; p#+;")),
    (many("p#;"), many("p#+;")),
    ("", many("p#-;")),
    ("", many("p#-; p#+;")),
    (many("p#;"), many("p#-;")),
    ("", many("l#: n# \{ };")),
    ("", many("n# \{ phandle = <1#>; };")),
    ("", many("n# \{ linux,phandle = <1#>; };")),
    ("", "p = <{many("&l")}>; l: n \{ };"),
    ("l: n \{ };", "p = <{many("&l")}>;"),
  )

  overlay = dtc.overlay("&\{/} \{ {body} };")
  expect applied_to_bytes(dtc.base("/ \{ {base} };"), [overlay], 30_000) succeeds
}

test "there are enough slots for a bare root and no overlays" {
  expect applied_to_bytes(dtc.base(`/ { };`), []) succeeds
}
