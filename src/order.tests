test "each order is a rotation" {
  fact = Fact("library", "ramp", "yes")
  expect Order.spv.filing(fact) == ["library", "ramp", "yes"]
  expect Order.pvs.filing(fact) == ["ramp", "yes", "library"]
  expect Order.vsp.filing(fact) == ["yes", "library", "ramp"]
}

test plan {
  Pattern {}                              => Plan { order: :spv, prefix: [] }
  Pattern { subject: "s" }                => Plan { order: :spv, prefix: ["s"] }
  Pattern { property: "p" }               => Plan { order: :pvs, prefix: ["p"] }
  Pattern { value: "v" }                  => Plan { order: :vsp, prefix: ["v"] }
  Pattern { subject: "s", property: "p" } => Plan { order: :spv, prefix: ["s", "p"] }
  Pattern { property: "p", value: "v" }   => Plan { order: :pvs, prefix: ["p", "v"] }
  Pattern { subject: "s", value: "v" }    => Plan { order: :vsp, prefix: ["v", "s"] }
}

expect plan(Pattern { subject: "s", property: "p", value: "v" }).prefix == ["s", "p", "v"]
