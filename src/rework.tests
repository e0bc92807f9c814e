import ./samples { blend, leach_4321, material }

fn shelf_of(codes: [Str], tolerance: Percent = 1) -> Shelf {
  Shelf { materials: codes.map(code => material(code)), tolerance }
}

test "a recipe whose materials are all on the shelf needs no substitute" {
  reworked = rework(leach_4321(), shelf_of(["custer", "g200", "kaolin", "silica", "whiting"]))
  expect reworked.standing is :exact and reworked.substitute is none
}

test "the reader's tolerance decides what's close" {
  codes = ["g200", "kaolin", "silica", "whiting"]
  expect rework(leach_4321(), shelf_of(codes, 0.5)).standing is :close

  strict = rework(leach_4321(), shelf_of(codes, 0.01))
  expect strict.standing is :out_of_reach and strict.substitute is not none
}

test "the same chemistry from another material is still a substitute" {
  flint = Material { ..material("silica"), code: "flint" }
  reworked = rework(blend([("silica", 100)]), Shelf { materials: [flint], tolerance: 0 })
  expect reworked.standing is :close
}

test "an empty shelf makes nothing, whatever the tolerance" {
  reworked = rework(leach_4321(), shelf_of([], 100))
  expect reworked.standing is :out_of_reach and reworked.substitute is none
}
