// When an iron stain may be offered.
import server/scenarios
import ./catalogs { metal_oxides, with_catalog }
import ./replies { advice, mix, mixes }
import ./steps { rework_for, sign_up }

test "a trace of iron in the clay doesn't let red iron in as filler" with scenarios {
  with_catalog(metal_oxides, () => {
    lines = [("silica", 500), ("clay", 250), ("whiting", 250), ("gum", 25)]
    shown = rework_for(sign_up("ann"), lines, ["silica", "clay", "whiting", "red-iron"])
    expect advice(shown) == "exact after buying gum" and not mixes(shown, "red-iron")
  })
}

test "an iron stain is let in by half a percent of iron, unrounded, or by another stain"
    with scenarios {
  with_catalog(metal_oxides, () => {
    (ann, shelf) = (sign_up("ann"), ["silica", "red-iron"])
    for (lines, expected) in [
      ([("silica", 950), ("red-sand", 50)], "close: red-iron 5, silica 995"),
      ([("silica", 951), ("red-sand", 49)], "exact after buying red-sand: silica 1000"),
      ([("silica", 95_001), ("red-sand", 4_999)], "exact after buying red-sand: silica 100000"),
      ([("silica", 997), ("crocus", 3)], "close: red-iron 3, silica 997"),
    ] {
      expect mix(rework_for(ann, lines, shelf, tolerance: 0.05)) == expected
    }
  })
}
