import ./samples { blend, leach_4321 }

fn oxide(formula: Str) -> Int { formulas.find(formula) else panic("no such oxide") }

expect formulas.size == oxide_count and Set.of(formulas).size == oxide_count

// 400 g at 68.5%, 300 g at 100% and 100 g at 45.7% come to 619.7 g.
expect total(leach_4321(), oxide("SiO2")) == 6_197_000

// 43.9% of 3 g in 20 is 6.585%.
expect loss(blend([("silica", 17), ("whiting", 3)])) == 6.59
