import ./samples { blend, leach_4321, material }

fn shelf(codes: [Str]) -> List<Material> { codes.map(code => material(code)) }

// The 40 g of potash from Custer feldspar take 372 g of G200. Silica makes up the weight.
test "one feldspar stands in for another" {
  expect fit(leach_4321(), shelf(["g200", "kaolin", "silica", "whiting"])).blend
    == blend([("g200", 372), ("kaolin", 98), ("silica", 333), ("whiting", 197)])
}

test "a recipe's own materials are found again among others" {
  all = samples.analyses.map(((code, _)) => material(code))
  expect fit(leach_4321(), all).blend
    == blend([("custer", 400), ("kaolin", 100), ("silica", 300), ("whiting", 200)])
}

test "there's no blend without a useful material" {
  expect fit(leach_4321(), []).blend is none
  expect fit(leach_4321(), shelf(["cobalt"])).blend is none
}

test "a batch of one gram goes to one material" {
  expect fit(blend([("custer", 1)]), shelf(["g200", "silica"])).blend == blend([("g200", 1)])
}
