import ./helpers { code_of, crib }

test "a kit resolves a notice only if it's named there, and was read in full" {
  notice = Notice {
    id: "N",
    hazard: "",
    lots: [Lot { kind: none, models: none, serials: none }],
    kits: [code_of("K-1"), code_of("K-2")],
  }

  expect fitted_kit(crib(`"kits": ["X9", "k2"]`), notice) == code_of("K-2")
  expect fitted_kit(crib(each("", `"kits": ["K3"]`, `"kits": ["K?", "K1*", "*"]`)), notice) is none
}
