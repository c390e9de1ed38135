expect divide(Halves { eagle: 300, lion: 100 }) == Halves { eagle: 75, lion: 25 }
expect divide(Halves { eagle: 1, lion: 2 }) == Halves { eagle: 33, lion: 67 }
expect divide(Halves { eagle: 7, lion: 7 }) == Halves { eagle: 50, lion: 50 }
expect divide(Halves { eagle: 0, lion: 5 }) == Halves { eagle: 0, lion: 100 }
expect divide(Halves {}) == Halves {}

test "each half's strength comes from its own growth" {
  build = Build.after(Halves { eagle: 100, lion: 900 })
  expect build.eagle.is_near(1.12, 1e-9) and build.lion.is_near(1.6, 1e-9)
  expect Build.after(Halves {}) == Build {}
}

test "more growth makes a half stronger, up to a limit" (points: u16, more: u8) {
  expect strength(points) < strength(Int(points) + more + 1) < 2.2
}
