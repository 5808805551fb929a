test "the likeness is right for every two months of the longest study" (alike: Likeness) {
  var faded: F64 = alike.icc
  for apart in 1..36 {
    faded *= alike.carryover
    wanted: F64 = match alike.fading {
      :constant => alike.icc
      :one_step => alike.icc * alike.carryover
      :gradual => faded
    }

    for earlier in 0..36 - apart {
      expect alike.covariance(7, earlier, earlier + apart).is_near(wanted, 1e-14)
      expect alike.covariance(7, earlier + apart, earlier).is_near(wanted, 1e-14)
    }
  }
}

// Halving is exact, so this holds to the last bit.
test "a likeness that halves each month is still halving after three years" {
  alike = Likeness { icc: 0.5, fading: :gradual, carryover: 0.5 }
  for apart in 0..36 {
    expect alike.correlation(apart) == 1.0 / F64(2.pow(apart + 1))
  }
}
