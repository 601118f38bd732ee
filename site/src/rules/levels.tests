import ./helpers { sparking, toy_at }

test "both ends of each stretch are at its voltage, and every level between the poles is there" {
  field = sparking(toys: [toy_at(:spoon, 400.0, 150.0), toy_at(:marble, 600.0, 420.0)]).field
  stretches = levels(field)
  for stretch in stretches {
    expect field.volts_at(stretch.from).is_near(stretch.volts, 0.001)
    expect field.volts_at(stretch.to).is_near(stretch.volts, 0.001)
  }

  for volts in -55..=55 by 5 { expect stretches.any(stretch => stretch.volts == F64(volts)) }
}
