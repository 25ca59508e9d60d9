fn switch_of(sizes: [(Circuits, Circuits)]) -> Switch {
  Switch(sizes.map(((circuits, reserved)) => Group { name: "group", circuits, reserved }))
}

fn Switch.offer_many(edit self, calls: Size, groups: List<Size>) -> List<Size?> {
  var carriers = List<Size?>()
  for _ in 0..calls { carriers.push(@offer(Route { groups })) }
  carriers
}

test "overflow stops at the reservation, and first-choice calls take the rest" {
  var switch = switch_of([(1, 0), (3, 2)])
  expect switch.offer_many(3, [0, 1]) == [0, 1, none]
  expect switch.offer_many(3, [1]) == [1, 1, none]

  // With just the reserved circuits idle, overflow is still refused.
  for _ in 0..2 { switch.release(1) }
  expect switch.offer_many(1, [0, 1]) == [none]
  switch.release(1)
  expect switch.offer_many(1, [0, 1]) == [1]
}

test "alternates are tried in their declared order" {
  var switch = switch_of([(1, 0), (1, 0), (1, 0)])
  expect switch.offer_many(4, [1, 2, 0]) == [1, 2, 0, none]
}

test "a group with no circuits carries nothing, and one that's all reserved takes no overflow" {
  var switch = switch_of([(0, 0), (2, 2)])
  expect switch.offer_many(1, [0, 1]) == [none]
  expect switch.offer_many(3, [1, 0]) == [1, 1, none]
}

test "each try is counted where it's made, and a blocked call at its first choice" {
  var switch = switch_of([(1, 0), (3, 2), (5, 0)])
  _ = switch.offer_many(4, [0, 1])
  _ = switch.offer_many(1, [1, 2])
  expect switch.arrivals == 5
  expect switch.trunks.map(trunk => trunk.counts) == [
    Counts { first_choice_offered: 4, first_choice_carried: 1, blocked: 2 },
    Counts {
      first_choice_offered: 1,
      first_choice_carried: 1,
      overflow_offered: 3,
      overflow_carried: 1,
    },
    Counts {},
  ]
}

test "counts don't follow earlier ones if any of the five has fallen" {
  for one in [
    Counts { first_choice_offered: 1 },
    Counts { first_choice_carried: 1 },
    Counts { overflow_offered: 1 },
    Counts { overflow_carried: 1 },
    Counts { blocked: 1 },
  ] {
    expect one.follows(Counts {}) and one.follows(one) and not Counts {}.follows(one)
  }
}
