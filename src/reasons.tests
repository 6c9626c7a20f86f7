test "rivals are listed first, then what else closes their days, and then the rest" {
  days = [
    ClosedDay { rival: none, overspent: [:goal(0), :goal(1)] },
    ClosedDay { rival: :gear_in_use(1), overspent: [:goal(1)] },
    ClosedDay { rival: :fished_below, overspent: [] },
    ClosedDay { rival: :gear_in_use(0), overspent: [] },
  ]
  expect count_obstacles(days).keys()
    == [:gear_in_use(1), :fished_below, :gear_in_use(0), :protects(:goal(1)), :protects(:goal(0))]
}
