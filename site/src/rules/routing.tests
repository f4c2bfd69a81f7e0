const near_first = Provider { demand: 70, delays: [5, 20, none] }

expect near_first.landing([:normal, :normal, :normal]) == 0
expect near_first.landing([:plus_10, :normal, :normal]) == 0
expect near_first.landing([:plus_20, :normal, :normal]) == 1
expect near_first.landing([:plus_30, :plus_20, :normal]) == 0
expect near_first.landing([:withdrawn, :plus_30, :normal]) == 1
expect near_first.landing([:toppled, :withdrawn, :normal]) is none
expect near_first.landing([]) is none

test "a tie goes to the site that's listed first" {
  provider = Provider { demand: 1, delays: [15, 5] }
  expect provider.landing([:normal, :plus_10]) == 0
}

test "a longer route loses a provider at exactly the milliseconds that it's named for" {
  (route, extra) = each((Route.normal, 0), (:plus_10, 10), (:plus_20, 20), (:plus_30, 30))
  expect Provider { demand: 1, delays: [5, u16(5 + extra)] }.landing([route, :normal]) == 0
  expect Provider { demand: 1, delays: [5, u16(4 + extra)] }.landing([route, :normal]) == 1
}

test "each provider is counted whole, at one site or as unserved" {
  providers = [
    near_first,
    Provider { demand: 9, delays: [30, 8, 12] },
    Provider { demand: 400, delays: [3, none, none] },
  ]
  expect route_traffic(providers, [:normal, :normal, :normal])
    == Traffic { landings: [0, 1, 0], loads: [470, 9, 0], unserved: 0 }
  expect route_traffic(providers, [:withdrawn, :plus_10, :normal])
    == Traffic { landings: [1, 2, none], loads: [0, 70, 9], unserved: 400 }
}
