// Compares an unscanned box's forecast with what becomes of it, for each truck that it could need.
import random

import ./rules/depot { Depot }
import ./rules/design { Setup }
import ./rules/forecast { Forecast, Prospect, forecast }
import ./rules/grid { Spot }
import ./rules/growing_helpers { grown }
import ./rules/helpers { guessing_setup, parcel_facing, run_for, shift_for, unhurried_setup }
import ./rules/orientation { Side }
import ./rules/parcel { Truck }
import ./rules/shifts { Shift, shifts }
import ./rules/timetable { fate_in_bay }
import ./rules/traffic { Rider, device_reached }

// `loss` is the way to where the box is lost, if that's before any diverter that follows a scanner.
data Ride { to_scanner: Forecast? = none, loss: Forecast? = none }

// Three laps of the whole floor would smash any fragile box that's going to be.
const most_steps = 3 * 160 * 80

fn ride(depot: Depot, start: Rider) -> Ride {
  var rider = start, route: List<Spot> = [start.at], found = Ride {}
  for step in 1..=most_steps {
    rider = rider.moved(depot.plan)
    device = device_reached(depot.plan, rider.at) else continue
    route.push(rider.at)
    if rider.parcel.is_smashed() {
      return Ride { ..found, loss: Forecast { route, prospect: :smashed } }
    }

    match device {
      :scanner if found.to_scanner is none => {
        prospect: Prospect = if rider.parcel.is_scanned { :scanned } else { :unread }
        found.to_scanner = Forecast { route, prospect }
      }
      :diverter(_) if found.to_scanner is not none => break
      :bay(truck) => {
        fate = fate_in_bay(rider.parcel, depot.visit_of(truck), depot.tick + step)
        if fate is none | some(:loaded) { break }
        return Ride { ..found, loss: Forecast { route, prospect: :turned_away(truck) } }
      }
      else => {}
    }
  }

  found
}

// `riders` are one box, addressed to each truck. Returns whether it's lost beyond a scanner.
fn expect_right_forecast(depot: Depot, riders: [Rider]) -> Bool {
  (told, rides) = (riders.map(it => forecast(depot, it)), riders.map(it => ride(depot, it)))
  expect told.all(it => it == told[0])
  is_doomed = rides.all(it => it.loss is not none)
  match if is_doomed { rides[0].loss } else { rides[0].to_scanner } {
    some(right) => expect told[0] == right
    none => expect told[0].prospect is :circling
  }

  is_doomed and rides[0].to_scanner is not none
}

// Follows boxes from the intake to their scans, at random settings and times. Returns how many of
// their forecasts warned of a loss beyond a scanner.
fn expect_right_forecasts(shift: Shift, seed: Int) -> Int {
  var rng = random.new(seed), warning_count = 0
  for round in 0..12 {
    var depot = Depot(shift, round)
    for _ in 0..12 { _ = depot.flip(rng.between(1, 9)) }

    // Half of the rounds are just before a truck leaves.
    leaves = shift.visits[rng.below(shift.visits.size)].leaves
    run_for(edit depot, if round % 2 == 0 { 0 } else { leaves - rng.below(20) })
    at = (depot.plan.cell_of(:intake) else panic("it has an intake")).center()
    for side in Side.all {
      tolerance: Int? = if rng.below(2) == 0 { none } else { rng.between(1, 2) }
      var riders = Truck.all.map(truck => {
        Rider {
          parcel: parcel_facing(side, truck: truck, tolerance: tolerance),
          at,
          heading: :east,
        }
      })

      while not riders[0].parcel.is_scanned and not riders[0].is_parked(depot.plan) {
        if expect_right_forecast(depot, riders) { warning_count += 1 }
        if rng.below(12) == 0 { break }
        for _ in 0..40 * rng.between(1, 4) + rng.below(2) {
          if not riders[0].is_parked(depot.plan) { riders = riders.map(it => it.moved(depot.plan)) }
        }
      }
    }
  }

  warning_count
}

test "in any depot, a route warns of a sure loss beyond the scanner, and never tells the truck" {
  set_time_limit(5m)
  var warning_count = 0
  for seed in 0..16 {
    warning_count += expect_right_forecasts(shift_for(grown(seed)), seed)
  }

  expect warning_count > 100
}

test "a route warns alike with a choice of bays, and in a loop with no way out" {
  set_time_limit(5m)
  setup: Setup = each(
    guessing_setup(),
    unhurried_setup("I>1S>>>>>A\n  S\n  >>>>v\n   ^  v\n   ^<<<"),
    unhurried_setup("I>1S>>>>>A\n  S\n  >>eDv\n   ^  S\n   ^<<<"),
  )
  expect expect_right_forecasts(shift_for(setup), 1) > 0
}

test "in the six shifts, no route goes on past a scanner that's still to read its box" {
  set_time_limit(5m)
  expect expect_right_forecasts(shifts[each(0..6)], 1) == 0
}
