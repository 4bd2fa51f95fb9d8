import random

import ./deal { deal_count }
import ./helpers { guessing_setup, parcel_facing, run_for, shift_for, small_shift }
import ./orientation { Side }
import ./parcel { Parcel }
import ./shifts { shifts }
import ./traffic { Traffic }

fn forecast_from_intake(sketch: Str, parcel: Parcel, tick: Int = 0) -> Forecast {
  var depot = Depot(small_shift(sketch, [:up, :up]), 0)
  for _ in 0..tick { depot.advance() }
  forecast(depot, Rider { parcel, at: Spot { x: 10, y: 0 }, heading: :east })
}

fn scanned_for(truck: Truck) -> Parcel { parcel_facing(:up, truck: truck).after(:scanner, :east) }

expect forecast_from_intake("IeDSA", parcel_facing(:west)).route.map(it => it.x)
  == [10, 80, 160, 240]

expect forecast_from_intake("IeDSA", parcel_facing(:west)).prospect == :scanned
expect forecast_from_intake("IeDSA", parcel_facing(:up)).prospect == :turned_away(:a)
expect forecast_from_intake("ISeDSA", parcel_facing(:west)).prospect == :unread
expect forecast_from_intake("IeDeDSA", parcel_facing(:down, tolerance: 1)).prospect == :smashed
expect forecast_from_intake("I>A", parcel_facing(:up)).prospect == :turned_away(:a)
expect forecast_from_intake("ISA", scanned_for(:a)).prospect == :own_bay(:a)
expect forecast_from_intake("ISA", scanned_for(:b)).prospect == :wrong_bay(:a)
expect forecast_from_intake("I>v\n ^<", scanned_for(:a)).prospect == :circling

// The bay is 150 steps away, and the truck leaves at tick 12,000.
expect forecast_from_intake("ISA", scanned_for(:a), tick: 11_849).prospect == :own_bay(:a)
expect forecast_from_intake("ISA", scanned_for(:a), tick: 11_850).prospect == :empty_bay(:a)
expect forecast_from_intake("ISA", scanned_for(:a), tick: 12_000).prospect == :empty_bay(:a)

// Before its scan too, a box is known to be too late. It isn't said to miss its own truck.
expect forecast_from_intake("ISA", parcel_facing(:up), tick: 11_849).prospect == :scanned
expect forecast_from_intake("ISA", parcel_facing(:up), tick: 11_850).prospect == :turned_away(:a)

test "in every deal, a box that has to be sent toward a bay unread has a green route until its scan" {
  var depot = Depot(shift_for(guessing_setup()), each(0..deal_count))
  if each(false, true) { expect depot.flip(1) }
  depot.advance()
  while not depot.traffic.riders[0].parcel.is_scanned {
    expect forecast(depot, depot.traffic.riders[0]).prospect == :scanned
    depot.advance()
  }
}

test "a forecast doesn't give away an unscanned box's truck" {
  (sketch, tick) = (each("ISA", "I>A"), each(0, 12_000))
  expect forecast_from_intake(sketch, parcel_facing(:up, truck: :a), tick: tick)
    == forecast_from_intake(sketch, parcel_facing(:up, truck: :b), tick: tick)
}

test "a fragile box on a loop with a drop isn't said to circle forever" {
  parcel = parcel_facing(:up, tolerance: 2).after(:scanner, :east)
  expect forecast_from_intake("I>eDv\n ^<<<", parcel).prospect == :smashed
}

// Sends a lone box along the belts as far as its forecast goes, and returns it.
fn ride_forecast(depot: Depot, start: Rider) -> Rider {
  (plan, ahead) = (depot.plan, forecast(depot, start))
  var traffic = Traffic()
  expect traffic.admit(start)
  for spot in ahead.route[1..] {
    for _ in 0..80 { traffic.advance(plan) }
    expect traffic.riders[0].at == spot
  }

  // Forty tiles is more than any lap.
  if ahead.prospect is :circling {
    for _ in 0..3 * 40 * 80 { traffic.advance(plan) }
  }

  end = traffic.riders[0]
  device = device_reached(plan, end.at)
  expect match ahead.prospect {
    :scanned => device is some(:scanner) and end.parcel.is_scanned
    :unread => device is some(:scanner) and not end.parcel.is_scanned
    :smashed => end.parcel.is_smashed()
    :own_bay(truck) =>
      device is some(:bay(bay)) and bay == truck and end.parcel.known_truck() == truck
    :wrong_bay(truck) => device is some(:bay(bay))
      and bay == truck
      and end.parcel.known_truck() is some(own)
      and own != truck
    :turned_away(truck) => device is some(:bay(bay)) and bay == truck and not end.parcel.is_scanned
    :empty_bay(_) => false
    :circling => not end.is_parked(plan)
  }

  end
}

test "a forecast comes true in every shift, before a scan and after it" {
  var depot = Depot(shifts[each(0..6)], 0), rng = random.new(1)
  at = (depot.plan.cell_of(:intake) else panic("every shift has an intake")).center()
  for _ in 0..30 {
    for _ in 0..5 { _ = depot.flip(rng.between(1, 6)) }
    for side in Side.all {
      parcel = parcel_facing(side, tolerance: if rng.below(2) == 0 { none } else { 1 })
      _ = ride_forecast(depot, ride_forecast(depot, Rider { parcel, at, heading: :east }))
    }
  }
}

test "a box that's too far from its truck to catch it isn't said to be on course" {
  var depot = Depot(small_shift("IS>>v\n ^  1>>A\n ^<<<", [:up, :up]), 0)
  run_for(edit depot, 99)
  expect depot.flip(1)
  prospect = forecast(depot, depot.traffic.riders[0]).prospect
  run_for(edit depot, 10)
  expect depot.journeys[0].fate() != :loaded
  expect prospect.is_dire()
}

// Plays on for longer than any route takes, with no flips, to see what becomes of each box.
fn expect_true_colors(depot: Depot) {
  var later = copy depot
  run_for(edit later, 40)
  for rider in depot.traffic.riders {
    prospect = forecast(depot, rider).prospect
    (before, after) =
      (depot.journeys[rider.parcel.number - 1], later.journeys[rider.parcel.number - 1])
    if prospect.is_dire() { expect after.fate() != :loaded }
    if prospect is :own_bay(_) and after.ticks_queuing == before.ticks_queuing {
      expect after.fate() == :loaded
    }
  }
}

test "at any time in a shift, a red route loses its box, and a green one that's clear loads it" {
  set_time_limit(5m)

  // This depot is left alone, so that its boxes are still going round as each truck leaves.
  var depot = Depot(shifts[each(0..6)], 0), rng = random.new(2)
  while depot.ended_at is none {
    var rerouted = copy depot
    for _ in 0..rng.between(4, 7) { _ = rerouted.flip(rng.between(1, 6)) }
    expect_true_colors(rerouted)
    run_for(edit depot, 2)
  }
}
