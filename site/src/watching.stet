// The box whose number, route and advice are shown.
import ./game
import ./rules/forecast { forecast }

var picked: Int? = none

// It's the one that the player picked, or else the oldest that can still be steered.
pub live rider = game.depot.traffic.riders.first_where(it => it.parcel.number == @picked)
  else game.depot.traffic.riders.first_where(it => not it.is_parked(game.depot.plan))
  else game.depot.traffic.riders.first()

pub live outlook = @rider.map(it => forecast(game.depot, it))

pub fn pick(number: Int) { @picked = number }

pub fn pick_next() {
  current = @rider?.parcel.number else return
  numbers = game.depot.traffic.riders.map(it => it.parcel.number)
  @picked = numbers.first_where(it => it > current) else numbers.first()
}

pub fn forget_pick() { @picked = none }
