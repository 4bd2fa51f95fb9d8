// Makes up a shift's parcels.
import random

import ./orientation { Side, orientations }
import ./parcel { Parcel, Truck }
import ./shifts { Shift }

// Each shift has only this many deals, so that the tests can play every one through.
pub const deal_count = 12

// A box is only addressed to a truck that stays this long after the box is due in.
pub const seconds_allowed = 70

const sturdy_goods: List<Text> = [
  "400 rubber ducks", "an anvil", "one left boot", "a wheel of cheese", "bagpipes",
  "a smaller box", "a bowling ball", "spare eyebrows", "a gorilla suit", "nine yo-yos",
  "a fruitcake", "travel sickness pills", "an inflatable moat", "a spirit level", "a boomerang",
  "loose marbles", "a garden gnome", "a tuba", "half a canoe", "a unicycle", "odd socks",
  "a sack of doorknobs", "a very long scarf", "more bubble wrap",
]

const fragile_goods: List<Text> = [
  "a wedding cake", "a ship in a bottle", "Grandma's teapot", "a house of cards", "two dozen eggs",
  "a chandelier", "a finished jigsaw", "a soufflé", "a crystal ball", "an ant farm",
  "a snow globe", "a lava lamp", "a sandcastle", "a glass slipper", "an ice swan", "a cuckoo clock",
  "a dinosaur egg", "a mirror ball", "a trifle", "a stack of plates", "a model volcano",
  "a priceless vase", "a matchstick castle", "an uneasy truce",
]

// Only this many of the goods are drawn on, unless a shift needs more. Drawing on the rest would
// change the deals of the six shifts.
const usual_sturdy_goods = 16
const usual_fragile_goods = 7

pub fn deal(shift: Shift, seed: Int) -> List<Parcel> {
  claim result.size == shift.labels.size
  claim every place, parcel in result { is_fresh(parcel, place + 1) }

  var rng = random.stream(seed, shift.number)
  later = shift.labels[shift.opening_boxes..]
  labels = shift.labels[..shift.opening_boxes] + rng.sample(later, later.size)
  fragile_places = rng.sample(List.filled_by(labels.size, place => place), shift.fragile_count)
  fragile =
    rng.sample(fragile_goods[..max(usual_fragile_goods, shift.fragile_count)], shift.fragile_count)
  sturdy = rng.sample(sturdy_goods[..max(usual_sturdy_goods, labels.size)], labels.size)

  var parcels = List<Parcel>(), addressed = List<Truck>()
  for place, label in labels {
    invariant parcels.size == place and every i, parcel in parcels { is_fresh(parcel, i + 1) }

    truck = choose_truck(edit rng, shift, addressed)
    addressed.push(truck)
    facing = rng.choice(orientations.filter(it => it.label == label)) else panic("a side has four")
    parcels.push(match fragile_places.find(place) {
      some(nth) => Parcel(place + 1, fragile[nth], facing, truck, tolerance: tolerance_for(label))
      none => Parcel(place + 1, sturdy[place], facing, truck)
    })
  }

  parcels
}

// A box comes unread and in one piece. If it's fragile it survives one tumble, or two if its label
// is underneath.
pub spec fn is_fresh(parcel: Parcel, number: Int) -> Bool {
  survives = if parcel.orientation.label.z < 0 { 2 } else { 1 }
  parcel.number == number
    and not parcel.is_scanned
    and not parcel.is_smashed()
    and parcel.tumbles == 0
    and (parcel.tolerance is none or parcel.tolerance == survives)
}

// A label that's underneath takes two tumbles to bring up, and any other takes one at most.
pub fn tolerance_for(label: Side) -> Int {
  if label == :down { 2 } else { 1 }
}

// Picks a truck for the next box, keeping the loads roughly even.
fn choose_truck(edit rng: random.Rng, shift: Shift, addressed: [Truck]) -> Truck {
  due = addressed.size * shift.seconds_between_boxes
  staying = shift.visits.filter(it => it.leaves >= due + seconds_allowed).map(it => it.truck)
  lightest = staying.map(truck => addressed.count(it => it == truck)).min() else 0
  choices = staying.filter(truck => addressed.count(it => it == truck) <= lightest + 1)
  rng.choice(choices) else panic("no truck stays for the shift's last box")
}
