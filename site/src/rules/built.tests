import ./deal { deal, deal_count }
import ./depot { Depot }
import ./design { Setup, design_of }
import ./grown { grown }
import ./helpers { played_perfectly, run_for, shift_for, small_setup }
import ./orientation { Side }
import ./parcel { Parcel }
import ./score { Score, score_of }
import ./shifts { shifts }
import ./traffic { Rider }

test "a copy of a shift has its plan, its boxes and its trucks" {
  original = shifts[each(0..6)]
  built = shift_for(design_of(original).setup)
  expect Plan(built.sketch) == Plan(original.sketch) and built.visits == original.visits
  expect built.fragile_count == original.fragile_count
  expect built.seconds_between_boxes == original.seconds_between_boxes
  for side in Side.all {
    expect built.labels.count(it => it == side) == original.labels.count(it => it == side)
  }
}

test "a straight line earns 675 points wherever it's laid" {
  for row in 0..10 {
    for column in 0..=11 {
      var depot = Depot(shift_for(small_setup("{"\n".repeat(row)}{" ".repeat(column)}I>S>A")), 0)
      run_for(edit depot, 6)
      expect score_of(depot)
        == Score { total: 2, loaded: 2, lost: 0, bonus: 475, points: 675, stars: 3 }
    }
  }
}

expect shift_of(Design { name: "Gap", setup: small_setup("I>S A") }) is none

fn deals_of(name: Str, setup: Setup) -> List<Text> {
  shift = shift_of(Design { name, setup }) else panic("it passes the check")
  List.filled_by(deal_count, seed => {
    deal(shift, seed).map(it => "{it.contents} {it.orientation.label.name}").join(",")
  })
}

test "a depot has twelve different deals, whatever it's called" {
  setup = each(small_setup("ISA"), design_of(shifts[2]).setup)
  expect deals_of("Mine", setup) == deals_of("Yours", setup)
  expect Set.of(deals_of("Mine", setup)).size == 12
}

test "the cat sleeps clear of the belts, or stays away" {
  expect shift_for(small_setup("I>S>A")).cat_bed is none
  expect shift_for(small_setup("I>v\n  v\n  >>S>A")).cat_bed == Cell { column: 5, row: 0 }
}

// Rides a box down every branch, by the game's own steps.
fn has_a_way(plan: Plan, parcel: Parcel) -> Bool {
  at = (plan.cell_of(:intake) else panic("it passed the check")).center()
  var waiting = Deque<Rider>(), seen = Set<Rider>()
  waiting.push_back(Rider { parcel, at, heading: :east })
  while waiting.pop_front() is some(last) {
    rider = last.at_next_tile(plan)
    if rider.parcel.is_smashed() or rider.parcel.tumbles > 40 or seen.has(rider) { continue }
    seen.add(rider)
    tile = plan.tiles.get(rider.at.cell()) else panic("it's on a belt")
    if tile.device is :bay(truck) {
      if rider.parcel.known_truck() == truck { return true }
    } else {
      for heading in tile.exits { waiting.push_back(Rider { ..rider, heading }) }
    }
  }

  false
}

test "every box of every deal of a built depot has a way to its truck" {
  set_time_limit(5m)
  shift = shift_for(grown(each(0..12)))
  plan = Plan(shift.sketch)
  for seed in 0..deal_count { expect deal(shift, seed).all(it => has_a_way(plan, it)) }
}

test "the autopilot plays a built depot to its end, and gets some boxes scanned" {
  set_time_limit(5m)
  depot = played_perfectly(shift_for(Setup { ..grown(each(0..8)), fragile_count: 0 }), 0)
  expect depot.journeys.any(it => it.parcel.is_scanned)
}
