import ./deal { deal, deal_count }
import ./depot { Depot }
import ./design { Setup, design_of }
import ./helpers { run_for, shift_for, small_setup }
import ./orientation { Side }
import ./score { Score, score_of }
import ./shifts { shifts, with_care }

test "a copy of a shift has its plan, its boxes and its trucks" {
  original = shifts[each(0..6)]
  built = shift_for(design_of(original).setup)
  expect Plan(built.sketch) == Plan(original.sketch) and built.visits == original.visits
  expect built.fragile_count == original.fragile_count
  expect built.seconds_between_boxes == original.seconds_between_boxes
  for side in Side.all {
    expect built.labels.count(it => it == side) == original.labels.count(it => it == side)
  }
}

test "a straight line earns 675 points wherever it's laid" {
  for row in 0..10 {
    for column in 0..=11 {
      var depot = Depot(shift_for(small_setup("{"\n".repeat(row)}{" ".repeat(column)}I>S>A")), 0)
      run_for(edit depot, 6)
      expect score_of(depot)
        == Score { total: 2, loaded: 2, lost: 0, bonus: 475, points: 675, stars: 3 }
    }
  }
}

expect shift_of(Design { name: "Gap", setup: small_setup("I>S A") }) is none

fn deals_of(name: Str, setup: Setup) -> List<Text> {
  shift = shift_of(Design { name, setup }) else panic("it passes the check")
  List.filled_by(deal_count, seed => {
    deal(shift, seed).map(it => "{it.contents} {it.orientation.label.name}").join(",")
  })
}

test "a depot has twelve different deals, whatever it's called" {
  setup = each(small_setup("ISA"), design_of(with_care).setup)
  expect deals_of("Mine", setup) == deals_of("Yours", setup)
  expect Set.of(deals_of("Mine", setup)).size == 12
}

test "the cat sleeps clear of the belts, or stays away" {
  expect shift_for(small_setup("I>S>A")).cat_bed is none
  expect shift_for(small_setup("I>v\n  v\n  >>S>A")).cat_bed == Cell { column: 5, row: 0 }
}
