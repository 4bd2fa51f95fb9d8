// Grows depots at random, by the builder's own tools, for other tests to try.
import random

import ./check { faults_in }
import ./design { Setup, Stay }
import ./floor { Floor, is_on_floor }
import ./grid { Cell, Heading }
import ./helpers { small_setup }
import ./orientation { Side }
import ./tools { Stroke, Tool, stroked }

fn touched(floor: Floor, tool: Tool, cell: Cell, facing: Heading = :east) -> Floor {
  stroked(floor, tool, Stroke(cell), facing) catch _ { copy floor }
}

// Puts a diverter on a tile, and lays a belt from it that wanders until it meets something.
fn branched(floor: Floor, start: Cell, edit rng: random.Rng) -> Floor {
  var stroke = Stroke(start), heading = Heading.all[rng.below(4)]
  pieces = floor.pieces()
  for _ in 0..30 {
    next = stroke.end().next(heading)
    if not is_on_floor(next) { break }
    stroke.reach(next)
    if pieces.has(next) { break }
    if next.column == 15 {
      laid = stroked(touched(floor, :diverter, start), :belt, stroke, :east) catch _ { copy floor }
      return touched(laid, :bay, next)
    }

    if rng.below(3) == 0 {
      heading = heading.turned(if rng.below(2) == 0 { :left } else { :right })
    }
  }

  stroked(touched(floor, :diverter, start), :belt, stroke, :east) catch _ { copy floor }
}

// A small change, which as a rule breaks the floor.
pub fn mutated(floor: Floor, edit rng: random.Rng) -> Floor {
  cell = rng.choice(floor.pieces().keys()) else panic("it has pieces")
  if rng.below(3) > 0 { return branched(floor, cell, edit rng) }
  near = cell.next(Heading.all[rng.below(4)])
  at = if rng.below(4) == 0 and is_on_floor(near) { near } else { cell }
  touched(floor, Tool.all[rng.below(Tool.all.size)], at, facing: Heading.all[rng.below(4)])
}

fn is_playable(setup: Setup) -> Bool { faults_in(setup).is_empty() }

// A depot that passes the check, with as many kinds of box as it can take.
pub fn grown(seed: Int, tries: Int = 600) -> Setup {
  var rng = random.new(seed)
  var setup = small_setup("{"\n".repeat(rng.below(10))}I>>>S>>>>>>>>>>A")
  for _ in 0..tries {
    changed = Setup { ..setup, floor: mutated(setup.floor, edit rng) }
    if is_playable(changed) { setup = changed }
  }

  setup.seconds_between_boxes = 3
  setup.stays =
    List.filled_by(3, _ => Stay { arrives: 40 * rng.below(3), leaves: 140 + rng.below(20) })
  for _ in 0..40 {
    var changed = copy setup
    if rng.below(8) == 0 {
      changed.fragile_count = rng.below(setup.labels().size + 1)
    } else if setup.labels().size < 24 {
      changed.label_counts[rng.below(Side.all.size)] += 1
    }

    if is_playable(changed) { setup = changed }
  }

  setup
}
