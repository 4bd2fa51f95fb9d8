// A slow, plain version of the six rules of the check, written from their words. It shares no code
// with rules/check.stet, and has to stay that way.
import random

import ./rules/check { faults_in }
import ./rules/design { Setup, Stay }
import ./rules/grid { Cell }
import ./rules/growing_helpers { grown, mutated }
import ./rules/piece { Piece }

type Pieces = Map<Cell, Piece>

// A box can go from one tile to its neighbor.
data Link { from: Cell, to: Cell }

fn Link.way(self) -> (Int, Int) { (@to.column - @from.column, @to.row - @from.row) }

fn link_from(from: Cell, way: (Int, Int)) -> Link {
  Link { from, to: Cell { column: from.column + way.0, row: from.row + way.1 } }
}

// Adds what follows from each link, until nothing more does.
fn links_in(pieces: Pieces) -> List<Link> {
  var links = List<Link>()
  for cell, piece in pieces {
    if piece is :intake { links.push(link_from(cell, (1, 0))) }
  }

  var done = 0
  while done < links.size {
    link = copy links[done]
    done += 1
    onward: List<Link> = match pieces.get(link.to) else continue {
      :belt(way) | :ramp(way) => [link_from(link.to, (way.dx, way.dy))]
      :drop | :post(_) | :scanner => [link_from(link.to, link.way())]
      :diverter(_) => [(0, 1), (1, 0), (0, -1), (-1, 0)]
        .map(way => link_from(link.to, way))
        .filter(it => pieces.has(it.to) and it.to != link.from)
      :intake | :bay(_) => []
    }

    for next in onward {
      if not links.has(next) { links.push(next) }
    }
  }

  links
}

fn has_sound_ends(pieces: Pieces) -> Bool {
  columns = pieces.keys().map(it => it.column)
  pieces.any((_, piece) => piece is :intake) and pieces.all((cell, piece) => {
    is_bay = piece is :bay(_)
    (piece is :intake) == (cell.column == columns.min())
      and is_bay == (cell.column == columns.max())
      and not (is_bay and pieces.has(Cell { ..cell, row: cell.row + 1 }))
  })
}

fn is_sound_tile(pieces: Pieces, links: [Link], cell: Cell, piece: Piece) -> Bool {
  ways_in = links.filter(it => it.to == cell).map(it => it.way())
  out = links.filter(it => it.from == cell)
  if not out.all(it => pieces.has(it.to) and not links.has(Link { from: it.to, to: cell })) {
    return false
  }

  match piece {
    :intake => ways_in.is_empty()
    :bay(_) => ways_in.size == 1
    :belt(_) => ways_in.size > 0 and not ways_in.any(((x, y)) => ways_in.has((-x, -y)))
    :diverter(_) => ways_in.size == 1 and out.size >= 2
    :ramp(_) | :drop | :post(_) | :scanner => ways_in.size == 1 and out[0].way() == ways_in[0]
  }
}

fn comes_back(links: [Link], start: Cell, at: Cell, steps_left: Int) -> Bool {
  steps_left > 0
    and links.any(
      it => it.from == at and (it.to == start or comes_back(links, start, it.to, steps_left - 1))
    )
}

// `label` is the way that it points, as east, south and up.
data Box { at: Cell, label: (Int, Int, Int), is_read: Bool = false, tumbles: Int = 0 }

fn Box.along(self, link: Link, piece: Piece, is_fragile: Bool) -> Box {
  ((x, y, z), (dx, dy)) = (@label, link.way())
  ahead = x * dx + y * dy
  label = match piece {
    :drop => (x + (z - ahead) * dx, y + (z - ahead) * dy, -ahead)
    :post(:left) => (y, -x, z)
    :post(:right) => (-y, x, z)
    else => @label
  }

  tumbles = @tumbles + (if is_fragile and piece is :drop { 1 } else { 0 })
  Box { at: link.to, label, is_read: @is_read or (piece is :scanner and z == 1), tumbles }
}

fn gets_to_every_bay(
  pieces: Pieces,
  links: [Link],
  label: (Int, Int, Int),
  is_fragile: Bool,
) -> Bool {
  var boxes: List<Box> = [Box { at: links[0].from, label }], done = 0
  while done < boxes.size {
    box = copy boxes[done]
    done += 1
    for link in links {
      if link.from != box.at { continue }
      next = box.along(link, pieces.get(link.to) else panic("it leads on"), is_fragile)
      if next.tumbles <= (if label.2 < 0 { 2 } else { 1 }) and not boxes.has(next) {
        boxes.push(next)
      }
    }
  }

  pieces.all((cell, piece) => piece is not :bay(_) or boxes.any(it => it.at == cell and it.is_read))
}

const label_ways = [(0, 0, 1), (0, 0, -1), (0, -1, 0), (1, 0, 0), (0, 1, 0), (-1, 0, 0)]

// The first rule that a setup breaks, where 2 stands for 3 as well.
fn broken_rule(setup: Setup) -> Int? {
  pieces = setup.floor.pieces()
  links = links_in(pieces)
  if not has_sound_ends(pieces) { return 1 }
  if not pieces.all((cell, piece) => is_sound_tile(pieces, links, cell, piece)) { return 2 }
  if pieces.any((cell, _) => comes_back(links, cell, cell, 7)) { return 4 }
  last_due = (setup.label_counts.sum() - 1) * setup.seconds_between_boxes
  if not pieces.any(
    (_, piece) => piece is :bay(it) and setup.stays[Int(it)].leaves - last_due >= 70
  ) {
    return 5
  }

  for side, count in setup.label_counts {
    if count > 0
        and not gets_to_every_bay(pieces, links, label_ways[side], setup.fragile_count > 0) {
      return 6
    }
  }

  none
}

test "the check passes just the depots that the model does" {
  set_time_limit(5m)
  var rng = random.new(1), verdicts = Map<Int?, Int>()
  for seed in 0..12 {
    base = grown(seed, tries: 60 * seed)
    for _ in 0..250 {
      var setup = Setup { ..base, label_counts: [0, 0, 0, 0, 0, 0], fragile_count: rng.below(2) }
      setup.label_counts[rng.below(2) * rng.below(6)] = 2
      setup.stays = List.filled_by(3, _ => Stay { leaves: 72 + rng.below(6) })
      if rng.below(4) > 0 { setup.floor = mutated(base.floor, edit rng) }
      verdict = broken_rule(setup)
      expect faults_in(setup).is_empty() == (verdict is none)
      verdicts.get_or_insert(verdict, 0) += 1
    }
  }

  // Each rule was broken often enough to have been tried, and many depots passed.
  expect verdicts.size == 6 and verdicts.all((_, count) => count >= 5)
}
