// Puts the game's facts into words.
import ./rules/check { Problem, shortest_loop }
import ./rules/choice { Choice }
import ./rules/deal { seconds_allowed }
import ./rules/design { Setup, fewest_boxes, most_boxes }
import ./rules/forecast { Prospect }
import ./rules/grid { Heading }
import ./rules/orientation { Side, side_toward }
import ./rules/parcel { Device }
import ./rules/piece { Piece }
import ./rules/traffic { Rider }

pub fn clock(seconds: Int) -> Text { "{seconds / 60}:{(seconds % 60).zero_pad(2)}" }

expect clock(65) == "1:05"

pub fn about_box(rider: Rider) -> Text {
  if rider.parcel.is_smashed() { return "Smashed." }
  need = match rider.parcel.known_truck() {
    some(truck) => "Needs truck {truck.letter}."
    none => "Label {label_place(rider.parcel.orientation.label, rider.heading)}."
  }

  match rider.parcel.tumbles_to_spare() {
    none => need
    some(0) => "{need} Fragile: no more tumbles!"
    some(spare) => "{need} Fragile: can take {spare.with_noun("tumble", "tumbles")}."
  }
}

// The sides are named as the box would name them, facing the way that it travels.
fn label_place(label: Side, heading: Heading) -> Literal {
  match label {
    :up => "on top"
    :down => "underneath"
    side if side == side_toward(heading) => "at the front"
    side if side == side_toward(heading.turned(:left)) => "on its left"
    side if side == side_toward(heading.turned(:right)) => "on its right"
    else => "at the back"
  }
}

pub fn about_prospect(rider: Rider, prospect: Prospect) -> Text {
  match prospect {
    :scanned => "On this route, the scanner will read it."
    :unread => "On this route, the scanner won't see its label."
    :smashed if rider.parcel.is_smashed() => "It blocks the belt until it's swept up."
    :smashed => "On this route, it will be smashed!"
    :own_bay(truck) => "It's on course for bay {truck.letter}."
    :empty_bay(truck) => "On this route, it will miss truck {truck.letter}!"
    :wrong_bay(truck) | :turned_away(truck) =>
      "On this route, it will be lost at bay {truck.letter}!"
    :circling => "It will go in circles until you flip a diverter."
  }
}

pub fn kind_of(choice: Choice) -> Text {
  match choice {
    :shift(shift) => "Shift {shift.number}"
    :kept(_, _) => "My depot"
    :linked(_) => "Shared depot"
  }
}

// Where a label is as its box slides in, heading east.
pub table entering(label: Side) -> Str {
  :up    => "on top"
  :down  => "underneath"
  :north => "on the left"
  :east  => "at the front"
  :south => "on the right"
  :west  => "at the back"
}

pub fn about_setup(setup: Setup) -> Text {
  labels = Side.all
    .filter(side => setup.label_counts[Int(side)] > 0)
    .map(side => "{setup.label_counts[Int(side)]} {entering(side)}")
  trucks = setup.visits().map(it => "{it.truck.letter} {clock(it.arrives)} to {clock(it.leaves)}")
  "{setup.labels().size} boxes, {setup.fragile_count} of them fragile, "
    + "{setup.seconds_between_boxes} seconds apart. Labels: {labels.join(", ")}. "
    + "Trucks: {trucks.join(", ")}."
}

pub fn about_piece(piece: Piece?) -> Text {
  match piece else return "empty" {
    :intake => "intake"
    :belt(heading) => "belt heading {heading.name}"
    :ramp(heading) => "ramp heading {heading.name}"
    :drop => "drop"
    :post(hand) => "{hand.name} post"
    :scanner => "scanner"
    :diverter(number) => "diverter {number}"
    :bay(truck) => "bay {truck.letter}"
  }
}

fn subject(device: Device) -> Text {
  match device {
    :intake => "The intake"
    :belt => "A belt"
    :ramp | :drop => "A drop"
    :post(_) => "A post"
    :scanner => "A scanner"
    :diverter(number) => "Diverter {number}"
    :bay(truck) => "Bay {truck.letter}"
  }
}

pub fn about_problem(problem: Problem) -> Text {
  match problem {
    :no_intake => "There's no intake. Put one in the west."
    :intake_not_alone => "The intake has to be alone in the westmost column that's used."
    :no_bay => "There's no bay. Put one in the east."
    :bays_not_alone => "The bays have to be in the eastmost column that's used, with nothing else."
    :bays_too_close => "Bays need a row or more between them."
    :unreachable => "No box can reach the striped tiles."
    :dead_end(:belt) => "A belt leads nowhere."
    :dead_end(:intake) => "The intake leads nowhere. It sends boxes east."
    :dead_end(device) => "{subject(device)} leads nowhere. It sends boxes straight on."
    :merge_on(device) => "{subject(device)} has more than one way in. Only plain belts can merge."
    :head_on => "Two belts meet head on."
    :sent_back => "A box would be sent straight back the way that it came."
    :drop_from_the_side => "A drop has to be entered straight, from the foot of its ramp."
    :too_few_exits(number) => "Diverter {number} needs two ways out."
    :short_loop(length) =>
      "A loop of {length} tiles is too short. It needs {shortest_loop} or more."
    :box_count(count) =>
      "There have to be {fewest_boxes} to {most_boxes} boxes in all, and not {count}."
    :too_many_fragile => "There are more fragile boxes than boxes."
    :leaves_too_soon(truck) => "Truck {truck.letter} has to leave later than it arrives."
    :no_truck_stays(until) => "No truck stays long enough. One has to stay until {until} seconds, "
      + "{seconds_allowed} after the last box is due."
    :no_way(label, truck, false) => "A label {entering(label)} can't get to truck {truck.letter}."
    :no_way(label, truck, true) =>
      "A fragile box with its label {entering(label)} can't get to truck {truck.letter} whole."
  }
}
