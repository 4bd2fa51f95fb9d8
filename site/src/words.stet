// Puts the game's facts into words.
import ./rules/choice { Choice }
import ./rules/design { Setup }
import ./rules/forecast { Prospect }
import ./rules/grid { Heading }
import ./rules/orientation { Side, side_toward }
import ./rules/traffic { Rider }

pub fn clock(seconds: Int) -> Text { "{seconds / 60}:{(seconds % 60).zero_pad(2)}" }

expect clock(65) == "1:05"

pub fn about_box(rider: Rider) -> Text {
  if rider.parcel.is_smashed() { return "Smashed." }
  need = match rider.parcel.known_truck() {
    some(truck) => "Needs truck {truck.letter}."
    none => "Label {label_place(rider.parcel.orientation.label, rider.heading)}."
  }

  match rider.parcel.tumbles_to_spare() {
    none => need
    some(0) => "{need} Fragile: no more tumbles!"
    some(spare) => "{need} Fragile: can take {spare.with_noun("tumble", "tumbles")}."
  }
}

// The sides are named as the box would name them, facing the way that it travels.
fn label_place(label: Side, heading: Heading) -> Literal {
  match label {
    :up => "on top"
    :down => "underneath"
    side if side == side_toward(heading) => "at the front"
    side if side == side_toward(heading.turned(:left)) => "on its left"
    side if side == side_toward(heading.turned(:right)) => "on its right"
    else => "at the back"
  }
}

pub fn about_prospect(rider: Rider, prospect: Prospect) -> Text {
  match prospect {
    :scanned => "On this route, the scanner will read it."
    :unread => "On this route, the scanner won't see its label."
    :smashed if rider.parcel.is_smashed() => "It blocks the belt until it's swept up."
    :smashed => "On this route, it will be smashed!"
    :own_bay(truck) => "It's on course for bay {truck.letter}."
    :empty_bay(truck) => "On this route, it will miss truck {truck.letter}!"
    :wrong_bay(truck) | :turned_away(truck) =>
      "On this route, it will be lost at bay {truck.letter}!"
    :circling => "It will go in circles until you flip a diverter."
  }
}

pub fn kind_of(choice: Choice) -> Text {
  match choice {
    :shift(shift) => "Shift {shift.number}"
    :kept(_, _) => "My depot"
    :linked(_) => "Shared depot"
  }
}

// Where a label is as its box slides in, heading east.
pub table entering(label: Side) -> Str {
  :up    => "on top"
  :down  => "underneath"
  :north => "on the left"
  :east  => "at the front"
  :south => "on the right"
  :west  => "at the back"
}

pub fn about_setup(setup: Setup) -> Text {
  labels = Side.all
    .filter(side => setup.label_counts[Int(side)] > 0)
    .map(side => "{setup.label_counts[Int(side)]} {entering(side)}")
  trucks = setup.visits().map(it => "{it.truck.letter} {clock(it.arrives)} to {clock(it.leaves)}")
  "{setup.labels().size} boxes, {setup.fragile_count} of them fragile, "
    + "{setup.seconds_between_boxes} seconds apart. Labels: {labels.join(", ")}. "
    + "Trucks: {trucks.join(", ")}."
}
