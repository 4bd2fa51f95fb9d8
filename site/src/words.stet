// Puts the game's facts into words.
import ./rules/forecast { Prospect }
import ./rules/orientation { side_toward }
import ./rules/traffic { Rider }

pub fn clock(seconds: Int) -> Text { "{seconds / 60}:{(seconds % 60).zero_pad(2)}" }

expect clock(65) == "1:05"

pub fn about_box(rider: Rider) -> Text {
  if rider.parcel.is_smashed() { return "Smashed." }
  need = match rider.parcel.known_truck() {
    some(truck) => "Needs truck {truck.letter}."
    none => "Label {label_place(rider)}."
  }

  match rider.parcel.tumbles_to_spare() {
    none => need
    some(0) => "{need} Fragile: no more tumbles!"
    some(spare) => "{need} Fragile: can take {spare.with_noun("tumble", "tumbles")}."
  }
}

// The sides are named as the box would name them, facing the way that it travels.
fn label_place(rider: Rider) -> Literal {
  match rider.parcel.orientation.label {
    :up => "on top"
    :down => "underneath"
    side if side == side_toward(rider.heading) => "at the front"
    side if side == side_toward(rider.heading.turned(:left)) => "on its left"
    side if side == side_toward(rider.heading.turned(:right)) => "on its right"
    else => "at the back"
  }
}

pub fn about_prospect(rider: Rider, prospect: Prospect) -> Text {
  match prospect {
    :scanned => "On this route, the scanner will read it."
    :unread => "On this route, the scanner won't see its label."
    :smashed if rider.parcel.is_smashed() => "It blocks the belt until it's swept up."
    :smashed => "On this route, it will be smashed!"
    :own_bay(truck) => "It's on course for bay {truck.letter}."
    :empty_bay(truck) => "On this route, it will miss truck {truck.letter}!"
    :wrong_bay(truck) => "On this route, it will be lost at bay {truck.letter}!"
    :circling => "It will go in circles until you flip a diverter."
  }
}
