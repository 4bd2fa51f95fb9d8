// Puts what's on a floor, and what's wrong with a depot, into words.
import ./rules/check { Problem }
import ./rules/parcel { Device }
import ./rules/piece { Piece }
import ./words { entering }

pub fn about_piece(piece: Piece?) -> Text {
  match piece else return "empty" {
    :intake => "intake"
    :belt(heading) => "belt heading {heading.name}"
    :ramp(heading) => "ramp heading {heading.name}"
    :drop => "drop"
    :post(hand) => "{hand.name} post"
    :scanner => "scanner"
    :diverter(number) => "diverter {number}"
    :bay(truck) => "bay {truck.letter}"
  }
}

fn subject(device: Device) -> Text {
  match device {
    :intake => "The intake"
    :belt => "A belt"
    :ramp | :drop => "A drop"
    :post(_) => "A post"
    :scanner => "A scanner"
    :diverter(number) => "Diverter {number}"
    :bay(truck) => "Bay {truck.letter}"
  }
}

pub fn about_problem(problem: Problem) -> Text {
  match problem {
    :no_intake => "There's no intake. Put one in the west."
    :intake_not_alone => "The intake has to be alone in the westmost column that's used."
    :no_bay => "There's no bay. Put one in the east."
    :bays_not_alone => "The bays have to be in the eastmost column that's used, with nothing else."
    :bays_too_close => "Bays need a row or more between them."
    :unreachable => "No box can reach the striped tiles."
    :dead_end(:belt) => "A belt leads nowhere."
    :dead_end(:intake) => "The intake leads nowhere. It sends boxes east."
    :dead_end(device) => "{subject(device)} leads nowhere. It sends boxes straight on."
    :merge_on(device) => "{subject(device)} has more than one way in. Only plain belts can merge."
    :head_on => "Two belts meet head on."
    :sent_back => "A box would be sent straight back the way that it came."
    :drop_from_the_side => "A drop has to be entered straight, from the foot of its ramp."
    :too_few_exits(number) => "Diverter {number} needs two ways out."
    :short_loop(length) => "A loop of {length} tiles is too short. It needs 8 or more."
    :box_count(count) => "There have to be 2 to 24 boxes in all, and not {count}."
    :too_many_fragile => "There are more fragile boxes than boxes."
    :leaves_too_soon(truck) => "Truck {truck.letter} has to leave later than it arrives."
    :no_truck_stays(until) => "No truck stays long enough. One has to stay until {until} seconds, 70 after the last box is due."
    :no_way(label, truck, false) => "A label {entering(label)} can't get to truck {truck.letter}."
    :no_way(label, truck, true) =>
      "A fragile box with its label {entering(label)} can't get to truck {truck.letter} whole."
  }
}
