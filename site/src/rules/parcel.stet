// A parcel, and what each device does to one that passes it.
import ./grid { Hand, Heading }
import ./orientation { Orientation }

pub table Truck | letter: Str | town: Str {
  a             | "A"         | "Ashby"
  b             | "B"         | "Brill"
  c             | "C"         | "Crewe"
}

pub type Device =
  | intake
  | belt
  | ramp
  | drop
  | post(Hand)
  | scanner
  | diverter(number: Int)
  | bay(Truck)

pub type Parcel {
  pub readonly number: Int,
  pub readonly contents: Text,
  pub readonly orientation: Orientation,
  // How many tumbles a fragile parcel survives. A sturdy one has no limit.
  pub readonly tolerance: Int?,
  pub readonly tumbles: Int = 0,
  pub readonly is_scanned: Bool = false,
  // This is private, so that the rest of the game can only learn it from `known_truck`.
  truck: Truck,
}

pub fn Parcel.new(
  number: Int,
  contents: Str,
  orientation: Orientation,
  truck: Truck,
  tolerance: Int? = none,
) -> Parcel {
  claim result.known_truck() is none and result.tumbles == 0
  claim result.number == number and result.orientation == orientation
  claim result.truck == truck and result.tolerance == tolerance

  Parcel { number, contents, orientation, tolerance, truck }
}

pub fn Parcel.known_truck(self) -> Truck? {
  claim (result is none) == not @is_scanned
  claim result is none or result == @truck

  if @is_scanned { @truck } else { none }
}

pub fn Parcel.tumbles_to_spare(self) -> Int? {
  claim if @tolerance is some(limit) { result == limit - @tumbles } else { result is none }

  @tolerance.map(limit => limit - @tumbles)
}

pub fn Parcel.is_smashed(self) -> Bool { @tolerance is some(limit) and @tumbles > limit }

// The parcel as it is after it has passed a device, traveling this way.
pub fn Parcel.after(self, device: Device, heading: Heading) -> Parcel {
  // A drop rolls it forward, a post turns it, and nothing else moves its label.
  claim result.orientation == match device {
    :drop => @orientation.rolled(heading)
    :post(hand) => @orientation.turned(hand)
    else => @orientation
  }

  claim result.is_scanned == (@is_scanned or (device == :scanner and @orientation.label.z == 1))
  claim result.tumbles == @tumbles + (if device == :drop { 1 } else { 0 })

  // No device readdresses a parcel or changes what it can stand, and only a drop can smash it.
  claim result.number == @number and result.truck == @truck and result.tolerance == @tolerance
  claim result.contents == @contents
  claim if result.is_smashed() and not @is_smashed() { device == :drop and @tolerance == @tumbles }

  // One tumble more than it can stand always does, and nothing mends it.
  claim if @is_smashed() or (device == :drop and @tolerance == @tumbles) { result.is_smashed() }

  match device {
    :drop => Parcel { ..self, orientation: @orientation.rolled(heading), tumbles: @tumbles + 1 }
    :post(hand) => Parcel { ..self, orientation: @orientation.turned(hand) }
    :scanner if @orientation.label == :up => Parcel { ..self, is_scanned: true }
    else => self
  }
}
