import ../rules/grid { Spot }
import ../rules/orientation { orientations }
import ../rules/parcel { Parcel }
import ../rules/traffic { clearance }

const every_device = """
  ILeDRv
       s
   A   D
   D   L
   n   v
   ^RDw<
  """

// How far the box reaches from its center along a unit vector.
fn reach(pose: Pose, axis: Point) -> F64 {
  edges = [pose.label, pose.print_top, pose.label.cross(pose.print_top)]
  edges.sum(edge => edge.dot(axis).abs()) * box_size / 2.0
}

test "a box is drawn rotating smoothly into the rules' orientation, within its own square" {
  plan = Plan(every_device)
  parcel = Parcel(1, "socks", orientations[each(0..24)], :a)
  var rider = Rider { parcel, at: Spot { x: 0, y: 0 }, heading: :east }
  while not rider.is_parked(plan) {
    before = pose_of(rider, plan)
    rider = rider.moved(plan)
    after = pose_of(rider, plan)
    expect (after.label - before.label).length() < 0.07
    expect (after.print_top - before.print_top).length() < 0.07
    expect (after.center - before.center).length() < 0.05
    for axis in [along(:east), along(:south)] {
      expect reach(after, axis) * 2.0 * F64(tile_steps) < F64(clearance)
    }
  }

  expect pose_of(rider, plan) == resting(rider.parcel.orientation, point_at(rider.at))
}
