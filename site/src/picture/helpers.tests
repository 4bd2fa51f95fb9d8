import ./camera { Pixel }
import ./signs { Frame }

// How far a pixel is outside a frame.
pub fn gap_between(frame: Frame, at: Pixel) -> F64 {
  max(
    (at.x - frame.middle.x).abs() - frame.size.x / 2.0,
    (at.y - frame.middle.y).abs() - frame.size.y / 2.0,
  )
}
