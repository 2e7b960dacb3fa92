// Why a fill or a close-up is refused. The limits are in groups.stet and drawings.stet.

pub type FillError =
  | bad_window
  | bad_smallest_radius
  | too_fine(F64)  // It holds the smallest radius that would be accepted.
  | too_far_along_strip

FillError is Shown {
  fn text(self) -> Text {
    match self {
      :bad_window => "the window needs left <= right and bottom <= top"
      :bad_smallest_radius => "the smallest radius has to be more than 0"
      :too_fine(limit) => "in this figure, circles can't be placed below a radius of {limit}"
      :too_far_along_strip => "between two lines, the window has to end within ten million radii"
    }
  }
}
