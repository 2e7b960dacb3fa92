// What a packing came from. Once it has begun, a group's and a drawing's differ only in this.

import ./drawings { Precision }
import ./groups { Group }
import ./plane { Window }
import ./refusals { FillError }
import ./views { View }

pub type Source = group(Group) | drawing(Precision)

pub fn Source.checked_view(self, window: Window, smallest_radius: F64) -> View fails FillError {
  if window.is_empty() { fail :bad_window }
  match self {
    :group(group) => group.checked_view(window, smallest_radius)
    :drawing(precision) => precision.checked_view(window, smallest_radius)
  }
}

pub spec fn Source.view(self, window: Window) -> View {
  match self {
    :group(group) => group.view(window)
    :drawing(precision) => precision.view(window)
  }
}

pub spec fn Source.accepts(self, window: Window, smallest_radius: F64) -> Bool {
  opaque

  @checked_view(window, smallest_radius) succeeds
}
