// What a fill needs to know about the circles that it starts from.

import ./gaps { Gap }
import ./scales { Scale, rounding_keeps_order }

pub data Figure {
  starter_count: Size,  // How many starting circles there are.
  scale: Scale,
  is_whole: Bool,
  starts: List<Start>,
}

// A gap that the starting circles close in, and the positions of its walls among them.
pub data Start { gap: Gap, walls: [Int; 3] }

// If the figure is whole, the gap's filler meets Descartes' equation with its walls exactly.
pub spec fn Figure.fits(self, gap: Gap) -> Bool { not @is_whole or gap.misfit() == 0 }

// Whether its circles' sizes, as a caller reads them, are known to follow their bends.
pub spec fn Figure.has_ordered_sizes(self) -> Bool { @is_whole or rounding_keeps_order() }
