// Helpers that several of the .tests files share.

import ./grid { Point }
import ./stakeout { Fix, FixWithoutHeading, Stakeout }

pub fn point(easting_mm: Int, northing_mm: Int) -> Point { Point { easting_mm, northing_mm } }

// Sends a fix of either kind, and returns its arrival state as a word, or "refused".
pub fn send(
  edit stakeout: Stakeout,
  easting: Int,
  northing: Int,
  heading: Int?,
  precision_mm: Int,
) -> Text {
  position = point(easting, northing)
  if heading is some(heading_tenths) {
    stakeout.guide(Fix { position, heading_tenths, precision_mm }).arrival.name catch _ {
      "refused"
    }
  } else {
    fix = FixWithoutHeading { position, precision_mm }
    stakeout.guide_without_heading(fix).arrival.name catch _ { "refused" }
  }
}
