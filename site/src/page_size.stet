// The size of the page that's signed.
import ./dab { grains_in_unit }
import ./ink { Bounds }

// These are in page units.
pub const page_width = 1200
pub const page_height = 800

pub const page = Bounds {
  left: 0,
  top: 0,
  right: page_width * grains_in_unit,
  bottom: page_height * grains_in_unit,
}
