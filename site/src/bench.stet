// The slice that's on the bench, and how the microscope is set.
import ./draw/camera { Camera }
import ./draw/plate { Plate }
import ./rock/optics { Filters }
import ./rock/slice { Slice }

pub const first_slice = 26

pub var slice = Slice.grow(first_slice)
pub var plate = Plate(@slice)
pub var camera = Camera()
pub var filters = Filters.crossed

pub fn set_filters(filters: Filters) { @filters = filters }

pub fn turn(hundredths: Int) { @camera.turn(hundredths) }
