// The areas that households are put in.

pub const max_areas = 10

// Areas are numbered in the order they were added.
pub type AreaId = Int where 1 <= it <= max_areas
