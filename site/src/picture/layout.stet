// Where things are in the picture of the courtyard.
import ../rules/rope { Line }

pub const width = 800.0
pub const height = 880.0
pub const ground = 800.0
pub const pulley_radius = 19.0

const near_pulley = 160.0
const top_line = 190.0
pub const storey = 205.0

pub fn x_of(across: Int) -> F64 { near_pulley + F64(across) }

// The height of a line's pulleys.
pub fn y_of(line: Line) -> F64 { top_line + storey * F64(Int(line)) }
