pub const last_week = 10

// The fish are grown once the last week is over.
pub const summers_end = last_week + 1

pub type Week = Int where 1 <= it <= summers_end

// Which summer it is, counting from the first.
pub type Year = Int where it >= 1
