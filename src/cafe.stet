// What the owner tells us about the café. All times are in whole seconds.

pub const seconds_per_hour = 3600
pub const max_hours = 24
pub const max_staff = 1000

// The number of servers behind the counter, all day.
pub type Staff = Int where 1 <= it <= max_staff
