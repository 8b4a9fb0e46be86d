// Where an operator should keep each reading.

// Sludge age, in days. Anything under `youngest` is below target.
pub const youngest = 5.0
pub const oldest = 7.0

// Dissolved oxygen, in mg/L.
pub const least_oxygen = 1.5
pub const most_oxygen = 3.5

// The height of the settling layer that calls for action, in meters.
pub const highest_layer = 2.0

// The discharge is cloudy when it has more solids than this, in mg/L.
pub const cloudy_above = 30.0
