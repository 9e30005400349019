// The units and names that the robot, the herd and the protocol share.

pub type Seconds = Int
pub type Grams = Size

// Seconds on the farm's clock, which starts from 0 at a midnight. The herd's past is negative.
pub type Time = Int

pub const minute = 60
pub const hour = 60 * minute
pub const day = 24 * hour

// Cows are numbered from 1.
pub type CowId = distinct Int

// The quarters of an udder: left and right, front and rear. An array of four is in this order.
pub type Quarter = lf | rf | lr | rr
