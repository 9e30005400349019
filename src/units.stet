// The units and names that the robot, the herd and the protocol share.

pub type Seconds = Int
pub type Grams = Size

// Seconds on the farm's clock, which starts from 0 at a midnight. The herd's past is negative.
pub type Time = Int

pub const minute = 60
pub const hour = 60 * minute
pub const day = 24 * hour

// Cows are numbered from 1.
pub type CowId = distinct Int

// The quarters of an udder: left and right, front and rear. An array of four is in this order.
pub type Quarter = lf | rf | lr | rr

// Makes one value for each quarter from another.
pub fn map_quarters<T, R>(items: [T; 4], f: fn(T) -> R) -> [R; 4] {
  [f(items[0]), f(items[1]), f(items[2]), f(items[3])]
}
