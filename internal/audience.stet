// The people in a network whose nodes are numbers.

// The number of people who hear when a node does.
pub type NodeSize = u32 where it <= 1_000_000_000
