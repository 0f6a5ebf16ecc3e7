// This is 2^64 divided by the golden ratio. A wrapping product with it has high bits that depend on
// all of the number's, and that are far apart for numbers that are close together. It's odd, so no
// two numbers have the same product.
//
// Changing it would change the made-up links, and the order of a cluster's connecting links.
pub const golden_multiplier: u64 = 0x9e37_79b9_7f4a_7c15
