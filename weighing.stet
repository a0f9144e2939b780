// The arithmetic of the search's weights. Apart from sums of lists, it's all that `factor` isn't
// proved to do without overflow, so it's kept here where its claim can name it.
//
// A condition weighs less than 2^64, so an overflow would take some 2^63 of them.

pub fn plus(first: i128, second: i128) -> i128 { first + second }

pub fn times(weight: i128, count: Int) -> i128 { weight * count }
