// What's believed about a style's success rate.
import ./fraction { Fraction }

// An earlier count and an imagined one are each a u32, and a belief holds their sum.
pub type Count = Int where 1 <= it <= 1 << 33

// A Beta distribution, whose counts are the imagined posts of the starting belief plus the real
// ones. The next post succeeds with a chance of `successes` in `posts()`.
pub data Belief { successes: Count, failures: Count }

// One belief for each style, in the order that they were entered.
pub type Beliefs = List<Belief> where 2 <= it.size <= 3

pub fn Belief.posts(self) -> Int { @successes + @failures }

pub fn Belief.success_rate(self) -> Fraction { Fraction.of(@successes, @posts()) }
