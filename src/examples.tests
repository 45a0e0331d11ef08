// Beliefs and batch sizes for the tests of several modules.
import ./batches { Sizes }
import ./belief { Belief, Beliefs }

// The range is narrow, so that styles often tie and slow models stay quick.
pub type SmallCount = Int where 1 <= it <= 5
pub data SmallBeliefs { drawn: List<(SmallCount, SmallCount)> } where 2 <= drawn.size <= 3

pub fn SmallBeliefs.counts(self) -> List<(Int, Int)> {
  @drawn.map(((successes, failures)) => (Int(successes), Int(failures)))
}

pub fn SmallBeliefs.beliefs(self) -> Beliefs { beliefs_from_counts(@counts()) }

// Each pair is a style's successes and failures, including the imagined ones.
pub fn beliefs_from_counts(counts: [(Int, Int)]) -> Beliefs {
  counts.map(((successes, failures)) => Belief { successes, failures })
}

pub data SmallSizes { first: SmallCount, later: List<SmallCount> }

pub fn SmallSizes.sizes(self) -> Sizes { ([@first] + @later).map(size => size) }
