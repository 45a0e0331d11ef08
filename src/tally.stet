// The results that the remaining posts might have.
import ./expectation { posts_in }

pub const max_slots = 30

pub type Slots = Int where 1 <= it <= max_slots

// A style's position in the order that they were entered.
pub type StyleIndex = Int where 0 <= it < 3

// How many of the coming posts succeed and fail, for each style. With two styles, the third stays
// at zero.
pub data Tally { successes: [u8; 3] = [0; 3], failures: [u8; 3] = [0; 3] }

pub fn Tally.after_success(self, style: StyleIndex) -> Tally {
  claim result.successes[..] == @successes.with_item_at(style, @successes[style] + 1)
  claim result.failures == @failures

  var next = self
  next.successes[style] += 1
  next
}

pub fn Tally.after_failure(self, style: StyleIndex) -> Tally {
  claim result.failures[..] == @failures.with_item_at(style, @failures[style] + 1)
  claim result.successes == @successes

  var next = self
  next.failures[style] += 1
  next
}

pub fn Tally.total_successes(self) -> Int { Int(@successes[0]) + @successes[1] + @successes[2] }

// Every tally that this many posts can lead to, once each.
pub fn all_tallies(style_count: Size, posts: Size) -> List<Tally> {
  claim every tally in result { posts_in(tally) == posts }
  claim every tally in result {
    every style in style_count..3 { is_unused(tally, style) }
  }

  if style_count == 0 {
    return if posts == 0 { [Tally {}] } else { [] }
  }

  last = style_count - 1
  var tallies = List<Tally>()
  for used in 0..=posts {
    for others in all_tallies(last, posts - used) {
      for successes in 0..=used {
        var tally = others
        tally.successes[last] = u8(successes)
        tally.failures[last] = u8(used - successes)
        tallies.push(tally)
      }
    }
  }

  tallies
}

pub spec fn is_unused(tally: Tally, style: StyleIndex) -> Bool {
  tally.successes[style] == 0 and tally.failures[style] == 0
}
