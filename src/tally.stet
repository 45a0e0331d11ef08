// The results that the remaining posts might have.

pub const max_slots = 30

pub type Slots = Int where 1 <= it <= max_slots

// A style's position in the order that they were entered.
pub type StyleIndex = Int where 0 <= it < 3

// How many of the coming posts succeed and fail, for each style. With two styles, the third stays
// at zero.
pub data Tally { successes: [u8; 3] = [0; 3], failures: [u8; 3] = [0; 3] }

pub fn Tally.after_success(self, style: StyleIndex) -> Tally {
  var next = self
  next.successes[style] += 1
  next
}

pub fn Tally.after_failure(self, style: StyleIndex) -> Tally {
  var next = self
  next.failures[style] += 1
  next
}

pub fn Tally.total_successes(self) -> Int { Int(@successes[0]) + @successes[1] + @successes[2] }

// Every tally that this many posts can lead to, once each.
pub fn all_tallies(style_count: Int, posts: Size) -> List<Tally> {
  var tallies = List<Tally>()
  share_out(edit tallies, Tally {}, style_count - 1, posts)
  tallies
}

// Adds each way to share the posts among `style` and those before it.
fn share_out(edit tallies: List<Tally>, start: Tally, style: StyleIndex, posts: Size) {
  var tally = start
  fewest = if style == 0 { posts } else { 0 }
  for used in fewest..=posts {
    for successes in 0..=used {
      tally.successes[style] = u8(successes)
      tally.failures[style] = u8(used - successes)
      if style == 0 {
        tallies.push(tally)
      } else {
        share_out(edit tallies, tally, style - 1, posts - used)
      }
    }
  }
}
