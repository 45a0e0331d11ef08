// The results that the remaining posts might have.
import ./expectation { posts_in }

pub const max_slots = 30

pub type Slots = Int where 1 <= it <= max_slots

// A style's position in the order that they were entered.
pub type StyleIndex = Int where 0 <= it < 3

// How many of the coming posts succeed and fail, for each style. With two styles, the third stays
// at zero.
pub data Tally { successes: [u8; 3] = [0; 3], failures: [u8; 3] = [0; 3] }

pub fn Tally.after_success(self, style: StyleIndex) -> Tally {
  require @successes[style] < max_slots
  claim never panics
  claim result.successes[..] == @successes.with_item_at(style, @successes[style] + 1)
  claim result.failures == @failures

  var next = self
  next.successes[style] += 1
  next
}

pub fn Tally.after_failure(self, style: StyleIndex) -> Tally {
  require @failures[style] < max_slots
  claim never panics
  claim result.failures[..] == @failures.with_item_at(style, @failures[style] + 1)
  claim result.successes == @successes

  var next = self
  next.failures[style] += 1
  next
}

pub fn Tally.total_successes(self) -> Int { Int(@successes[0]) + @successes[1] + @successes[2] }

// Every tally that this many posts can lead to, once each.
pub fn all_tallies(style_count: Size, posts: Size) -> List<Tally> {
  require style_count <= 3, posts <= max_slots
  claim every tally in result { is_possible(tally, style_count, posts) }
  claim every tally: Tally {
    if is_possible(tally, style_count, posts) { result.has(tally) }
  }

  if style_count == 0 {
    return if posts == 0 { [Tally {}] } else { [] }
  }

  last = style_count - 1
  var tallies = List<Tally>()
  for used in 0..posts + 1 {
    invariant every tally: Tally {
      if is_possible(tally, style_count, posts) and posts_of(tally, last) < used {
        tallies.has(tally)
      }
    }

    others = all_tallies(last, posts - used)
    added = with_posts_of(others, last, used)
    prove every tally: Tally {
      if is_possible(tally, style_count, posts) and posts_of(tally, last) == used {
        added.has(tally)
      }
    } by {
      // Without the last style's results it's one of the others, and they can be put back.
      prove others.has(tally.with_results(last, 0, 0))
      prove tally
          .with_results(last, 0, 0)
          .with_results(last, tally.successes[last], tally.failures[last])
        == tally
    }

    tallies.append(added)
  }

  tallies
}

// Each of these tallies, with each way that this many posts of the style can turn out.
fn with_posts_of(others: [Tally], style: StyleIndex, posts: Size) -> List<Tally> {
  require posts <= max_slots
  claim every tally in result {
    posts_of(tally, style) == posts and any other in others {
      tally == other.with_results(style, tally.successes[style], tally.failures[style])
    }
  }

  claim every other in others {
    every successes in 0..=posts {
      result.has(other.with_results(style, u8(successes), u8(posts - successes)))
    }
  }

  var tallies = List<Tally>()
  for other in others {
    for successes in 0..posts + 1 {
      tallies.push(other.with_results(style, u8(successes), u8(posts - successes)))
    }
  }

  tallies
}

fn Tally.with_results(self, style: StyleIndex, successes: u8, failures: u8) -> Tally {
  var tally = self
  tally.successes[style] = successes
  tally.failures[style] = failures
  tally
}

spec fn posts_of(tally: Tally, style: StyleIndex) -> Int {
  tally.successes[style] + tally.failures[style]
}

// Whether this many posts, shared among this many styles, can have this tally.
pub spec fn is_possible(tally: Tally, style_count: Int, posts: Int) -> Bool {
  posts_in(tally) == posts
    and every style in 0..3 { style < style_count or posts_of(tally, style) == 0 }
}
