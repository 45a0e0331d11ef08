// Ranks the splits of the next batch, and sets the best one beside the advice without batches.
import ./advice { Advice, advise, first_highest }
import ./batch_plan { SplitValue, values_of_splits }
import ./batches { Sizes, cut_into_batches }
import ./belief { Beliefs }
import ./fraction { Fraction }
import ./tally { Slots, StyleIndex }

pub data BatchAdvice {
  batches: List<Slots>,
  ranking: List<SplitValue>,  // every split of the next batch, from the best to the worst
  by_style: Advice,           // A style's value is that of the best split that gives it a post.
  cost: Fraction,             // how many more successes to expect without batches
} where ranking.size > 0

pub fn advise_in_batches(beliefs: Beliefs, slots: Slots, sizes: Sizes) -> BatchAdvice {
  unbatched = advise(beliefs, slots)
  batches = cut_into_batches(slots, sizes)
  var ranking = values_of_splits(beliefs, slots, batches)
  ranking.sort_with((a, b) => ranks_above(a, b))

  values_if_next = List.filled_by(beliefs.size, style => best_with(ranking, style))
  by_style = Advice { ..unbatched, next: first_highest(values_if_next), values_if_next }
  BatchAdvice { batches, ranking, by_style, cost: unbatched.expected().sub(by_style.expected()) }
}

// How many other splits are exactly as good as the top one.
pub fn BatchAdvice.ties(self) -> Int {
  @ranking[1..].count(other => other.value.compare(@ranking[0].value) == 0)
}

// In a tie, more posts for the first style rank higher, and then more for the second.
fn ranks_above(a: SplitValue, b: SplitValue) -> Bool {
  order = a.value.compare(b.value)
  if order != 0 { return order > 0 }
  (a.split.posts[0], a.split.posts[1]) > (b.split.posts[0], b.split.posts[1])
}

fn best_with(ranking: [SplitValue], style: StyleIndex) -> Fraction {
  best = ranking.first_where(each => each.split.posts[style] > 0)
    else panic("some split gives the style a post")
  best.value
}
