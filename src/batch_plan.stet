// Values every split of the next batch, by working backward a batch at a time.
//
// It uses the weights and worths that plan.stet explains. Within a batch nothing is chosen, so a
// split's worth is found a post at a time, by adding up the worths of that post's two results.
// Splits that have posts in common share that work. Even so, thirty slots can take 49 million
// sums, so worths are kept in lists, and each tally's position is looked up in advance.
import big { Integer }
import ./batch_expectation {
  batched_worth, best_split, best_split_fills, no_split_is_better, split_worth,
}
import ./batch_guarantees { batching_never_gains }
import ./belief { Beliefs }
import ./expectation { certainty }
import ./fraction { Fraction }
import ./plan { Weights }
import ./split { Split }
import ./tally { Slots, Tally, all_tallies, is_possible, max_slots }

// The successes to expect if this split runs next, and every later batch is split in the best way.
pub data SplitValue { split: Split, value: Fraction }

pub spec fn SplitValue.is_right(self, beliefs: Beliefs, slots: Slots, batches: [Slots]) -> Bool {
  batches.size > 0
    and @split.fills(batches[0], beliefs.size)
    and @value.numerator.value() == split_worth(beliefs, slots, Tally {}, @split, batches[1..])
    and @value.denominator.value() == certainty(beliefs, slots)
}

// Whether each split of a batch of this size is there, and just once.
pub spec fn has_every_split(values: [SplitValue], size: Slots, style_count: Int) -> Bool {
  (every split: Split {
    if split.fills(size, style_count) {
      any each in values { each.split == split }
    }
  })
    and every later, each in values {
      every at in 0..later { values[at].split != each.split }
    }
}

// The splits of the first batch are in no particular order.
pub fn values_of_splits(beliefs: Beliefs, slots: Slots, batches: [Slots]) -> List<SplitValue> {
  proved require batches.size > 0 and batches.sum() == slots
  claim has_every_split(result, batches[0], beliefs.size)
  claim every each in result { each.is_right(beliefs, slots, batches) }

  weights = Weights(beliefs, slots)
  run = Run { beliefs, slots, stages: all_stages(beliefs.size, slots) }
  var worths = run.final_worths(weights)
  var end: Size = slots
  for at in reverse 1..batches.size {
    invariant end == batches[..at].sum() and end + batches[at..].sum() == slots
    invariant run.are_worths_of(worths, end, Split {}, batches[at..])

    worths = run.try_every_split(batches[at..], end, worths).best
    end -= batches[at]
  }

  denominator = weights.of(Tally {})
  prove denominator.value() == certainty(beliefs, slots)
  prove every tally in run.stages[0].tallies { tally == Tally {} }
  first_batch = run.try_every_split(batches, end, worths)
  first_batch.at_first_tally.entry_list().map(entry => {
    SplitValue { split: entry.key, value: Fraction { numerator: entry.value, denominator } }
  })
}

// There's a stage for each number of posts, from none to all the slots.
type Run { beliefs: Beliefs, slots: Slots, stages: List<Stage> }
  claim are_stages_from(@stages, @beliefs.size, 0, @slots)

// The tallies that have a certain number of posts. `results[style][at]` has the positions in the
// next stage that a success and a failure of that style lead to, from `tallies[at]`.
type Stage { tallies: List<Tally>, results: List<List<(Size, Size)>> }

spec fn Stage.has_tallies_of(self, style_count: Int, posts: Int) -> Bool {
  (every tally in @tallies { is_possible(tally, style_count, posts) }) and every tally: Tally {
    if is_possible(tally, style_count, posts) { @tallies.has(tally) }
  }
}

spec fn Stage.leads_to(self, next: Stage, style_count: Int) -> Bool {
  @results.size == style_count <= 3 and every style, results in @results {
    results.size == @tallies.size and every at, (won, lost) in results {
      won < next.tallies.size
        and lost < next.tallies.size
        and @tallies[at].successes[style] < max_slots
        and @tallies[at].failures[style] < max_slots
        and next.tallies[won] == @tallies[at].after_success(style)
        and next.tallies[lost] == @tallies[at].after_failure(style)
    }
  }
}

spec fn are_stages_from(stages: [Stage], style_count: Int, first: Int, last: Int) -> Bool {
  stages.size == last - first + 1
    and (every at, stage in stages { stage.has_tallies_of(style_count, first + at) })
    and every at in 1..stages.size { stages[at - 1].leads_to(stages[at], style_count) }
}

// A worth for each of a stage's tallies, in the same order.
type Worths = List<Integer>

// Whether these are the worths at a stage, if this split runs next and then these batches.
spec fn Run.are_worths_of(
  self,
  worths: [Integer],
  posts: Int,
  split: Split,
  later: [Slots],
) -> Bool {
  0 <= posts < @stages.size
    and worths.size == @stages[posts].tallies.size
    and every at, worth in worths {
      worth.value() == split_worth(@beliefs, @slots, @stages[posts].tallies[at], split, later)
    }
}

fn Run.final_worths(self, weights: Weights) -> Worths {
  proved require weights.are_for(@beliefs, @slots)
  claim @are_worths_of(result, @slots, Split {}, [])

  var worths = Worths()
  for tally in @stages[@slots].tallies {
    invariant every at, worth in worths {
      worth.value() == split_worth(@beliefs, @slots, @stages[@slots].tallies[at], Split {}, [])
    }

    prove is_possible(tally, @beliefs.size, @slots)
    worths.push(weights.of(tally).mul_int(tally.total_successes()))
  }

  worths
}

// What's kept of the splits of one batch. Keeping all their worths would double the memory.
type Tried {
  best: Worths,
  at_first_tally: Map<Split, Integer>,  // Before the first batch, that's the only tally.
}

// Whether each split that was tried has its own worth, and the best worths are no lower than those
// and no higher than they should be.
spec fn Run.has_kept(self, tried: Tried, start: Int, batches: [Slots]) -> Bool {
  if not (0 <= start < @stages.size and batches.size > 0) { return false }
  tallies = @stages[start].tallies
  tried.best.size == tallies.size > 0
    and (every at, best in tried.best {
      best.value() <= batched_worth(@beliefs, @slots, tallies[at], batches)
    })
    and every split, worth in tried.at_first_tally {
      split.fills(batches[0], @beliefs.size)
        and worth.value() == split_worth(@beliefs, @slots, tallies[0], split, batches[1..])
        and every at, best in tried.best {
          split_worth(@beliefs, @slots, tallies[at], split, batches[1..]) <= best.value()
        }
    }
}

// Tries the splits of `batches[0]`, which ends at stage `end` with these best worths.
fn Run.try_every_split(self, batches: [Slots], end: Size, worths: [Integer]) -> Tried {
  proved require batches.size > 0 and batches[0] <= end and end + batches[1..].sum() == @slots
  proved require @are_worths_of(worths, end, Split {}, batches[1..])

  spec start = end - batches[0]
  claim @has_kept(result, start, batches)
  claim @are_worths_of(result.best, start, Split {}, batches)
  claim every split: Split {
    if split.fills(batches[0], @beliefs.size) { result.at_first_tally.has(split) }
  }

  prove @stages[start].tallies.has(Tally { successes: [u8(start), 0, 0] })
  prove every tally in @stages[start].tallies {
    batched_worth(@beliefs, @slots, tally, batches) >= 0
  } by {
    batching_never_gains(@beliefs, @slots, tally, batches)
  }

  tally_count = @stages[end - batches[0]].tallies.size
  var tried = Tried { best: List.filled(tally_count, Integer.from_int(0)), at_first_tally: Map() }
  @try_splits_with(batches, Split {}, @beliefs.size, end, worths, edit tried)
  prove every at, tally in @stages[start].tallies {
    tried.best[at].value() == batched_worth(@beliefs, @slots, tally, batches)
  } by {
    best_split_fills(@beliefs, @slots, tally, Split {}, batches[0], batches[1..])

    // Every split was tried, so this tally's best one was.
    prove tried.at_first_tally.has(
      best_split(@beliefs, @slots, tally, Split {}, batches[0], batches[1..])
    )
  }

  tried
}

// `chosen` is the batch's last posts, which start at stage `posts` with these worths. It's filled
// up in every way from the first `open_styles` styles. Those only narrow, so no split is tried
// twice.
fn Run.try_splits_with(
  self,
  batches: [Slots],
  chosen: Split,
  open_styles: Size,
  posts: Size,
  worths: [Integer],
  edit tried: Tried,
) {
  proved require batches.size > 0 and chosen.size() <= batches[0]
  proved require 1 <= open_styles <= @beliefs.size and (@beliefs.size == 3 or chosen.posts[2] == 0)
  proved require chosen.first_style() >= open_styles - 1
  proved require @are_worths_of(worths, posts, chosen, batches[1..])

  spec start = posts + chosen.size() - batches[0]
  proved require @has_kept(tried, start, batches)
  claim @has_kept(tried, start, batches)
  claim every split, _ in old tried.at_first_tally { tried.at_first_tally.has(split) }
  claim every split: Split {
    if fills_up(split, chosen, batches[0], open_styles) { tried.at_first_tally.has(split) }
  }

  decreases posts

  if chosen.size() == batches[0] {
    prove every at, worth in worths {
      worth.value() <= batched_worth(@beliefs, @slots, @stages[posts].tallies[at], batches)
    } by {
      no_split_is_better(@beliefs, @slots, @stages[posts].tallies[at], chosen, batches)
    }

    tried.at_first_tally[chosen] = worths[0]
    keep_larger(edit tried.best, worths)
    return
  }

  for style in 0..open_styles {
    invariant @has_kept(tried, start, batches)
    invariant every split, _ in old tried.at_first_tally { tried.at_first_tally.has(split) }
    invariant every split: Split {
      if fills_up(split, chosen, batches[0], style) { tried.at_first_tally.has(split) }
    }

    prove chosen.with_post(style).first_style() == style
    prove chosen.with_post(style).without_post(style) == chosen
    prove @stages[posts - 1].leads_to(@stages[posts], @beliefs.size)
    before = @stages[posts - 1].results[style].map(((won, lost)) => worths[won].add(worths[lost]))
    prove @are_worths_of(before, posts - 1, chosen.with_post(style), batches[1..])
    @try_splits_with(batches, chosen.with_post(style), style + 1, posts - 1, before, edit tried)
  }
}

// Whether a split of this size is `chosen` with more posts, all of the first `open_styles` styles.
spec fn fills_up(split: Split, chosen: Split, size: Int, open_styles: Int) -> Bool {
  split.size() == size and split.includes(chosen) and every style in 0..3 {
    style < open_styles or split.posts[style] == chosen.posts[style]
  }
}

fn keep_larger(edit best: Worths, worths: [Integer]) {
  require best.size == worths.size
  claim best.size == worths.size
  claim every at, worth in best {
    worth.value() == max((old best)[at].value(), worths[at].value())
  }

  for at, worth in worths {
    if worth.compare(best[at]) > 0 { best[at] = worth }
  }
}

fn all_stages(style_count: Size, slots: Slots) -> List<Stage> {
  require style_count <= 3
  claim are_stages_from(result, style_count, 0, slots)

  var stages: List<Stage> = [Stage { tallies: all_tallies(style_count, slots), results: [] }]
  for posts in reverse 0..slots {
    stages.insert(0, stage_before(stages[0], style_count, posts))
  }

  stages
}

fn stage_before(next: Stage, style_count: Size, posts: Size) -> Stage {
  require style_count <= 3, posts < max_slots
  proved require next.has_tallies_of(style_count, posts + 1)
  claim result.has_tallies_of(style_count, posts) and result.leads_to(next, style_count)

  positions = positions_of(next.tallies)
  tallies = all_tallies(style_count, posts)
  var results = List<List<(Size, Size)>>()
  for style in 0..style_count {
    results.push(tallies.map(tally => {
      won = positions.get(tally.after_success(style)) else panic("a stage has every tally")
      lost = positions.get(tally.after_failure(style)) else panic("a stage has every tally")
      (won, lost)
    }))
  }

  Stage { tallies, results }
}

fn positions_of(tallies: [Tally]) -> Map<Tally, Size> {
  claim every tally in tallies { result.has(tally) }
  claim every tally, at in result { at < tallies.size and tallies[at] == tally }

  var positions = Map<Tally, Size>()
  for at, tally in tallies { positions[tally] = at }
  positions
}
