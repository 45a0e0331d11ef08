// Values every split of the next batch, by working backward a batch at a time.
//
// It uses the weights and worths that plan.stet explains. Within a batch nothing is chosen, so a
// split's worth is found a post at a time, by adding up the worths of that post's two results.
// Splits that have posts in common share that work. Even so, thirty slots can take 49 million
// sums, so worths are kept in lists, and each tally's position is looked up in advance.
import big { Integer }
import ./belief { Beliefs }
import ./fraction { Fraction }
import ./plan { Weights }
import ./split { Split }
import ./tally { Slots, Tally, all_tallies }

// The successes to expect if this split runs next, and every later batch is split in the best way.
pub data SplitValue { split: Split, value: Fraction }

// Has each split of the first batch once, in no particular order.
pub fn values_of_splits(beliefs: Beliefs, slots: Slots, batches: [Slots]) -> List<SplitValue> {
  weights = Weights(beliefs, slots)
  run = Run { beliefs, slots, stages: all_stages(beliefs.size, slots) }
  var worths =
    run.stages[slots].tallies.map(tally => weights.of(tally).mul_int(tally.total_successes()))
  var end: Size = slots
  for at in reverse 1..batches.size {
    worths = run.try_every_split(batches[at..], end, worths).best
    end -= batches[at]
  }

  denominator = weights.of(Tally {})
  run.try_every_split(batches, end, worths).at_first_tally.map((split, numerator) => {
    SplitValue { split, value: Fraction { numerator, denominator } }
  })
}

// There's a stage for each number of posts, from none to all the slots.
type Run { beliefs: Beliefs, slots: Slots, stages: List<Stage> }

// The tallies that have a certain number of posts. `results[style][at]` has the positions in the
// next stage that a success and a failure of that style lead to, from `tallies[at]`.
type Stage { tallies: List<Tally>, results: List<List<(Size, Size)>> }

// A worth for each of a stage's tallies, in the same order.
type Worths = List<Integer>

// What's kept of the splits of one batch. Keeping all their worths would double the memory.
type Tried {
  best: Worths,
  at_first_tally: Map<Split, Integer>,  // Before the first batch, that's the only tally.
}

// Tries the splits of `batches[0]`, which ends at stage `end` with these best worths.
fn Run.try_every_split(self, batches: [Slots], end: Size, worths: [Integer]) -> Tried {
  tally_count = @stages[end - batches[0]].tallies.size
  var tried = Tried { best: List.filled(tally_count, Integer.from_int(0)), at_first_tally: Map() }
  @try_splits_with(batches, Split {}, @beliefs.size, end, worths, edit tried)
  tried
}

// `chosen` is the batch's last posts, which start at stage `posts` with these worths. It's filled
// up in every way from the first `open_styles` styles. Those only narrow, so no split is tried
// twice.
fn Run.try_splits_with(
  self,
  batches: [Slots],
  chosen: Split,
  open_styles: Size,
  posts: Size,
  worths: [Integer],
  edit tried: Tried,
) {
  if chosen.size() == batches[0] {
    tried.at_first_tally[chosen] = worths[0]
    keep_larger(edit tried.best, worths)
    return
  }

  for style in 0..open_styles {
    before = @stages[posts - 1].results[style].map(((won, lost)) => worths[won].add(worths[lost]))
    @try_splits_with(batches, chosen.with_post(style), style + 1, posts - 1, before, edit tried)
  }
}

fn keep_larger(edit best: Worths, worths: [Integer]) {
  for at, worth in worths {
    if worth.compare(best[at]) > 0 { best[at] = worth }
  }
}

fn all_stages(style_count: Size, slots: Slots) -> List<Stage> {
  var stages: List<Stage> = [Stage { tallies: all_tallies(style_count, slots), results: [] }]
  for posts in reverse 0..slots {
    stages.insert(0, stage_before(stages[0], style_count, posts))
  }

  stages
}

fn stage_before(next: Stage, style_count: Size, posts: Size) -> Stage {
  var positions = Map<Tally, Size>()
  for at, tally in next.tallies { positions[tally] = at }

  tallies = all_tallies(style_count, posts)
  results = List.filled_by(
    style_count,
    style => tallies.map(
      tally => (
        positions.get(tally.after_success(style)) else panic("a stage has every tally"),
        positions.get(tally.after_failure(style)) else panic("a stage has every tally"),
      )
    ),
  )
  Stage { tallies, results }
}
