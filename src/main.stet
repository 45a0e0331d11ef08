import cli
import io
import ./batches { GivenSizes }
import ./fraction { divide_exactly }
import ./refusals { refuse_arguments, refuse_styles }
import ./report { report }
import ./styles { Entry, Styles }
import ./summary { summary }
import ./tally { Slots, max_slots }

// Up to this many earlier posts, real and imagined, an answer takes a few seconds at most.
const quick_posts = 30_000

type SlotsLeft = Int where 0 <= it <= max_slots, "has to be from 0 to 30"

// Says which of two or three styles to post next, so as to expect the most successes.
// For example: nextpost --slots 20 --style photo 3 1 --style video 1 2
// A name with spaces needs quotes, as in --style "short video" 3 1
// It also gives the gain over taking turns. Taking turns starts with the first style entered, so
// the order can change the gain when the slots don't divide evenly among the styles.
// If you schedule several posts before you see their results, add --batch to split each batch
// among the styles. The last size repeats and the final batch shrinks to fit, so 15 slots with
// --batch 3,5 are 3, 5, 5, 2. After a batch, run it again with its results added to each --style,
// its posts taken off --slots, and the sizes of the batches that are left: --slots 12 --batch 5
// To pass the answer on, add --summary. It prints just the pick, each style's chance of being best
// as a whole percent, and the gain. No style is shown above one that's as likely or likelier, so
// the percents add up to 100 where that allows, and otherwise to 99. A 0 is written <1% and a 100
// is written >99%, as neither is certain.
data Options {
  slots: SlotsLeft,      // how many posts remain, from 0 to 30
  records: List<Entry>,  // a style and its results so far (give two or three)
  beliefs: List<Entry>,  // a style's starting belief, as imagined results (default: 1 1)
  batch: GivenSizes?,    // how many posts are in each batch, from 1 to 30, as in 5 or 3,5
  brief: Bool,           // leave out the exact fractions
  summary: Bool,         // print three lines to paste into a message, in place of the report
}

Options is cli.Cli {
  slots as "--slots N",
  batch as "--batch SIZES",
  records as "--style NAME SUCCESSES FAILURES",
  beliefs as "--belief NAME SUCCESSES FAILURES"
}

fn main() -> u8 {
  // It reads its options once, and exits with 2 if it can't.
  claim cli.read<Options>.calls.size == 1
  claim if cli.read<Options> failed { result == 2 }

  // If it exits with 0 after reading its options, it has printed just their report or summary.
  claim if result == 0 {
    any cli.read<Options>(_, _, _, _, _) returned options {
      slots: Slots? = if options.slots == 0 { none } else { options.slots }
      sizes = options.batch?.sizes
      styles.combine(options.records, options.beliefs) returns entered
        and if options.summary {
          io.printed() == summary(entered, slots, sizes).bytes
        } else {
          io.printed() == report(entered, slots, sizes, options.brief).bytes
        }
    }
  }

  // Styles that are clear get their report unless it can't be written, and others exit with 2.
  claim every cli.read<Options>(_, _, _, _, _) returned options {
    if styles.combine(options.records, options.beliefs) returns _ {
      result == if io.with_stdout failed { 1 } else { 0 }
    } else {
      result == 2
    }
  }

  // Nothing on the way to the report can crash. `report` says why it has these two exceptions.
  claim never panics except ["deep recursion", divide_exactly]

  options = cli.read<Options>("nextpost", reject_repeats: true) catch e {
    return refuse_arguments(e, Env.args())
  }

  entered = styles.combine(options.records, options.beliefs) catch e { return refuse_styles(e) }
  warn_if_slow(entered)
  text = answer(entered, options)
  io.with_stdout(add => add(text)) catch e { return io.report(1, "nextpost: output was lost: {e}") }

  0
}

fn warn_if_slow(entered: Styles) {
  if entered.sum(style => style.belief().posts()) > quick_posts {
    io.print_error("nextpost: exact chances for so many posts may take a long time")
  }
}

fn answer(entered: Styles, options: Options) -> Text {
  slots = Slots.of(options.slots)  // This is none for --slots 0.
  sizes = options.batch?.sizes
  if options.summary {
    summary(entered, slots, sizes)
  } else {
    report(entered, slots, sizes, options.brief)
  }
}
