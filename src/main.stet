import cli
import io
import system
import ./batches { parse_sizes }
import ./fraction { divide_exactly }
import ./report { report }
import ./slips { first_slip }
import ./styles { Entry }
import ./summary { summary }
import ./tally { Slots, max_slots }

// Up to this many earlier posts, real and imagined, an answer takes a few seconds at most.
const quick_posts = 30_000

type SlotsLeft = Int where 0 <= it <= max_slots, "has to be from 0 to 30"

type SizesText = Text
  where parse_sizes(it) is not none,
    "has to be whole numbers from 1 to 30, joined by commas with no spaces"

// Says which of two or three styles to post next, so as to expect the most successes.
// For example: nextpost --slots 20 --style photo 3 1 --style video 1 2
// A name with spaces needs quotes, as in --style "short video" 3 1
// It also gives the gain over taking turns. Taking turns starts with the first style entered, so
// the order can change the gain when the slots don't divide evenly among the styles.
// If you schedule several posts before you see their results, add --batch to split each batch
// among the styles. The last size repeats and the final batch shrinks to fit, so 15 slots with
// --batch 3,5 are 3, 5, 5, 2. After a batch, run it again with its results added to each --style,
// its posts taken off --slots, and the sizes of the batches that are left: --slots 12 --batch 5
// To pass the answer on, add --summary. It prints just the pick, each style's chance of being best
// as a whole percent, and the gain. No style is shown above one that's as likely or likelier, so
// the percents add up to 100 where that allows, and otherwise to 99. A 0 is written <1% and a 100
// is written >99%, as neither is certain.
data Options {
  slots: SlotsLeft,      // how many posts remain, from 0 to 30
  records: List<Entry>,  // a style and its results so far (give two or three)
  beliefs: List<Entry>,  // a style's starting belief, as imagined results (default: 1 1)
  batch: SizesText?,     // how many posts are in each batch, from 1 to 30, as in 5 or 3,5
  brief: Bool,           // leave out the exact fractions
  summary: Bool,         // print three lines to paste into a message, in place of the report
}

Options is cli.Cli {
  slots as "--slots N",
  batch as "--batch SIZES",
  records as "--style NAME SUCCESSES FAILURES",
  beliefs as "--belief NAME SUCCESSES FAILURES"
}

fn main() -> u8 {
  // It reads its options once, and exits with 2 if it can't.
  claim cli.read<Options>.calls.size == 1
  claim if cli.read<Options> failed { result == 2 }

  // If it exits with 0 after reading its options, it has printed just their report or summary.
  claim if result == 0 {
    any cli.read<Options>(_, _, _, _, _) returned options {
      slots: Slots? = if options.slots == 0 { none } else { options.slots }
      sizes = if options.batch is some(text) { parse_sizes(text) } else { none }
      styles.combine(options.records, options.beliefs) returns entered
        and if options.summary {
          io.printed() == summary(entered, slots, sizes).bytes
        } else {
          io.printed() == report(entered, slots, sizes, options.brief).bytes
        }
    }
  }

  // Styles that are clear get their report unless it can't be written, and others exit with 2.
  claim every cli.read<Options>(_, _, _, _, _) returned options {
    if styles.combine(options.records, options.beliefs) returns _ {
      result == if io.with_stdout failed { 1 } else { 0 }
    } else {
      result == 2
    }
  }

  // Nothing on the way to the report can crash. `report` says why it has these two exceptions.
  claim never panics except ["deep recursion", divide_exactly]

  options = cli.read<Options>("nextpost", reject_repeats: true) catch e {
    if first_slip(Env.args()) is some(slip) {
      return cli.report(cli.invalid("nextpost", system.unquoted_line(slip.message())))
    }

    if e.reason is :no_operands and has_word_after_sizes(Env.args()) {
      return cli.report(cli.invalid("nextpost", "--batch: join the sizes by commas with no spaces"))
    }

    return cli.report(e)
  }

  entered = styles.combine(options.records, options.beliefs) catch problem {
    return cli.report(cli.invalid("nextpost", system.unquoted_line(problem.message())))
  }

  if entered.sum(style => style.belief().posts()) > quick_posts {
    io.print_error("nextpost: exact chances for so many posts may take a long time")
  }

  sizes = if options.batch is some(given) { parse_sizes(given) } else { none }
  text = if options.summary {
    summary(entered, Slots.of(options.slots), sizes)
  } else {
    report(entered, Slots.of(options.slots), sizes, options.brief)
  }

  io.with_stdout(add => add(text)) catch e { return io.report(1, "nextpost: output was lost: {e}") }

  0
}

// A shell cuts `--batch 3, 5` in two, and cli's refusal of the stray 5 wouldn't name the option.
fn has_word_after_sizes(arguments: [system.Setting]) -> Bool {
  for at, word in arguments {
    if word.starts_with("-") { continue }
    if at >= 1 and arguments[at - 1].starts_with("--batch=") { return true }
    if at >= 2 and arguments[at - 2] == "--batch" { return true }
  }

  false
}
