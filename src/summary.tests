// The summary, as the command prints it.
import server/scenarios
import ./examples { SmallBeliefs, SmallCount }
import ./main { FewSlots, command_line, expect_output, run, typed_styles }

with scenarios

fn expect_summary(arguments: Str, lines: [Str]) {
  expect_output("{arguments} --summary", lines.join("\n") + "\n")
}

fn chances_in_summary(styles: Str) -> Text {
  run("--slots 0 --summary {styles}").stdout.lines()[1].trim_prefix("Chance best: ")
}

// The pick and the gain

test "a summary has the pick, the chances as whole percents and the gain" {
  expect_summary("--slots 10 --style photo 3 1 --style video 1 1 --style poll 0 1", [
    "Run next: photo",
    "Chance best: photo 64%, video 26%, poll 10%",
    "Gain over taking turns: 1.5887",
  ])
  expect_summary(
    "--slots 8 --style photo 2 1 --style video 3 2 --style poll 0 0 --belief poll 3 1",
    [
      "Run next: poll",
      "Chance best: photo 22%, video 16%, poll 62%",
      "Gain over taking turns: 1.1050",
    ],
  )
}

test "--brief makes no difference to a summary" {
  expect_summary("--slots 20 --style photo 3 1 --style video 1 2 --style poll 0 0 --brief", [
    "Run next: photo",
    "Chance best: photo 59%, video 10%, poll 31%",
    "Gain over taking turns: 3.5245",
  ])
}

test "a summary names the split, or a tie" {
  expect_summary("--slots 15 --batch 3,5 --style photo 4 1 --style video 4 0 --style poll 1 1", [
    "Run next: 3 x video",
    "Chance best: photo 25%, video 69%, poll 6%",
    "Gain over taking turns: 2.3959",
  ])
  expect_summary("--slots 6 --batch 2 --style photo 0 0 --style video 6 0", [
    "Run next: 2 x video",
    "Chance best: photo 13%, video 87%",
    "Gain over taking turns: 1.1250",
  ])
  expect_summary("--slots 1 --style photo 1 1 --style video 0 0", [
    "Run next: photo (exactly tied with video)",
    "Chance best: photo 50%, video 50%",
    "Gain over taking turns: 0.0000",
  ])
}

test "with no slots left, a summary has no gain" {
  expect_summary("--slots 0 --style video 6 0 --style photo 0 0", [
    "No slots remain, so there's no next post.",
    "Chance best: video 88%, photo 12%",
  ])
}

test "a summary has the report's own pick and gain" (
  small: SmallBeliefs,
  slots: FewSlots,
  batch: SmallCount?,
) {
  arguments = command_line(slots, typed_styles(small), batch)
  full = run(arguments).stdout.lines().map(line => Text(line))
  short = run("{arguments} --summary").stdout.lines().map(line => Text(line))
  gains = full.filter_map(line => line.strip_prefix("Gain over taking turns"))
  expect short[0] == full[0]
  expect short[2..] == gains.map(gain => "Gain over taking turns: {gain.trim()}")
}

// The percents

test "a summary never shows a doubt as a certainty" {
  expect chances_in_summary("--style a 9 0 --style b 0 9") == "a >99%, b <1%"
  expect chances_in_summary("--style a 0 20 --style b 5 5 --style c 5 5") == "a <1%, b 50%, c 50%"
  expect chances_in_summary("--style a 98 0 --style b 0 0") == "a 99%, b 1%"
  expect_summary("--slots 4 --batch 2 --style photo 0 9 --style video 9 0", [
    "Run next: 2 x video",
    "Chance best: photo <1%, video >99%",
    "Gain over taking turns: 1.6364",
  ])
}

test "a summary keeps styles equal if they have equal chances" {
  untried = "--style a 0 0 --style b 0 0"
  expect chances_in_summary("{untried} --style c 0 0") == "a 33%, b 33%, c 33%"
  expect chances_in_summary("{untried} --style c 1 1") == "a 35%, b 35%, c 30%"
  expect chances_in_summary("--style c 3 0 {untried}") == "c 66%, a 17%, b 17%"

  // These have equal chances from different records.
  expect chances_in_summary("--style a 1 1 --style b 0 0 --style c 1 1 --belief b 2 2")
    == "a 33%, b 33%, c 33%"
  expect chances_in_summary(
    "--style a 2 2 --style b 1 1 --style c 0 0 --belief b 2 2 --belief c 3 3"
  ) == "a 33%, b 33%, c 33%"
}

test "a summary doesn't show the least likely style as the likeliest" {
  // The chances are 33.46%, 33.46% and 33.09%.
  expect_summary("--slots 10 --style photo 0 0 --style video 0 0 --style poll 8 6", [
    "Run next: photo (exactly tied with video)",
    "Chance best: photo 33%, video 33%, poll 33%",
    "Gain over taking turns: 1.2636",
  ])

  // Here poll really leads, so it keeps its point.
  expect_summary("--slots 6 --batch 3 --style poll 11 8 --style photo 0 0 --style video 0 0", [
    "Run next: 2 x poll, 1 x photo (exactly tied with 2 other splits)",
    "Chance best: poll 34%, photo 33%, video 33%",
    "Gain over taking turns: 0.3571",
  ])
}

test "a summary shows no leader in an exact tie, whatever the records" {
  expect_summary("--slots 10 --style photo 0 0 --style video 0 0 --style poll 4 3", [
    "Run next: photo (exactly tied with video)",
    "Chance best: photo 33%, video 33%, poll 33%",
    "Gain over taking turns: 1.2686",
  ])
  expect_summary(
    "--slots 10 --style photo 0 0 --style video 1 1 --style poll 0 0 --belief poll 2 2",
    [
      "Run next: photo",
      "Chance best: photo 38%, video 31%, poll 31%",
      "Gain over taking turns: 1.1675",
    ],
  )
}
