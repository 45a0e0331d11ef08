// These tests run the real main on a simulated machine.
import server/scenarios { CommandResult, run_command }

const rivals = "--style photo 3 1 --style video 1 2"

fn with_tool(scene: fn()) { scenarios.run(main, autostart: false, scene) }

fn refusal(message: Str) -> CommandResult {
  CommandResult { exit_code: 2, stderr: "nextpost: {message} (see --help)\n" }
}

test "the whole report" with scenarios {
  expected = """
    Run next: photo

    Style  Successes  Failures  Belief  Chance best  Expected if next
    photo          3         1     1:1       83.33%           13.4128
    video          1         2     1:1       16.67%           13.1692

    Expected successes in 20 slots
      following the advice  13.4128
      taking turns          10.6667
      sticking with photo   13.3333
      sticking with video    8.0000
    Gain over taking turns   2.7461

    Exact values
      chance that photo is best: 5/6
      chance that video is best: 1/6
      expected successes: 26046045965/1941877938
      gain over taking turns: 1777560431/647292646

    """
  with_tool(() => {
    expect run_command("--slots 20 {rivals}") == CommandResult { stdout: expected }
    brief = run_command("--slots 20 {rivals} --brief").stdout
    expect brief == expected.cut_text("\nExact values").0
  })
}

test "with no slots left, it reports just the chances" with scenarios {
  expected = """
    No slots remain, so there's no next post.

    Style  Successes  Failures  Belief  Chance best
    photo          3         1     1:1       83.33%
    video          1         2     1:1       16.67%

    Exact values
      chance that photo is best: 5/6
      chance that video is best: 1/6

    """
  with_tool(() => {
    expect run_command("--slots 0 {rivals}") == CommandResult { stdout: expected }
  })
}

test "a post that's nearly sure to succeed doesn't look certain" with scenarios {
  expected = """
    Run next: b

    Style  Successes  Failures   Belief  Chance best  Expected if next
    a              0         1      1:1       <0.01%            0.3333
    b              0         0  20000:1      >99.99%           >0.9999

    Expected successes in 1 slot
      following the advice  >0.9999
      taking turns           0.3333
      sticking with a        0.3333
      sticking with b       >0.9999
    Gain over taking turns   0.6666

    """
  with_tool(() => {
    expect run_command("--slots 1 --style a 0 1 --style b 0 0 --belief b 20000 1 --brief")
      == CommandResult { stdout: expected }
  })
}

fn first_line(arguments: Str) -> Text { run_command(arguments).stdout.cut('\n').0 }

test "ties are named" with scenarios {
  with_tool(() => {
    expect first_line("--slots 5 --style a 0 0 --style b 0 0 --style c 0 0")
      == "Run next: a (exactly tied with b and c)"
    expect first_line("--slots 5 --style a 0 4 --style b 2 1 --style c 2 1")
      == "Run next: b (exactly tied with c)"
  })
}

test "a starting belief counts as that many results" with scenarios {
  with_tool(() => {
    believed = run_command("--slots 5 {rivals} --belief video 9 1").stdout
    seen = run_command("--slots 5 --style photo 3 1 --style video 9 2").stdout
    expect believed.starts_with("Run next: video\n")
    expect believed.contains("video          1         2     9:1 ")
    expect believed.cut_text("Expected successes").1 == seen.cut_text("Expected successes").1
  })
}

test "renaming the styles or reordering the beliefs changes no number" with scenarios {
  with_tool(() => {
    original = run_command("--slots 9 {rivals} --belief photo 1 4 --belief video 2 1").stdout
    renamed = run_command(
      "--belief album 2 1 --belief words 1 4 --slots 9 --style words 3 1 --style album 1 2"
    ).stdout
    expect renamed.replace("words", "photo").replace("album", "video") == original
  })
}

test "a wrong command line exits with 2" with scenarios {
  with_tool(() => {
    expect run_command(rivals) == refusal("--slots is needed")
    expect run_command("--slots 31 {rivals}") == refusal("--slots: has to be from 0 to 30")
    expect run_command("--slots -1 {rivals}") == refusal("--slots: has to be from 0 to 30")
    expect run_command("--slots 1 --slots 2 {rivals}") == refusal("--slots was given twice")
    expect run_command("--slots 5 --style a 0 0") == refusal("give --style two or three times")
    expect run_command("--slots 5 {rivals} --style poll -1 0")
      == refusal("--style must be from 0 to 4294967295")
    expect run_command("--slots 5 {rivals} --belief photo 0.5 0.5")
      == refusal("--belief has to be an integer")
    expect run_command("--slots 5 {rivals} --belief poll 1 1")
      == refusal("\"poll\" has a --belief but no --style")
  })
}
