// These tests run the real main on a simulated machine.
import server/scenarios { becomes_true, run_command, start_command }

fn with_game(scene: fn()) { scenarios.run(main, autostart: false, scene) }

test "each line is answered before the next is read, and quit ends the game" with scenarios {
  with_game(() => {
    process = start_command("--seed 1")
    expect becomes_true(1s, () => process.stdout().ends_with("5 dives left.\n"))
    process.type_text("clear d1\r\n")
    expect becomes_true(1s, () => process.stdout().ends_with("Cleared D1. 4 dives left.\n"))
    process.type_bytes([0xff, '\n'])
    expect becomes_true(1s, () => process.stdout().ends_with("Type help for the list.\n"))
    process.type_text("quit\n")
    expect process.wait_for_exit(1s) == 0
  })
}

test "blank lines get no answer, and the last line needs no newline" with scenarios {
  with_game(() => {
    opening = run_command("--seed 1").stdout
    played = run_command("--seed 1", input: "\n ; ;;  \nclear D1")
    expect played.stdout == "{opening}Cleared D1. 4 dives left.\n" and played.exit_code == 0
  })
}

test "with no cloth up, only the forecasts have a line for shade, and q quits" with scenarios {
  with_game(() => {
    played = run_command("--seed 1", input: "next 3\nnext\nq\nnext\n")
    (opening, some(report)) =
      played.stdout.cut_text("Type it like this: next\n") else panic("next 3 wasn't corrected")
    expect opening.ends_with("  under shade: flat 3.7, crest 0.0, slope 0.0\n5 dives left.\n")
    expect report.starts_with("\n=== Summer 1 ===\n") and not report.contains("Summer 2 ===")
    (news, some(forecast)) = report.cut_text("Heat forecast") else panic("there's no forecast")
    expect not news.contains("under shade:") and forecast.contains("\n  under shade: flat ")
    expect played.exit_code == 0
  })
}

test "the seed that a game prints plays the same game again" with scenarios {
  with_game(() => {
    input = "next\n".repeat(20)
    first = run_command("", input: input)
    expect first.exit_code == 0 and first.stdout.contains("the boat comes home")
    seed = first.stdout.lines()[0].trim_prefix("BRINGING BACK THE REEF (seed ").trim_suffix(")")
    expect run_command("--seed {seed}", input: input) == first
  })
}

test "--hot is named in the title, and makes a heatwave worse" with scenarios {
  with_game(() => {
    ordinary = run_command("--seed 1", input: "next; next; next\n").stdout
    hot = run_command("--seed 1 --hot", input: "next; next; next\n").stdout
    expect ordinary.starts_with("BRINGING BACK THE REEF (seed 1)\n")
    expect hot.starts_with("BRINGING BACK THE REEF (seed 1, hot seas)\n")
    expect hot.contains("(a heatwave):\n  flat  14.8") and not ordinary.contains("14.8")
  })
}

test "the largest seed is named in the title" with scenarios {
  with_game(() => {
    expect run_command("--seed 18446744073709551615 --hot").stdout.lines().first()
      == "BRINGING BACK THE REEF (seed 18446744073709551615, hot seas)"
  })
}

test "an unknown option is refused" with scenarios {
  with_game(() => {
    refused = run_command("--cold")
    expect refused.stderr.contains("unknown option --cold") and refused.exit_code == 2
  })
}

test "a seed that's out of range is refused" with scenarios {
  seed = each("-1", "x", "18446744073709551616")
  with_game(() => { expect run_command("--seed {seed}").exit_code == 2 })
}
