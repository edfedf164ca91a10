// What `add` makes of a file of ABC, and what it tells the user, by the real main.
import server/scenarios { CommandResult, run_command, write_file }

fn on_machine(scene: fn()) { scenarios.run(main, autostart: false, scene) }

test "music outside a tune is reported, and a tune that it may belong to is skipped"
    with scenarios {
  two = [
    "X:1\nT:Two Parts\nM:6/8\nK:G\nGAB cde|\n\nfga gfe|\n",
    "X:2\nT:Whole\nM:6/8\nK:G\nGAB AGF|\n",
    " X:3\nT:Indented\nM:C|\nK:G\ngfed cBAG|\n",
    "X:4\nT:Last\nM:6/8\nK:D\nDEF GAB|\n",
    "Learned on a Tuesday % slow | fast\nN:jig | reel\n",
  ]

  on_machine(() => {
    write_file("two.abc", two.join("\n"))
    expect run_command("add t.fm two.abc") == CommandResult {
      exit_code: 1,
      stdout: "Added Whole (tune 1, jig in 6/8)\nAdded Last (tune 2, jig in 6/8)\n",
      stderr: "two.abc:1: it may go on after a blank line (line 7)\n"
        + "two.abc:7: this music is outside any tune, so it wasn't added\n"
        + "two.abc:19: this music is outside any tune, so it wasn't added\n",
    }

    write_file(
      "lost.abc",
      "T:No Number\nM:3/4\nL:1/4\nK:G\nG A B|\n\nX:1\nT:Plain Waltz\nM:3/4\nK:G\nGA Bc de|\n",
    )

    expect run_command("add t.fm lost.abc") == CommandResult {
      exit_code: 1,
      stdout: "Added Plain Waltz (tune 3, waltz in 3/4)\n",
      stderr: "lost.abc:5: this music is outside any tune, so it wasn't added\n",
    }

    expect run_command("export t.fm").stdout.lines() == [
      "1\tWhole\t6/8\tG4 A4 B4 A4 G4 F#4",
      "2\tLast\t6/8\tD4 E4 F#4 G4 A4 B4",
      "3\tPlain Waltz\t3/4\tG4 A4 B4 C5 D5 E5",
    ]
  })
}

test "a file with music and no X: line is refused" with scenarios {
  on_machine(() => {
    write_file("a.abc", " X:1\nT:a\nM:6/8\nK:G\nGAB|\n")
    expect run_command("add t.fm a.abc") == CommandResult {
      exit_code: 2,
      stderr: "folktune: \"a.abc\" has no X: line, so it has no tunes in ABC\n",
    }
  })
}
