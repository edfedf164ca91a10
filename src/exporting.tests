// What `export` prints, and that `show` prints the same ABC.
import server/scenarios { CommandResult, read_file_bytes, run_command, write_file }
import ./machine { on_machine, refusal, write_book }
import ./samples { file_of }
import ./tune { Tune }

test "export prints every tune" with scenarios {
  on_machine(() => {
    write_book()
    expect run_command("export book").stdout.lines() == [
      "1\tThe Hare\t6/8\tD4 E4 F#4 A4 B4 A4 D5 B4 A4 F#4 E4 D4",
      "2\tThe Wren\t2/4\tF4 G4 A4 C5 D5 C5 A4 F4 G4 A4 Bb4 G4 F4 G4 A4 C5",
      "3\tThe Lark\t2/4\tG4 A4 C5 D5 E5 D5 B4 G4",
    ]
  })
}

fn set_abc() -> Text {
  tunes = [
    "X:1\nT:The Kesh\nM:6/8\nK:G\nG3 GAB|A3 ABd|edd gdd|edB dBA|G3 GAB|A3 ABd|edd gdB|AGF G2|]\n",
    "X:2\nT:Sí Bheag Waltz\nM:3/4\nL:1/4\nK:Gm\nD|G B d|e d c|B A ^F|G2 B,|E F =E|D3|]\n",
    "X:3\nT:High and Low\nM:2/4\nL:1/8\nK:Edor\n|:E,B, EF|Bc dc'|f'e =cB|^A2 E,,2:|\n",
    "X:4\nT:Cooley's\nM:C|\nK:Edor\nEBBA B2 EB|B2 AB dBAG|FDAD BDAD|FD\n",
    "X:5\nT:Five Notes\nM:12/8\nK:C\nCDE GA\n",
  ]

  tunes.join("\n")
}

test "show and export print my tunes as ABC" with scenarios {
  printed = [
    "X:1\nT:The Kesh\nM:6/8\nL:1/8\nK:G\n"
      + "GGG GAB|AAA ABd|edd gdd|edB dBA|\nGGG GAB|AAA ABd|edd gdB|AGF GG\n",
    "X:2\nT:Sí Bheag Waltz\nM:3/4\nL:1/8\nK:Bb\n"
      + "DD DD DD|GG BB dd|ee dd cc|BB AA _G_G|\nGG GG B,B,|EE FF =E=E|DD DD DD|\n",
    "X:3\nT:High and Low\nM:2/4\nL:1/8\nK:B\n" + "E,B, EF|Bc =dc'|f'e =cB|AA E,,E,,|\n".repeat(2),
    "X:4\nT:Cooley's\nM:4/4\nL:1/8\nK:G\nEBBA BBEB|BBAB dBAG|FDAD BDAD|FD\n",
    "X:5\nT:Five Notes\nM:12/8\nL:1/8\nK:C\nCDE GA\n",
  ]

  on_machine(() => {
    write_file("set.abc", set_abc())
    expect run_command("add mine.fm set.abc") == CommandResult {
      stdout: "Added The Kesh (tune 1, jig in 6/8)\n"
        + "Added Sí Bheag Waltz (tune 2, waltz in 3/4)\n"
        + "Added High and Low (tune 3, polka in 2/4)\n"
        + "Added Cooley's (tune 4, reel in 4/4)\n"
        + "Added Five Notes (tune 5, slide in 12/8)\n",
    }

    for at, stdout in printed {
      expect run_command("show mine.fm {at + 1} --abc") == CommandResult { stdout }
    }

    expect run_command("export mine.fm --abc") == CommandResult { stdout: printed.join("\n") }
    expect run_command("show mine.fm 6 --abc") == refusal(2, "there's no tune 6: the last is 5")
    expect run_command("export set.abc --abc")
      == refusal(3, "this isn't a tune index, or its start is damaged")
  })
}

test "export prints a composed tune as ABC" with scenarios {
  on_machine(() => {
    expect run_command("build t.fm --tunes 1").exit_code == 0
    lines = [
      "X:1",
      "T:The Ragged Weaver in the Clover",
      "M:9/8",
      "L:1/8",
      "K:F",
      "cfc AGA cde|ffB FDE FGF|ABc fgc fgf|edc eGE GAB|",
      "cfc AGA cde|ffB FDE FGF|ABB cff cBA|cde gfe eff|",
      "cfc AGA cde|ffB FDE FGF|ABc fgc fgf|edc eGE GAB|",
      "cfc AGA cde|ffB FDE FGF|ABB cff cBA|cde gfe eff|",
      "cBA FGF Acd|efg edd cBc|fag fcf abf|ecG cdc GcB|",
      "cBA FGF Acd|efg edd cBc|fed fga fed|ece cBc eff|",
      "cBA FGF Acd|efg edd cBc|fag fcf abf|ecG cdc GcB|",
      "cBA FGF Acd|efg edd cBc|fgc AGA cdf|efg ecc eff|",
      "ccB AFE CDA|FED FGF Bcc|AAG FEE FED|EDC EGA GEG|",
      "ccB AFE CDA|FED FGF Bcc|AGF Afc AFG|EDG EDD EFF|",
      "ccB AFE CDA|FED FGF Bcc|AAG FEE FED|EDC EGA GEG|",
      "ccB AFE CDA|FED FGF Bcc|AGF Afc AFG|EDG EDD EFF|",
    ]

    expect run_command("export t.fm --abc") == CommandResult { stdout: lines.join("\n") + "\n" }
  })
}

test "a sharp isn't left to chance after a natural in another octave" with scenarios {
  kesh = "X:1\nT:The Kesh\nM:4/4\nL:1/8\nK:G\n=FGA^f gfed|=F^FFf FGFG|\n"
  on_machine(() => {
    write_file("kesh.abc", kesh)
    expect run_command("add k.fm kesh.abc").exit_code == 0
    expect run_command("export k.fm --abc") == CommandResult { stdout: kesh }
  })
}

test "any tune's ABC is the same from show as from export" (tunes: List<Tune>) with scenarios {
  on_machine(() => {
    write_file("book", file_of(tunes))
    shown = List.filled_by(tunes.size, at => run_command("show book {at + 1} --abc").stdout)
    expect run_command("export book --abc") == CommandResult { stdout: shown.join("\n") }
  })
}

test "errors and exit codes are the same with --abc" with scenarios {
  command = each("show book 4", "show lost 1", "show cut 1", "export lost", "export cut")
  on_machine(() => {
    write_book()
    write_file("cut", (read_file_bytes("book") else panic("it was just written"))[..100])
    plain = run_command(command)
    expect plain.exit_code >= 2 and run_command("{command} --abc") == plain
  })
}
