import server/scenarios { CommandResult, run_command, write_file }

const expected: Str = embed "expected.txt"

test "the sample song" with scenarios {
  scenarios.run(main, () => { expect run_command("") == CommandResult { stdout: expected } })
}

test "a lyric and a list of your own" with scenarios {
  scenarios.run(main, () => {
    write_file("song", "Cat\nmy hat!")
    write_file("list", "cat K AE1 T\nhat HH AE1 T")
    expect run_command("song list").stdout == """
      AA
        [Cat]0
        my [hat]0!

      Cat / hat: perfect end rhyme, scoring 100
      no pronunciation: my

      """

    expect run_command("song song").exit_code == 1
    expect run_command("song").exit_code == 2
  })
}

test "a sheet" with scenarios {
  scenarios.run(main, () => {
    write_file("song", "Chorus:\ncat (yeah)\n(oh)\nhat x2\n\n[Chorus]")
    write_file("list", "cat K AE1 T\nhat HH AE1 T")
    expect run_command(each("--sheet song list", "song list --sheet")).stdout == """
      Chorus: AA
        [cat]0 (yeah)
        [hat]0 x2

      Chorus: AA (a repeat)

      cat / hat: perfect end rhyme, scoring 100

      """

    expect run_command("song list").stdout.starts_with("????\n")
    expect run_command("--sheet") == CommandResult { stdout: expected }
    expect run_command("--sheet song").exit_code == 2
  })
}
