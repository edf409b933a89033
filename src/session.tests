// A session that's typed into, on the real main and a simulated machine.
import server/scenarios { becomes_true, start_command }
import ./machine { run_script, with_house }

test "an open session answers each commit, holds nobody up and sees their work" with scenarios {
  with_house(() => {
    typist = start_command("run db")
    typist.type_text("delete outlet sink\ncommit\nadd circuit lights barn 1\n")
    expect becomes_true(5s, () => typist.stdout() == "committed 2\n")

    expect run_script("delete panel barn\ncommit").stdout == "committed 3\n"
    typist.type_text("commit\n")
    expect typist.wait_for_exit(5s) == 1
    expect typist.stderr().contains("circuit lights refers to panel barn, which doesn't exist")
  })
}

test "a commit that can't be acknowledged says that it's saved" with scenarios {
  with_house(() => {
    typist = start_command("run db")
    typist.close_output()
    typist.type_text("delete panel main\ncommit\n")
    expect typist.wait_for_exit(5s) == 4
    expect typist.stderr().contains("commit 2 is saved")
  })
}
