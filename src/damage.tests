// Damaged files, on the real main and a simulated machine.
import server/scenarios { becomes_true, read_file_bytes, run_command, start_command, write_file }
import ./machine { failure, run_script, with_house, with_machine }

test "a damaged store is reported and left alone" with scenarios {
  with_house(() => {
    write_file("db/log.0", "short")
    damage = failure(3, "the store is damaged: log.0 is cut short")
    expect run_command("show db") == damage and run_script("commit") == damage
    expect read_file_bytes("db/log.0") == "short".bytes
  })
}

test "a head that isn't one is reported as damage" with scenarios {
  with_machine([("db/head", "This isn't a head.\n")], () => {
    expect run_command("show db") == failure(3, "the store is damaged: head can't be decoded")
  })
}

test "an open session doesn't acknowledge a commit to a log that's been damaged" with scenarios {
  with_house(() => {
    typist = start_command("run db")
    typist.type_text("delete outlet sink\ncommit\n")
    expect becomes_true(5s, () => typist.stdout() == "committed 2\n")

    var log = read_file_bytes("db/log.0") else panic("there's no log")
    log[10] ^= 1
    write_file("db/log.0", log)
    typist.type_text("delete outlet range\ncommit\n")
    expect typist.wait_for_exit(5s) == 3 and typist.stdout() == "committed 2\n"
    expect typist.stderr() == "panels: the store is damaged: log.0 has the wrong checksum\n"
    expect read_file_bytes("db/log.0") == log
  })
}
