// A script is saved over while it runs, on the real main and a simulated machine.
import io
import tasks
import server/scenarios { run_command }
import ./machine { last_operation, on_machine, run_interrupted, with_empty_store }

// The comment makes it long enough that a script takes several reads.
fn transaction(id: Str) -> Text {
  "add panel {id} {id}\n# {"-".repeat(5000)}\nadd circuit {id} {id} 1 Fridge\ncommit\n"
}

fn script(ids: [Str]) -> Text { ids.map(id => transaction(id)).join("") }

// Each of these is saved over the script for a, b and c.
fn other_version() -> Text {
  each(
    "#\n" + script(["a", "b", "c"]),
    script(["a", "b", "c"]).replace("Fridge", "Washer"),
    script(["b", "c"]),
    script(["z", "a", "b", "c"]),
    script(["a", "b", "c", "d"]),
    "",
  )
}

fn save_in_place(text: Str) {
  _ = tasks.sleep(1s)  // This is longer than a tick of the disk's clock.
  on_machine(() => {
    file = io.open_to_write("job")
    file.write_at(0, text)
    file.resize(text.size)
  })
}

test "whenever a script is saved over, only its first version is committed" with scenarios {
  // The first operation finds the script, so a save before that one is from before the run.
  (version, operation) = (other_version(), each(2..=last_operation))
  with_empty_store([("job", script(["a", "b", "c"]))], () => {
    expect run_command("init plain").exit_code == 0
    outcome = run_interrupted("run db job", "", operation, () => save_in_place(version))
    count = outcome.stdout.lines().size
    expect outcome.exit_code == if count == 3 { 0 } else { 2 }
    expect run_command("run plain", input: script(["a", "b", "c"][..count])).stdout
      == outcome.stdout
    expect run_command("show db") == run_command("show plain")
  })
}
