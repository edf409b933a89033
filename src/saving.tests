// A script is saved over while it runs, on the real main and a simulated machine.
import io
import sim
import tasks
import server/scenarios { main_host, run_command }
import ./main

// The comment makes it long enough that a script takes several reads.
fn transaction(id: Str) -> Text {
  "add panel {id} {id}\n# {"-".repeat(5000)}\nadd circuit {id} {id} 1 Fridge\ncommit\n"
}

fn script(ids: [Str]) -> Text { ids.map(id => transaction(id)).join("") }

// Each of these is saved over the script for a, b and c.
fn other_version() -> Text {
  each(
    "#\n" + script(["a", "b", "c"]),
    script(["a", "b", "c"]).replace("Fridge", "Washer"),
    script(["b", "c"]),
    script(["z", "a", "b", "c"]),
    script(["a", "b", "c", "d"]),
    "",
  )
}

fn save_in_place(text: Str) {
  _ = tasks.sleep(1s)  // This is longer than a tick of the disk's clock.
  main_host()
    .run_function(
      () => {
        file = io.open_to_write("job")
        file.write_at(0, text)
        file.resize(text.size)
      } catch e {
        panic("{e}")
      }
    )
}

// No run below makes this many file operations.
const last_operation = 250

test "whenever a script is saved over, only its first version is committed" with scenarios {
  // The first operation finds the script, so a save before that one is from before the run.
  (version, operation) = (other_version(), each(2..=last_operation))
  scenarios.run(main.main, autostart: false, files: [("job", script(["a", "b", "c"]))], () => {
    expect run_command("init db").exit_code == 0 and run_command("init plain").exit_code == 0
    (outcome, saved) = sim.pause_at_file_operation(
      operation,
      1m,
      () => run_command("run db job"),
      _ => save_in_place(version),
    )

    if operation == last_operation { expect saved is none }
    count = outcome.stdout.lines().size
    expect outcome.exit_code == if count == 3 { 0 } else { 2 }
    expect run_command("run plain", input: script(["a", "b", "c"][..count])).stdout
      == outcome.stdout
    expect run_command("show db") == run_command("show plain")
  })
}
