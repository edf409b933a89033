// Stores that earlier versions wrote, on the real main and a simulated machine. Every other test
// reads what the same code wrote, and so wouldn't see the format change.
import codec
import shlex
import server/scenarios { read_file_bytes, run_command, write_file }
import ./helpers { padding_lines }
import ./machine { refusal, run_script, with_machine }

// The store's two files are given in hex.
fn with_old_store(head: Str, log: Str, scene: fn()) {
  with_machine(() => {
    write_file("db/head", from_hex(head))
    write_file("db/log.0", from_hex(log))
    scene()
  })
}

fn from_hex(lines: Str) -> List<u8> {
  codec.from_hex(lines.replace("\n", "")) else panic("that isn't hex")
}

// The files that the first version wrote for two commits, which have every kind of step.
const first_version_head = """
  843604441e463265de000218a11f0722716748e827a01bacf7393bcca94b
  """

const first_version_log = """
  c211e54170434f6c64c211e5417144476f6e65c2505a416382e4376ae182bb8045dd41710140c2505a416482e4376ae1
  82bb8045dd41700240c2b05e416f8279bc6ae1416440c2b05e41728279bc6ae1416340c226c7417045436166c3a9c2d8
  fd416382bb8045dd4170192c01c2a3cb416f4163c261a64163444f76656ec2d4e0416f4552616e6765c28823c08d9241
  72c28823c079bc4164c28823c0bb804171
  """

test "a store from the first version can be read and added to" with scenarios {
  with_old_store(first_version_head, first_version_log, () => {
    expect run_command("show db").stdout == """
      Café (panel p)
      Position  Circuit  Outlet  Label
           300  c                Oven
                         o       Range

      """
    expect run_script("add outlet r c\ncommit").stdout == "committed 3\n"
    expect run_command("check db").stdout == "ok at commit 3: 1 panel, 1 circuit, 2 outlets\n"
  })
}

test "a store from the first version takes poles and sizes" with scenarios {
  with_old_store(first_version_head, first_version_log, () => {
    expect run_script("add circuit ev p 298B/300B\ncommit")
      == refusal(2, ["circuits c, ev share position 300B in panel p"])
    expect run_script("size panel p 299\ncommit")
      == refusal(2, ["circuit c at 300 is outside panel p, which has 299 spaces"])

    padding = each("", padding_lines("label circuit c Oven"))
    expect run_script("{padding}size panel p 300\nadd circuit ev p 1/3\ncommit").exit_code == 0
    lines = run_command("show db").stdout.lines()
    expect lines[0] == "Café (panel p), 300 spaces, 297 free"
    expect lines[2] == "     1/3  ev" and lines[301] == "     300  c                Oven"
  })
}

// The files that were written for five panels, when names were saved just as they were typed.
const look_alikes_head = "843604441e463265de0001184e1f0cd3311a400b6b03ff66b02c0d24db41"

const look_alikes_log = """
  c211e541614a4d61696e20686f757365c211e541624b4d61696e2020686f757365c211e541634d4d61696e20686f7573
  65e2808bc211e5416443e2808bc211e541654b204f6c64c2a06261726e20
  """

const look_alikes: List<Text> = [
  "Main  house (panel b)",
  "Main house (panel a)",
  "Main house\u{200b} (panel c)",
  " Old\u{a0}barn  (panel e)",
  "\u{200b} (panel d)",
]

// The heading of each panel that `show` prints.
fn shown(words: [Str]) -> List<Text> {
  lines = run_command("show db {shlex.join(words)}").stdout.lines()
  lines.filter(line => line.contains("(panel ")).map(line => "{line}")
}

test "a store whose names look alike keeps them, even when its log is rewritten" with scenarios {
  with_old_store(look_alikes_head, look_alikes_log, () => {
    expect shown([]) == look_alikes
    expect run_script("add circuit oven b 1\ncommit").stdout == "committed 2\n"
    expect shown([]) == look_alikes

    expect run_script(padding_lines("label circuit oven Oven") + "commit").stdout == "committed 3\n"
    expect read_file_bytes("db/log.0") is none and shown([]) == look_alikes
    expect shown(["main  HOUSE"]) == ["Main  house (panel b)"]
    expect shown(["\u{200b}"]) == ["\u{200b} (panel d)"]
  })
}

test "a name that was saved untidied is tidied when it's renamed" with scenarios {
  with_old_store(look_alikes_head, look_alikes_log, () => {
    expect run_script("rename panel b 'Main  house'\ncommit").stderr.contains("panels a, b share")
    expect run_script("rename panel e ' Old\u{a0}barn '\ncommit").stdout == "committed 2\n"
    expect shown(["old barn"]) == ["Old barn (panel e)"]
  })
}

// The files that were written for a panel, its circuit and its outlet, each with the id U+200B.
const invisible_ids_head = "843604441e463265de0001183e1f4830f670e37875e054cf6f37987b1c99"

const invisible_ids_log = """
  c211e543e2808b4150c2505a43e2808b82e4376ae182bb8045dd43e2808b820000676202a1021a1ed6d7e00140c2b05e
  43e2808b8279bc6ae143e2808b40
  """

test "a saved record whose id is invisible can be referred to, changed and deleted" with scenarios {
  with_old_store(invisible_ids_head, invisible_ids_log, () => {
    changes = """
      add circuit c ? 2
      add outlet o ?
      rename panel ? House
      size panel ? 4
      move circuit ? ? 3
      move outlet ? ?
      label circuit ? Den
      label outlet ? Lamp
      """.replace("?", "\u{200b}")
    padding = each("", padding_lines("move outlet o c"))
    expect run_script("{changes}\n{padding}commit").exit_code == 0
    expect run_command("check db").stdout == "ok at commit 2: 1 panel, 2 circuits, 2 outlets\n"

    deletes = "delete outlet ?\ndelete circuit ?\ndelete panel ?\ncommit".replace("?", "\u{200b}")
    expect run_script(deletes).exit_code == 0
    expect run_command("check db").stdout == "ok at commit 3: 0 panels, 0 circuits, 0 outlets\n"
  })
}
