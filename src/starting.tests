// Scenes about starting with records and an archive that may not belong together.
import file_details
import random
import server/scenarios {
  main_host, read_file, run_command, send_sigterm, start, start_command, write_file,
}
import ./clients {
  address, connect, due, files_in, has_folder, museum, reconnect, rename, scan, tokens, upload,
  upload_trex, with_server,
}
import ./main

with scenarios

fn archive_contents() -> List<(Text, List<u8>)> {
  files = main_host().edit_disk((edit disk) => disk.files.map((path, bytes) => (path, bytes)))
  files.filter(((path, _)) => path.starts_with("archive"))
}

// Starts the server with these records, and returns whether it refused, in the way that it should.
fn is_refused(data: Str) -> Bool {
  before = archive_contents()
  server = start_command("DATA={data} --listen {address}")
  exit_code = server.wait_for_exit(10s) else {
    expect server.stdout().contains("listening")
    server.signal(:term)
    expect server.wait_for_exit(10s) == 0
    return false
  }

  expect exit_code == 2 and server.stdout() == ""
  expect server.stderr().contains("DATA") and server.stderr().contains("ARCHIVE")
  expect archive_contents() == before
  true
}

test "a mistyped DATA is refused, however often it's tried" {
  with_server(() => {
    upload_trex()
    send_sigterm()
    for _ in 0..2 { expect is_refused("mistyped") }
    expect files_in("trex@1") == ["skull", "spine", "tail"]

    start([])
    reconnect()
    expect museum("STATUS trex") == "OK complete 1 0 3 {due}"
  })
}

test "a server with no records starts on an archive that has no scans" {
  with_server(() => {
    send_sigterm()
    for path in ["lost+found/1", "notes.txt"] { write_file("archive/{path}", "") }
    expect not is_refused("new")
  })
}

test "a missing archive is refused and isn't made again, but an empty one is accepted" {
  with_server(() => {
    upload_trex(2)
    send_sigterm()
    rename("archive", "aside")
    expect is_refused("data") and not has_folder("archive")

    rename("aside", "archive")
    start([])
    reconnect()
    expect upload("trex 1 2", "tail") == "OK complete"

    send_sigterm()
    rename("archive/trex@1", "trex@1")
    start([])
    reconnect()
    expect museum("STATUS trex") == "OK complete 1 0 3 {due}"
  })
}

test "any scan on record needs the archive's folder, even one with no piece, but a drive doesn't" {
  with_server(() => {
    has_scan = each(true, false)
    expect museum(if has_scan { scan("trex", 1, due, ["skull"]) } else { "DRIVE van 1 1" }) == "OK"
    send_sigterm()
    rename("archive", "aside")
    if has_scan and each(false, true) { write_file("archive", "not a folder") }
    expect is_refused("data") == has_scan and has_folder("archive") != has_scan
  })
}

fn bones_in(folder: Str) -> Text {
  List.filled_by(3, index => read_file("{folder}/000{index}") else "?").join("")
}

test "ARCHIVE may name another folder, or a link to it" {
  with_server(settings: ["ARCHIVE=vault"], () => {
    upload_trex()
    expect bones_in("vault/trex@1") == "skullspinetail"
    send_sigterm()
    main_host().run_function(() => {
      file_details.make_symlink("vault", "shelf") catch e { panic("{e}") }
    })

    start(["ARCHIVE=shelf"])
    reconnect()
    expect museum(scan("trex", 2, due, ["skull", "spine", "tail"])) == "OK"
    expect museum("STATUS trex") == "OK complete 2 0 3 {due}"
    expect bones_in("vault/trex@2") == "skullspinetail" and not has_folder("archive")
  })
}

test "DATA_THERE is refused until a start without it has made the store" {
  scenarios.run(main.main, autostart: false, settings: [tokens, "--listen", address], () => {
    for _ in 0..2 {
      expect run_command("DATA_THERE=1 --listen {address}").exit_code == 2
    }

    start([])
    send_sigterm()
    start(["DATA_THERE=1"])
    connect("museum")
    expect museum("NEXT 1") == "OK 0"
  })
}

test "a second server can't use the same records, and the first goes on" {
  with_server(() => {
    upload_trex(0)
    expect run_command("--listen 127.0.0.1:8091").exit_code == 3
    expect upload("trex 1 0", "skull") == "OK received"
  })
}

fn draw_specimen(edit rng: random.Rng) -> Text {
  letters = "az09-_."
  var name = ""
  for at in 0..[1, 2, 5, 64][rng.below(4)] {
    name.push(letters[rng.below(if at == 0 { 6 } else { 7 })])
  }

  name
}

// No scan's folder could have one of these names.
const strays: List<Text> = [
  "trex", "trex@", "@1", "trex@0", "trex@-1", "trex@+1", "trex@home", "trex@1.tar", ".trex@1",
  "a@b@1", "café",
]

test "records with no scan are refused just if the archive has a scan, whatever its name" (
  seed: u64,
) {
  with_server(() => {
    var rng = random.new(seed)
    (specimen, number) = (draw_specimen(edit rng), [1, 10, 999_999_999_999_999_999][rng.below(3)])
    expect museum(scan(specimen, number, due, ["skull"])) == "OK"

    // These records aren't new, or empty, but they have no scan.
    start(["DATA=other"])
    reconnect()
    expect museum("DRIVE van 100 1") == "OK"

    start(["DATA=data"])
    reconnect()
    for stray in strays {
      if rng.below(2) == 0 { write_file("archive/{stray}/0000", "") }
    }

    entry = ["nothing", "a scan", "an empty folder", "a file"][rng.below(4)]
    if entry == "a scan" {
      expect upload("{specimen} {number} 0", "skull") == "OK complete"
    }

    if entry == "an empty folder" {
      expect upload("{specimen} {number} 0", "skill") == "ERR corrupt"
    }

    if entry == "a file" { write_file("archive/{specimen}@{number}", "") }

    send_sigterm()
    for data in ["new", "other"] { expect is_refused(data) == (entry != "nothing") }
    expect not is_refused("data")
  })
}
