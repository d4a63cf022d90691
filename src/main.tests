// These tests run the real main on a simulated machine.
import file_details
import io
import random
import server/scenarios {
  CommandResult, check_all_or_nothing, check_concurrent, main_host, read_file_bytes, run_command,
  start_command, write_file,
}
import sim
import system { FakeDisk, FakeEnv }
import tasks
import ./model

const table_listing: [u8] = embed "../examples/table.txt"

fn with_tool(scene: fn()) {
  scenarios.run(main, autostart: false, () => {
    write_file("table.txt", table_listing)
    scene()
  })
}

fn refused(exit_code: Int, message: Str) -> CommandResult {
  CommandResult { exit_code, stderr: "winnow: {message}\n" }
}

const table_report: Str = embed "../examples/table.report.txt"

test "strip says why each method stayed, and on request why the others went" with scenarios {
  with_tool(() => {
    expect run_command("strip table.txt -o small.img --dropped")
      == CommandResult { stdout: table_report }
    expect run_command("strip table.txt -o small.img").stdout.lines()
      == table_report.lines().filter(line => not line.starts_with("dropped"))
  })
}

test "a listing and its packed image strip to the same small image" with scenarios {
  with_tool(() => {
    expect run_command("strip table.txt -o first.img").exit_code == 0
    expect run_command("pack table.txt -o full.img").exit_code == 0
    expect run_command("strip full.img -o second.img").stdout.contains("@1 holds #reset")
    expect read_file_bytes("second.img") == read_file_bytes("first.img")

    shown = run_command("show second.img").stdout
    expect shown.contains("class Bumper < Device") and not shown.contains("Magnet")
    expect read_file_bytes("second.img")?.size == 247
  })
}

test "the totals are those of the file that was read and the one that was saved" with scenarios {
  with_tool(
    () => for seed in 40..50 {
      source = model.random_image(seed)
      original = packed.encode(source)
      write_file("full.img", original)
      lines = run_command("strip full.img -o small.img").stdout.lines().map(line => "{line}")
      saved = read_file_bytes("small.img") else panic("nothing was saved")
      (small, live) = (packed.decode(saved), model.live_in(source))
      expect small.methods.size == live.methods.size and small.objects.size == live.objects.size
      expect lines[small.methods.size..] == [
        "methods   {source.methods.size} -> {small.methods.size}",
        "classes   {source.classes.size} -> {small.classes.size}",
        "objects   {source.objects.size} -> {small.objects.size}",
        "messages  {source.messages.size} -> {small.messages.size}",
        "bytes     {original.size} -> {saved.size}",
      ]
    }
  )
}

test "an image of several megabytes is saved byte for byte" with scenarios {
  command = each("pack", "strip")
  var rng = random.new(1), source = image.Image { roots: [:uses(image.ObjectId(0))] }
  source.classes.push(image.Class { name: "A", parent: none })
  source.objects.push(image.Object { class: image.ClassId(0) })
  source.slots.end_row()
  source.data.extend(rng.bytes(3_000_000))
  source.data.end_row()
  with_tool(() => {
    write_file("full.img", packed.encode(source))
    expect run_command("{command} full.img -o out").exit_code == 0
    expect read_file_bytes("out") == read_file_bytes("full.img")
  })
}

test "why traces a method back to the controller" with scenarios {
  with_tool(() => {
    expect run_command("why table.txt Device.off").stdout == """
      Device.off is kept:
        the controller uses @table
        @table holds @left_bumper
        @table holds #reset
        @left_bumper is an instance of Bumper
        Bumper answers #reset with Bumper.reset
        Bumper.reset calls Device.reset
        Device.reset sends #off
        Bumper answers #off with Device.off

      """
    expect run_command("why table.txt Device.hit") == CommandResult {
      stdout: "Device.hit is dropped: it's overridden for every live receiver\n",
    }

    expect run_command("why table.txt Bumper.off")
      == refused(2, "table.txt has no method Bumper.off")
  })
}

test "what show prints packs to the same bytes" with scenarios {
  with_tool(() => {
    expect run_command("pack table.txt -o first.img") == CommandResult {}
    write_file("shown.txt", run_command("show first.img").stdout)
    expect run_command("pack shown.txt -o second.img") == CommandResult {}
    expect read_file_bytes("second.img") == read_file_bytes("first.img")
  })
}

test "a bad image is refused, and nothing is written" with scenarios {
  with_tool(() => {
    write_file("bad.txt", "controller\n  creates Ghost\nend\n")
    expect run_command("pack bad.txt -o out")
      == refused(1, "bad.txt: line 2: there's no class Ghost")
    write_file("bad.img", [0x89, 'W', 'N', 'W', 1, 0, 0, 0, 0, 0])
    expect run_command("pack bad.img -o out")
      == refused(1, "bad.img: byte 6: the checksum is wrong, so the file is damaged or cut short")
    expect run_command("pack gone -o out") == refused(2, "gone: no such file or folder")
    expect read_file_bytes("out") is none
  })
}

// Without its last lines, Bumper would seem to inherit Device's `hit`.
const cut_listing = """
  controller
    creates Bumper
    sends hit
  class Device
    method hit
      code 01
  class Bumper < Device

  """

test "a listing that's cut short is refused by every command" with scenarios {
  command =
    each("strip cut.txt -o out", "pack cut.txt -o out", "show cut.txt", "why cut.txt Device.hit")
  with_tool(() => {
    write_file("cut.txt", cut_listing)
    expect run_command(command)
      == refused(1, "cut.txt: line 7: the listing has no 'end' line and may be cut short")
    expect read_file_bytes("out") is none
  })
}

const whole_listing = cut_listing + "  method hit\n    code 02 03\nend\n"

test "a small listing is stripped over an empty file, and packed over that" with scenarios {
  with_tool(() => {
    write_file("table.txt", whole_listing)
    write_file("small.img", "")
    expect run_command("strip table.txt -o small.img") == CommandResult {
      stdout: """
        kept Bumper.hit (1 -> 0): the controller sends #hit, and the controller creates Bumper
        methods   2 -> 1
        classes   2 -> 2
        objects   0 -> 0
        messages  1 -> 1
        bytes     47 -> 43

        """,
    }

    expect run_command("pack table.txt -o small.img") == CommandResult {}
    expect run_command("show small.img").stdout == """
      messages hit

      controller
        creates Bumper
        sends hit

      class Device
        method hit
          code 01

      class Bumper < Device
        method hit
          code 0203

      end

      """
  })
}

test "a class after the end is refused with its line" with scenarios {
  with_tool(() => {
    write_file("more.txt", whole_listing + "// one more\nclass Magnet < Device\nend\n")
    expect run_command("show more.txt")
      == refused(1, "more.txt: line 12: only comments may follow the 'end' line")
  })
}

test "end is still a good name" with scenarios {
  with_tool(() => {
    write_file(
      "ends.txt",
      "controller\r\n  uses end\r\n  sends end\r\nclass end\r\n  method end\r\n"
        + "object end end\r\n  end\r\n\r\n// saved on Friday",
    )
    expect run_command("show ends.txt").stdout == """
      messages end

      controller
        uses end
        sends end

      class end
        method end

      object end end

      end

      """
  })
}

test "the original is never overwritten" with scenarios {
  command = each("pack", "strip")
  with_tool(() => {
    expect run_command("{command} table.txt -o ./table.txt")
      == refused(2, "./table.txt would overwrite the original")
    expect read_file_bytes("table.txt") == table_listing
  })
}

fn not_packed(out: Str) -> CommandResult {
  refused(2, "{out} isn't a packed image, so it won't be replaced")
}

fn piped(out: Str) -> CommandResult {
  refused(2, "the input came through a pipe, so the old output {out} has to be removed first")
}

test "a listing survives when the two names are swapped" with scenarios {
  command = each("pack", "strip")
  with_tool(() => {
    expect run_command("strip table.txt -o small.img").exit_code == 0
    expect run_command("{command} small.img -o table.txt") == not_packed("table.txt")
    expect read_file_bytes("table.txt") == table_listing
  })
}

const mark_bytes: List<u8> = [0x89, 'W', 'N', 'W']
const earlier_image: List<u8> = concat([mark_bytes, "an earlier image"])

// A simulated command can't open its standard input by name, so a device stands for the pipe.
table Source | path: Str {
  listing    | "table.txt"
  packed     | "full.img"
  stream     | "/dev/stream"
}

// The file that's already at the output's name begins with some of the mark, or with a listing.
type OldStart = mark(MarkSize) | listing
type MarkSize = Int where 0 <= it <= 4

test "-o replaces just an empty file, or a packed image that can't be the input" (
  start: OldStart,
  rest: List<u8>,
  source: Source,
  is_strip: Bool,
  is_linked: Bool,
) with scenarios {
  earlier = match start {
    :mark(size) => concat([mark_bytes[..size], rest])
    :listing => concat([table_listing, rest])
  }

  command = if is_strip { "strip" } else { "pack" }
  out = if is_linked { "link" } else { "old" }
  with_tool(() => {
    expect run_command("pack table.txt -o full.img") == CommandResult {}
    write_file("/dev/stream", table_listing)
    write_file("old", earlier)
    main_host().run_function(() => file_details.make_symlink("old", "link"))
    fresh = run_command("{command} {source.path} -o fresh")
    expect fresh.exit_code == 0

    names = main_host().run_function(() => io.list_names("."))
    ended = run_command("{command} {source.path} -o {out}")
    expect main_host().run_function(() => io.list_names(".")) == names
    if earlier.is_empty() or (source != :stream and earlier.starts_with(mark_bytes)) {
      expect ended == fresh and read_file_bytes("old") == read_file_bytes("fresh")
    } else {
      expect read_file_bytes("old") == earlier
      expect ended == if source == :stream { piped(out) } else { not_packed(out) }
    }
  })
}

test "an output that can't be read is only replaced if it's empty" with scenarios {
  with_tool(() => {
    write_file("full", earlier_image)
    write_file("empty", "")
    main_host().run_function(() => {
      file_details.chmod("full", 0o200)
      file_details.chmod("empty", 0o200)
    })

    expect run_command("pack table.txt -o full") == not_packed("full")
    expect read_file_bytes("full") == earlier_image
    expect run_command("pack table.txt -o empty") == CommandResult {}
  })
}

test "an output that can't be saved says so, whatever it holds" with scenarios {
  source = each("table.txt", "/dev/stream")
  with_tool(() => {
    write_file("/dev/stream", table_listing)
    write_file("locked.txt", table_listing)
    write_file("folder/notes.txt", "")
    main_host().run_function(() => file_details.chmod("locked.txt", 0o444))
    expect run_command("pack {source} -o locked.txt") == refused(3, "locked.txt: access is denied")
    expect run_command("pack {source} -o folder") == refused(3, "folder: it's a folder")
  })
}

test "the original is safe if it's moved to the output's name while it's stripped" with scenarios {
  with_tool(() => {
    // By its fourth file operation, the command has the original open.
    (ended, _) = sim.pause_at_file_operation(
      4,
      1m,
      () => run_command("strip table.txt -o out"),
      _ => main_host().run_function(() => io.rename("table.txt", "out")),
    )

    expect ended == refused(2, "out would overwrite the original")
    expect read_file_bytes("out") == table_listing
  })
}

// What another program may do to the original, and the output that the command was given.
table Meddling    | out: Str {
  moves           | "new"
  moves_over      | "old"
  links           | "new"
  moves_and_links | "new"
  saves_again     | "table.txt"
}

fn meddle(meddling: Meddling, original: [u8]) {
  match meddling {
    :moves => io.rename("table.txt", "new")
    :moves_over => io.rename("table.txt", "old")
    :links => file_details.make_symlink("table.txt", "new")
    :moves_and_links => {
      io.rename("table.txt", "aside")
      file_details.make_symlink("aside", "new")
    }
    :saves_again => io.save("table.txt", original)
  }
}

test "wherever the original goes before the new file is begun, it survives" with scenarios {
  (command, meddling, operation) = (each("pack", "strip"), each(Meddling.all), each(1..=40))

  // Only its identity tells a packed original from an old output.
  original = if each(false, true) {
    packed.encode(listing.read(table_listing).image)
  } else {
    copy table_listing
  }

  with_tool(() => {
    write_file("old", earlier_image)
    write_file("table.txt", original)
    names = main_host().run_function(() => io.list_names("."))
    (_, was_in_time) = sim.pause_at_file_operation(
      operation,
      1m,
      () => run_command("{command} table.txt -o {meddling.out}"),
      _ => main_host().run_function(() => {
        // Once there's another file, the next operation may be the rename, which nothing can stop.
        is_in_time = io.list_names(".") == names
        if is_in_time { meddle(meddling, original) }
        is_in_time
      }),
    )

    if operation == 1 { expect was_in_time == true }
    if operation == 40 { expect was_in_time is none }  // So no operation was left out.
    expect ["table.txt", "new", "old", "aside"].any(name => read_file_bytes(name) == original)
  })
}

test "whatever fails, the output is the old file or the new one" with scenarios {
  command = each("pack", "strip")
  with_tool(() => {
    write_file("out", earlier_image)
    check_all_or_nothing("{command} table.txt -o out")
  })
}

table Concurrent | arguments: Str {
  strip          | "strip table.txt -o out"
  pack           | "pack table.txt -o out"
  show           | "show out"
}

test "two commands at once act as if one ran after the other" (
  first: Concurrent,
  second: Concurrent,
) with scenarios {
  with_tool(() => check_concurrent(first.arguments, second.arguments))
}

test "a reader that goes away ends the tool with 141" with scenarios {
  with_tool(() => {
    process = start_command("show table.txt")
    process.close_output()
    expect process.wait_for_exit(1m) == 141
  })
}

// Standard output that only counts its bytes.
type Meter { size: Int = 0 }

Meter is Stdout {
  fn write(edit self, data: [u8]) { @size += data.size }
  fn flush(self) -> Stdout.flush { :done }
  fn write_unbuffered(edit self, data: [u8], _more_ms: Int) -> Stdout.write_unbuffered {
    @size += data.size
    :done
  }
}

// Runs a command on the file "in" with 8 MB of memory, and returns how many bytes it printed.
fn printed_in_8_mb(arguments: Str, file: [u8]) -> Int {
  tasks.isolated(limits: tasks.Limits { memory: 8 << 20 }, () => {
    var disk = FakeDisk.new(), meter = Meter {}
    disk.files["in"] = file
    env = FakeEnv { arguments: arguments.words().map(word => "{word}") }
    with Env = take env, Stdout = edit meter, Fs, Disk, FileInfo, FileControl = take disk {
      expect main() == 0
    }

    meter.size
  })
}

test "a small image with a long listing is shown in little memory" {
  source = image.Image {
    messages: ["m".repeat(10_000)],
    roots: List.filled(10_000, :sends(image.MessageId(0))),
  }

  expect printed_in_8_mb("show in", packed.encode(source)) > 100_000_000
}

// An image of under 200 KB, which uses a long name 4,000 times in each way that there is.
fn wordy_image() -> image.Image {
  var text = "messages long\nclass Long\nmethod long\n", rest = ""
  for i in 0..4000 {
    text.add("method m{i + 1}\ncalls Long.m{i}\nmethod dropped{i}\n")
    rest.add("controller\nsends long\nbuilds long\ncreates Long\ncalls Long.long\n")
    rest.add("class C{i} < Long\nobject {i} Long\n")
  }

  text.add("method m0\n{rest}slots{" #long".repeat(4000)}\ncontroller\ncalls Long.m4000\nend")
  var source = listing.read(text).image
  source.messages[0] = "m".repeat(5000)
  source.classes[0].name = "C".repeat(5000)
  source
}

test "no command's memory grows with how much it prints" {
  source = wordy_image()
  file = packed.encode(source)
  command = each("show in", "strip in -o out --dropped", "why in {source.classes[0].name}.m0")
  expect file.size < 200_000 and printed_in_8_mb(command, file) > 40_000_000
}

test "the stripped image may be as large as the limit" with scenarios {
  limit = each("247", "0248", "9223372036854775808", "9".repeat(40))
  with_tool(() => {
    expect run_command("strip table.txt -o small.img --dropped --limit {limit}")
      == CommandResult { stdout: table_report }
    expect run_command("why table.txt Device.off --limit {limit}")
      == run_command("why table.txt Device.off")
  })
}

test "an image over the limit is refused ahead of any trouble with the output" with scenarios {
  limit = each(0, 246)
  command = each(
    "why table.txt Device.off",
    "strip table.txt -o new",
    "strip table.txt -o old",
    "strip table.txt -o table.txt",
    "strip table.txt -o no/folder",
    "strip table.txt -o /dev/null",
  )
  with_tool(() => {
    write_file("old", earlier_image)
    expect run_command("{command} --limit {limit}")
      == refused(4, "table.txt strips to 247 bytes, and the limit is {limit}")
    expect read_file_bytes("old") == earlier_image and read_file_bytes("new") is none
  })
}

test "a limit is a whole number, 0 or more" with scenarios {
  limit =
    each("", "-1", "+300", "300.0", "3e2", "64K", "0x200", "65,536", "1_000", "9".repeat(40) + "x")
  command = each("strip table.txt -o out", "why table.txt Device.off")
  with_tool(() => {
    ended = run_command("{command} --limit={limit}")
    expect ended.exit_code == 2 and ended.stderr.contains("--limit has to be a whole number")
    expect ended.stdout == "" and read_file_bytes("out") is none
  })
}
