// Rule 7: what `-o` may replace, and that an image is saved whole or not at all.
import file_details
import io
import random
import sim
import server/scenarios {
  CommandResult, check_all_or_nothing, check_concurrent, main_host, read_file_bytes, run_command,
  write_file,
}
import ../image
import ../listing
import ../main { refused, with_sample, with_tool }
import ../packed
import ./samples { earlier_image, example, magic_bytes, showy, table_listing }

fn not_packed(out: Str) -> CommandResult {
  refused(2, "{out} isn't a packed image, so it won't be replaced")
}

fn piped(out: Str) -> CommandResult {
  refused(2, "the input came through a pipe, so the old output {out} has to be removed first")
}

test "the original is never overwritten" with scenarios {
  command = each("pack", "strip")
  with_sample(example, () => {
    expect run_command("{command} table.txt -o ./table.txt")
      == refused(2, "./table.txt would overwrite the original")
    expect read_file_bytes("table.txt") == table_listing.bytes
  })
}

test "a listing survives when the two names are swapped" with scenarios {
  command = each("pack", "strip")
  with_sample(example, () => {
    expect run_command("strip table.txt -o small.img").exit_code == 0
    expect run_command("{command} small.img -o table.txt") == not_packed("table.txt")
    expect read_file_bytes("table.txt") == table_listing.bytes
  })
}

test "-o replaces neither the features file nor the original" with scenarios {
  with_sample(showy, () => {
    command = "strip table.txt --features spare.txt --limit 112"
    expect run_command("{command} -o spare.txt") == not_packed("spare.txt")
    expect run_command("{command} -o table.txt")
      == refused(2, "table.txt would overwrite the original")
    expect read_file_bytes("spare.txt") == showy.features.bytes
    expect read_file_bytes("table.txt") == showy.listing.bytes
  })
}

// A simulated command can't open its standard input by name, so a device stands for the pipe.
table Source | path: Str {
  listing    | "table.txt"
  packed     | "full.img"
  stream     | "/dev/stream"
}

// The file that's already at the output's name begins with some of the magic bytes, or with a
// listing.
type OldStart = magic(MagicSize) | listing
type MagicSize = Int where 0 <= it <= 4

test "-o replaces just an empty file, or a packed image that can't be the input" (
  start: OldStart,
  rest: List<u8>,
  source: Source,
  is_strip: Bool,
  is_linked: Bool,
) with scenarios {
  earlier = match start {
    :magic(size) => concat([magic_bytes[..size], rest])
    :listing => concat([table_listing, rest])
  }

  command = if is_strip { "strip" } else { "pack" }
  out = if is_linked { "link" } else { "old" }
  with_sample(example, () => {
    expect run_command("pack table.txt -o full.img") == CommandResult {}
    write_file("/dev/stream", table_listing)
    write_file("old", earlier)
    main_host().run_function(() => file_details.make_symlink("old", "link"))
    fresh = run_command("{command} {source.path} -o fresh")
    expect fresh.exit_code == 0

    names = main_host().run_function(() => io.list_names("."))
    ended = run_command("{command} {source.path} -o {out}")
    expect main_host().run_function(() => io.list_names(".")) == names
    if earlier.is_empty() or (source != :stream and earlier.starts_with(magic_bytes)) {
      expect ended == fresh and read_file_bytes("old") == read_file_bytes("fresh")
    } else {
      expect read_file_bytes("old") == earlier
      expect ended == if source == :stream { piped(out) } else { not_packed(out) }
    }
  })
}

test "an output that can't be read is only replaced if it's empty" with scenarios {
  with_sample(example, () => {
    write_file("full", earlier_image)
    write_file("empty", "")
    main_host().run_function(() => {
      file_details.chmod("full", 0o200)
      file_details.chmod("empty", 0o200)
    })

    expect run_command("pack table.txt -o full") == not_packed("full")
    expect read_file_bytes("full") == earlier_image
    expect run_command("pack table.txt -o empty") == CommandResult {}
  })
}

test "an output that can't be saved says so, whatever it holds" with scenarios {
  source = each("table.txt", "/dev/stream")
  with_sample(example, () => {
    write_file("/dev/stream", table_listing)
    write_file("locked.txt", table_listing)
    write_file("folder/notes.txt", "")
    main_host().run_function(() => file_details.chmod("locked.txt", 0o444))
    expect run_command("pack {source} -o locked.txt") == refused(3, "locked.txt: access is denied")
    expect run_command("pack {source} -o folder") == refused(3, "folder: it's a folder")
  })
}

test "the original is safe if it's moved to the output's name while it's stripped" with scenarios {
  with_sample(example, () => {
    // By its fourth file operation, the command has the original open.
    (ended, _) = sim.pause_at_file_operation(
      4,
      1m,
      () => run_command("strip table.txt -o out"),
      _ => main_host().run_function(() => io.rename("table.txt", "out")),
    )

    expect ended == refused(2, "out would overwrite the original")
    expect read_file_bytes("out") == table_listing.bytes
  })
}

// What another program may do to the original, and the output that the command was given.
table Meddling    | out: Str {
  moves           | "new"
  moves_over      | "old"
  links           | "new"
  moves_and_links | "new"
  saves_again     | "table.txt"
}

fn meddle(meddling: Meddling, original: [u8]) {
  match meddling {
    :moves => io.rename("table.txt", "new")
    :moves_over => io.rename("table.txt", "old")
    :links => file_details.make_symlink("table.txt", "new")
    :moves_and_links => {
      io.rename("table.txt", "aside")
      file_details.make_symlink("aside", "new")
    }
    :saves_again => io.save("table.txt", original)
  }
}

test "wherever the original goes before the new file is begun, it survives" with scenarios {
  (command, meddling, operation) = (each("pack", "strip"), each(Meddling.all), each(1..=40))

  // Only its identity tells a packed original from an old output.
  original = if each(false, true) {
    packed.encode(listing.read(table_listing).image)
  } else {
    copy table_listing.bytes
  }

  with_tool(() => {
    write_file("old", earlier_image)
    write_file("table.txt", original)
    names = main_host().run_function(() => io.list_names("."))
    (_, was_in_time) = sim.pause_at_file_operation(
      operation,
      1m,
      () => run_command("{command} table.txt -o {meddling.out}"),
      _ => main_host().run_function(() => {
        // Once there's another file, the next operation may be the rename, which nothing can stop.
        is_in_time = io.list_names(".") == names
        if is_in_time { meddle(meddling, original) }
        is_in_time
      }),
    )

    if operation == 1 { expect was_in_time == true }
    if operation == 40 { expect was_in_time is none }  // So no operation was left out.
    expect ["table.txt", "new", "old", "aside"].any(name => read_file_bytes(name) == original)
  })
}

test "an image of several megabytes is saved byte for byte" with scenarios {
  command = each("pack", "strip")
  var rng = random.new(1), source = image.Image { roots: [:uses(image.ObjectId(0))] }
  source.classes.push(image.Class { name: "A", parent: none })
  source.objects.push(image.Object { class: image.ClassId(0) })
  source.slots.end_row()
  source.data.extend(rng.bytes(3_000_000))
  source.data.end_row()
  with_tool(() => {
    write_file("full.img", packed.encode(source))
    expect run_command("{command} full.img -o out").exit_code == 0
    expect read_file_bytes("out") == read_file_bytes("full.img")
  })
}

test "whatever fails, the output is the old file or the new one" with scenarios {
  command = each("pack", "strip")
  with_sample(example, () => {
    write_file("out", earlier_image)
    check_all_or_nothing("{command} table.txt -o out")
  })
}

table Concurrent | arguments: Str {
  strip          | "strip table.txt -o out"
  pack           | "pack table.txt -o out"
  show           | "show out"
}

test "two commands at once act as if one ran after the other" (
  first: Concurrent,
  second: Concurrent,
) with scenarios {
  with_sample(example, () => check_concurrent(first.arguments, second.arguments))
}
