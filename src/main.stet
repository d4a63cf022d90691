// The command line, and all of the program's input and output.
import cli
import file_changes
import io
import system
import ./compact { Plan }
import ./explain
import ./features_file { Features }
import ./fit { Fitter, Limit }
import ./image { Image, MethodId, World }
import ./listing
import ./names { Naming }
import ./outcome { Outcome }
import ./packed
import ./show
import ./strip

// Strips a saved object world down to what can run. An image may be a listing or a packed image.
type Command =
  // write a packed image of what's live, and say why each method stayed
  | strip(image: cli.File, Strip, Fitting)
  | why(image: cli.File, method: Text, Fitting)  // trace one CLASS.METHOD back to the controller
  | pack(image: cli.File, Pack)                  // write a packed image, with nothing dropped
  | show(image: cli.File)                        // print an image as a listing

data Strip {
  out: cli.File,  // where to write the stripped image
  dropped: Bool,  // also say why each of the other methods went
}

data Pack {
  out: cli.File,  // where to write the packed image
}

data Fitting {
  limit: Limit?,        // the most that the stripped image may have
  features: cli.File?,  // what may be left out to fit, most wanted first
  short_names: Bool,    // name the saved messages a, b, c and the classes A, B, C
}

fn Fitting.naming(self) -> Naming {
  if @short_names { :short } else { :long }
}

Command is cli.Cli
Strip is cli.Cli { out as "-o --out FILE" }
Pack is cli.Cli { out as "-o --out FILE" }
Fitting is cli.Cli { limit as "--limit BYTES", features as "--features FILE" }

table Trouble | exit_code: u8 {
  bad_input   | 1
  bad_request | 2
  lost_output | 3
  too_large   | 4
}

type Failure { trouble: Trouble, message: Text }

// What a command has read. `stat` tells the file from any other, even if its name changes.
data Original {
  file: cli.File,
  stat: io.Stat,
  world: World,
  packed_size: Size?,  // the bytes read, with any padding in its numbers, or none for a listing
}

fn load(file: cli.File) -> Original {
  claim if succeeds { result.world.is_well_formed() }

  (stat, contents) = {
    opened = io.open(file.path())
    (opened.stat(), opened.read_all(max_bytes: image.max_file_size))
  } catch e {
    fail Failure { trouble: :bad_request, message: e.unquoted() }
  }

  is_packed = packed.is_packed(contents)
  world = if is_packed {
    World { image: packed.decode(contents) } catch e { fail bad_input(file, "{e}") }
  } else {
    listing.read(contents) catch e { fail bad_input(file, "{e}") }
  }

  Original { file, stat, world, packed_size: if is_packed { contents.size } else { none } }
}

fn load_features(given: cli.File?, source: Image) -> Features {
  proved require source.is_well_formed()
  claim if succeeds { result.is_for(source) }
  claim if given is none { succeeds and result.names.is_empty() }

  file = given else return Features()
  contents = io.read(file.path(), max_bytes: image.max_file_size) catch e {
    fail Failure { trouble: :bad_request, message: e.unquoted() }
  }

  features_file.read(contents, source) catch e { fail bad_input(file, "{e}") }
}

// What `strip` and `why` read.
type Inputs { original: Original, features: Features }
  claim @original.world.is_well_formed() and @features.is_for(@original.world.image)

fn load_inputs(file: cli.File, fitting: Fitting) -> Inputs {
  original = load(file)
  features = load_features(fitting.features, original.world.image)
  Inputs { original, features }
}

fn bad_input(file: cli.File, reason: Str) -> Failure {
  Failure { trouble: :bad_input, message: "{file.text()}: {reason}" }
}

// Even packing loses labels and comments, so no command may replace the file that it read, or one
// that has taken that file's name since, as when an editor saves it.
fn protect(original: Original, out: cli.File) {
  if io.is_same_file(original.file.path(), out.path())
      or (io.stat(out.path()) is some(there) and there.is_same_file(original.stat)) {
    fail Failure { trouble: :bad_request, message: "{out.text()} would overwrite the original" }
  }
}

// Any listing may be somebody's only copy, and so may any file that a pipe could have come from.
fn protect_other_files(original: Original, out: cli.File) {
  there = io.stat(out.path()) else return
  if there.size == 0 { return }

  if original.stat.kind is not :file {
    message =
      "the input came through a pipe, so the old output {out.text()} has to be removed first"
    fail Failure { trouble: :bad_request, message }
  }

  // A file that can't be read may be anything.
  start = io.open(out.path()).read_exact(0, packed.magic.size) catch _ { none }
  if not (start is some(bytes) and packed.is_packed(bytes)) {
    message = "{out.text()} isn't a packed image, so it won't be replaced"
    fail Failure { trouble: :bad_request, message }
  }
}

// Whether the output has been seen to hold nothing that could be an original. It's missing or
// empty, or it has a packed image's magic bytes and can't have been the source of a pipe.
spec fn was_seen_replaceable(original: Original, out: cli.File) -> Bool {
  any io.stat(path) returned found {
    path == out.path()
      and if found is some(there) and there.size != 0 {
        original.stat.kind is :file and any io.File.read_exact(file, at, _) returned start {
          file.name == path.display() and at == 0 and start == [0x89, 'W', 'N', 'W']
        }
      }
  }
}

fn refuse_if_too_large(size: Size) {
  if size > image.max_file_size {
    message = "the image would have {size} bytes, and has to be smaller than 4 GiB"
    fail Failure { trouble: :too_large, message }
  }
}

fn save(original: Original, out: cli.File, contents: [u8]) {
  claim if succeeds {
    out.path().display() == "/dev/null" or file_changes.save_by_writer(out.path()) returned _
  }

  // A file is given all of the contents, once, and nothing else.
  claim before file_changes.Writer.add(_, written) { written == contents }
  claim file_changes.Writer.add.calls.size <= 1

  // An image of 4 GiB is refused as too large, whatever the output is.
  claim if contents.size >= 1 << 32 {
    fails Failure { trouble: :too_large, .. } and file_changes.save_by_writer never called
  }

  refuse_if_too_large(contents.size)
  if out.path().display() == "/dev/null" { return }

  {
    protect(original, out)

    // This refuses a stream or a device, which it couldn't replace whole. So does `io.save_with`,
    // but a claim can't see what that writes.
    file_changes.save_by_writer(out.path(), writer => {
      // The new file only takes the output's name if this succeeds.
      claim if succeeds { file_changes.Writer.add returned _ }
      claim if succeeds {
        after file_changes.Writer.add returned _ { was_seen_replaceable(original, out) }
      }

      writer.add(contents)

      // These come last, since a large image takes a while to write.
      protect(original, out)
      protect_other_files(original, out)
    })
  } catch io.Error(e) {
    fail Failure { trouble: :lost_output, message: e.unquoted() }
  }
}

fn print(write: fn(fn([u8]) fails io.Error) fails io.Error) {
  io.with_stdout(write) catch e {
    fail Failure { trouble: :lost_output, message: "the output is incomplete: {e.text()}" }
  }
}

// Chooses the features to leave out, and finds what's live without them.
fn decide(inputs: Inputs, fitting: Fitting) -> Outcome {
  from inputs
  claim if succeeds { identical(result.whole, inputs.original.world) }

  (original, features) = (inputs.original, inputs.features)
  fitter = Fitter(original.world.image, features, fitting.naming())
  left_out = fitter.choose(fitting.limit) catch e {
    how = if features.names.is_empty() { "" } else { " with every feature left out" }
    message = "{original.file.text()} strips to {e.size} bytes{how}, and the limit is {e.limit}"
    fail Failure { trouble: :too_large, message }
  }

  Outcome(original.world, fitter, left_out)
}

fn save_stripped(file: cli.File, options: Strip, fitting: Fitting) {
  // Success means that it's saved, and what's saved is the result of stripping what was read, with
  // stubs for the features that had to be left out, and with short names if they were asked for.
  claim if succeeds { save(out: options.out) returned _ }
  claim before save(_, _, saved) {
    any load returned loaded {
      any load_features(given, _) returned features {
        any Fitter.choose(fitter, limit) returned choice {
          identical(given, fitting.features)
            and identical(fitter.source, loaded.world.image)
            and identical(fitter.features, features)
            and (fitter.naming is :short) == fitting.short_names
            and limit == fitting.limit
            and saved == fitter.packed_without(choice)
        }
      }
    }
  }

  // Rule 9: a saved image is never over the limit.
  claim before save(_, _, saved) {
    if fitting.limit is some(limit) { saved.size <= limit.bytes }
  }

  // The totals are given the size of a packed input as it was read, and that of what was saved.
  claim before explain.totals(_, _, size_before, size_after) {
    (any save(_, _, saved) returned _ { size_after == saved.size })
      and io.File.read_all returned _
      and every io.File.read_all returned bytes {
        if packed.is_packed(bytes) { size_before == bytes.size }
      }
  }

  inputs = load_inputs(file, fitting)
  outcome = decide(inputs, fitting)
  (plan, small) = strip.keep_live(outcome.world().image, outcome.marks)
  named = names.apply(fitting.naming(), small)
  contents = packed.encode(named)

  // This comes first, so that the image is saved even if the report is piped to `head`.
  save(inputs.original, options.out, contents)
  source = inputs.original.world.image
  size_before = inputs.original.packed_size else packed.encode(source).size
  totals = explain.totals(source, named, size_before, contents.size)
  print_report(outcome, plan, options.dropped, totals)
}

fn print_report(outcome: Outcome, plan: Plan, with_dropped: Bool, totals: Str) {
  proved require plan.fits(outcome.marks.source)
  proved require every id: MethodId { plan.keeps(:method(id)) == outcome.marks.has(:method(id)) }
  claim never panics

  (world, marks) = (outcome.world(), outcome.marks)
  print(add => {
    explain.report(world, marks, plan, outcome.losses, with_dropped, line => add(line))
    explain.undefined(world, marks, line => add(line))
    explain.feature_lines(outcome.fitter.features.names, outcome.fates(), line => add(line))
    add(totals)
  })
}

fn save_packed(file: cli.File, options: Pack) {
  claim if succeeds { save(out: options.out) returned _ }
  claim before save(_, _, saved) {
    any load returned loaded {
      any packed.encode(encoded) returned bytes {
        identical(encoded, loaded.world.image) and bytes == saved
      }
    }
  }

  original = load(file)
  save(original, options.out, packed.encode(original.world.image))
}

fn why(file: cli.File, name: Str, fitting: Fitting) {
  inputs = load_inputs(file, fitting)
  id = inputs.original.world.image.find_method(name)
    else fail Failure { trouble: :bad_request, message: "{file.text()} has no method {name}" }

  outcome = decide(inputs, fitting)
  print(add => explain.why(outcome.world(), outcome.marks, outcome.losses, id, line => add(line)))
}

fn run(command: Command) {
  match command {
    :strip(file, options, fitting) => save_stripped(file, options, fitting)
    :why(file, method, fitting) => why(file, method, fitting)
    :pack(file, options) => save_packed(file, options)
    :show(file) => {
      world = load(file).world
      print(add => show.listing(world, piece => add(piece)))
    }
  }
}

fn main() -> u8 {
  // Rule 7: the only write is a whole-file save, and never to the image that was read.
  claim never uses files except [files.read, file_changes.save_by_writer, file_changes.Writer.add]
  claim never uses file_changes.save_by_writer except [save]
  claim before file_changes.save_by_writer(target, _) {
    io.open returned _
      and every io.open(original) returned _ { io.is_same_file(original, target) returned false }
  }

  // That goes by its name. This goes by the file itself, which may have been moved since.
  claim before file_changes.save_by_writer(target, _) {
    io.File.stat returned _ and every io.File.stat returned original {
      any io.stat(path) returned found {
        path == target and not (found is some(there) and there.is_same_file(original))
      }
    }
  }

  // A save is told truly whether the input is an ordinary file.
  claim before save(original, _, _) { last io.File.stat returned found and found == original.stat }

  // Rule 15: no saved image is too large to read back. `save` claims that it adds just one piece.
  claim before file_changes.Writer.add(_, written) {
    io.File.read_all returned _
      and every io.File.read_all(_, most) returned _ { written.size <= most }
  }

  // Rule 6: no file, however damaged, crashes a command.
  claim never panics

  command = cli.read<Command>("winnow") catch e { return cli.report(e) }
  run(command) catch e {
    return io.report(e.trouble.exit_code, "winnow: {system.unquoted_line(e.message)}")
  }

  0
}
