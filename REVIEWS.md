# Reviews

## 2027-01-09, at dff8aca
I found one bug, which is of speed. I found no wrong image, wrong report or panic.

### Bug: `--short-names` makes a long features file take minutes
The world has 20,000 methods, and one more that builds the names `0` to `99`. Of the 400 features, the last 200 are unused, as when one file serves several tables.

    awk 'BEGIN {
      print "controller\ncreates T\nsends digit"
      for (i = 0; i < 20000; i++) print "sends rule_" i
      print "class T\nmethod digit"
      for (i = 0; i < 100; i++) print "builds " i
      for (i = 0; i < 20000; i++) print "method rule_" i "\ncode 0102030405060708"
      print "class Spare"
      for (i = 0; i < 200; i++) print "method rule_" i "\ncode 01"
      print "end" }' > world.txt
    awk 'BEGIN {
      for (i = 0; i < 200; i++) print "feature f" i "\nstub T.rule_" i " 78"
      for (i = 0; i < 200; i++) print "feature g" i "\nstub Spare.rule_" i " 78"
      print "end" }' > spare.txt
    tmp/main strip world.txt -o long.img --features spare.txt --limit 509615
    tmp/main strip world.txt -o short.img --features spare.txt --limit 381718 --short-names

**The right answer** takes a few seconds either way, since both runs leave out the same 190 features. README.md says that fitting usually packs two or three trial images for each feature, and that `--short-names` added about a tenth to the time.

**What it did:** the first run took 1.9 s, and the second took 155 s.

It takes many features to matter. In a like world where each feature has one below it that's only reached through it, as README.md advises, 400 features took 72 s against 1.9 s. They took 3.4 s when the built names were `lamp_0` to `lamp_99`, and 13 s against 0.4 s when the image was only 73 KB. Fifty took 0.9 s, which meets the ticket that added features. Without `--short-names`, making half of the stubs 8 bytes larger than their methods took the 1.9 s to 12 s.

### For the owner to decide
README.md or NOTES.md names each of these gaps. I tried them on examples/table.txt, and each could hurt.

1. **Swapping two packed files loses the original.** After `pack` to all.img and `strip all.img -o small.img --short-names`, the slip `strip small.img -o all.img` exits with 0, and all.img goes from 350 bytes to 182. If it was the only copy, the dropped methods and now the long names are gone. Should `-o` ask for a flag before it replaces an image?
2. **With `--short-names`, a built name that's listed under `sends` breaks silently.** Change `builds lamp_1 lamp_2` to `sends lamp_1 lamp_2`. A plain strip keeps both names and their methods, so the slip does no harm. With the option, both are renamed, with exit 0, while the code still builds the old spelling. A class that code finds by its name has no way to keep that name at all. Should it?
3. **A mistyped `sends` drops live code silently.** With `sends hti` for `sends hit`, the strip exits with 0, and keeps 9 methods in place of 12. Should the report list the live messages that no class defines?
4. **One large stub can make nothing fit.** With a feature that stubs `Lamps.light:`, `--limit 225` gives 213 bytes. Add a second that stubs `Spark.tick` with 100 bytes, and it exits with 4, though the same 213 bytes would do. The ticket asked for this.
5. **Built names aren't shortened,** though the ticket renames every message. This is the open question in NOTES.md. I agree with the choice, since SPEC.md keeps those names.

### What I tried
- A separate model of the rules and the format, on 10,826 generated worlds and 63,858 strips, from both forms, with and without short names, at limits on and just under a choice's size. Names crossed the steps at 26 and 702, and some were short already, built, or keywords. The saved bytes, the choice of features, each method's fate and numbers, the feature lines, the totals and `why`'s verdict all agreed. Results survived `show` and `pack`, and a second strip changed nothing.
- Odd text and limits: byte order marks, UTF-16, stray control characters, the ends of 64 bits, misplaced lines, and a listing or an image given twice.
- A listing, a features file and a packed image, each cut at every byte. Only the loss of the last line feed was accepted.
- Links, named pipes, piping into itself, a full or closed standard output, an original moved to the output's name during a run, and two strips to one output.
- A chain of a million classes and two million methods, which stripped with short names in 5 s. I didn't go near the 4 GiB limit.

## 2027-01-09, at ede2909
I looked where the review above didn't. I found two small bugs, and neither could touch a table of a controller's size. The code hasn't changed since that review, so its bug is still open.

### Bug: near 4 GiB, the command saves an image that it can't read
This image is the largest that's allowed. It has a chain of 27 classes with one-character names, and one object with a great deal of data. Stripping it takes 16 GB of memory.

    python3 - <<'END'
    import zlib
    b = b'\x89WNW\1\0\x1b\0\1'
    for i, c in enumerate(b'abcdefghijklmnopqrstuvwxyz0'): b += bytes([1, c, i, 0])
    b += b'\x1a\0\xfd\xfe\xff\xff\x0f' + bytes(2**32 - 131) + b'\1\4'
    open('max.img', 'wb').write(b + zlib.crc32(b).to_bytes(4, 'little'))
    END
    tmp/main strip max.img -o out.img --short-names
    tmp/main show out.img

**The right answer** is to refuse the strip, or to read its result. The ticket and rule 12 say that every command reads an image with short names.

**What it did:** `strip` exited with 0 and printed `bytes     4294967295 -> 4294967296`. Then `show` exited with 2, and said `out.img: it's too large`.

`pack` does the same with no option. Given a 2.2 GB listing whose controller sends message number 262,144 about 1.07 billion times, it exited with 0 and saved 4,297,986,069 bytes, which `show` refused.

### Bug: the size before the arrow isn't always the packed input's
This empty image has 29 bytes, since its numbers are padded to four bytes, as another tool might write them. The format doesn't forbid that, and every command accepts it.

    python3 - <<'END'
    import zlib
    b = b'\x89WNW\1' + b'\x80\x80\x80\0' * 5
    open('padded.img', 'wb').write(b + zlib.crc32(b).to_bytes(4, 'little'))
    END
    tmp/main strip padded.img -o out.img

**The right answer** is `bytes     29 -> 14`, or to refuse the image. The ticket says that the figure before the arrow is the input's.

**What it did:** it printed `bytes     14 -> 14`. So an input can look as if it fits the controller already when it doesn't. The saved image and its size were right, and winnow never writes padded numbers itself.

### For the owner to decide
README.md or NOTES.md names each of these gaps, and the list above doesn't. I tried them on examples/table.txt, and each exits with 0 and no warning.

6. **Commenting out just a `method` line changes a live method.** With `// method lamp_test`, that method's list and code are added to `Lamps.lamp_2`, whose saved code goes from 4 bytes to 9. Should a list line be refused once its method has code?
7. **A `builds` line that's unfinished drops the methods that it was there to keep.** With `builds` alone, or the prefix `builds lamp_`, both lamp methods go. A list of live messages that no class defines, as in 3, would show the prefix. Should an empty `builds` be refused?
8. **A feature that's listed above the one it's reached through can be lost, and is then called `unused`.** List `score` (stub `Table.add_score:`) above `bumpers` (stub `Bumper.hit`), with `--limit 243`. The image has neither, at 205 bytes, and the report says `feature score: unused`. In the other order, `bumpers` stays, at 243 bytes. Should a feature whose methods are `lost` be called lost too?
9. **A handler for messages that aren't understood goes** unless it's listed under `sends`. An added `Object.doesNotUnderstand:` was dropped, which the report only mentions with `--dropped`.

### What I tried
- **The wording, which the last review didn't check.** A new, separate model ran on 87,508 generated worlds with features and a limit, half with short names, from both forms and with stubs larger and smaller than their methods. All 1.1 million method lines had true reasons. In 342,261 answers from `why`, each step was true and rested on earlier ones, none was spare, and they agreed with the report. The saved bytes and the feature lines agreed too.
- **Packed images that winnow didn't write:** 15,000 damaged ones with correct checksums, and numbers at and past 64 bits. Each was refused, or survived `show`, `pack` and `strip`.
- **The limit.** An image of 4 GiB less a byte came through `pack` and a plain `strip` unchanged, in 20 s or less. An endless input was refused.
- **Large shapes:** 1,500 classes that each override 1,500 methods, with all 2.25 million in the features file; a `why` of four million lines; 500,000 subclasses that each override one method; a million built names that are all short already; and a line of 100 MB. None took over 6 s. Fifty features, arranged to provoke the earlier bug on 20,000 methods, took 3.8 s.
- **Failing saves:** a file size limit, running out of memory, and 60 runs that were sent a signal once the save had begun, of which 17 died. The output was always the old image or the new one, and the next save removed the temporary file.
- **The command line and paths:** repeated, joined and misspelled options, odd limits, arguments in the wrong place, both inputs through one pipe, and the order of errors. Outputs with odd or 255-byte names, through dangling or looping links, and through `..` after a link. I ran as root, so I couldn't try files that may not be read or written.
