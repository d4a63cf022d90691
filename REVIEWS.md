# Reviews

## 2027-01-09, at dff8aca
I found one bug, which is of speed. I found no wrong image, wrong report or panic.

### Bug: `--short-names` makes a long features file take minutes
The world has 20,000 methods, and one more that builds the names `0` to `99`. Of the 400 features, the last 200 are unused, as when one file serves several tables.

    awk 'BEGIN {
      print "controller\ncreates T\nsends digit"
      for (i = 0; i < 20000; i++) print "sends rule_" i
      print "class T\nmethod digit"
      for (i = 0; i < 100; i++) print "builds " i
      for (i = 0; i < 20000; i++) print "method rule_" i "\ncode 0102030405060708"
      print "class Spare"
      for (i = 0; i < 200; i++) print "method rule_" i "\ncode 01"
      print "end" }' > world.txt
    awk 'BEGIN {
      for (i = 0; i < 200; i++) print "feature f" i "\nstub T.rule_" i " 78"
      for (i = 0; i < 200; i++) print "feature g" i "\nstub Spare.rule_" i " 78"
      print "end" }' > spare.txt
    tmp/main strip world.txt -o long.img --features spare.txt --limit 509615
    tmp/main strip world.txt -o short.img --features spare.txt --limit 381718 --short-names

**The right answer** takes a few seconds either way, since both runs leave out the same 190 features. README.md says that fitting usually packs two or three trial images for each feature, and that `--short-names` added about a tenth to the time.

**What it did:** the first run took 1.9 s, and the second took 155 s.

It takes many features to matter. In a like world where each feature has one below it that's only reached through it, as README.md advises, 400 features took 72 s against 1.9 s. They took 3.4 s when the built names were `lamp_0` to `lamp_99`, and 13 s against 0.4 s when the image was only 73 KB. Fifty took 0.9 s, which meets the ticket that added features. Without `--short-names`, making half of the stubs 8 bytes larger than their methods took the 1.9 s to 12 s.

### For the owner to decide
README.md or NOTES.md names each of these gaps. I tried them on examples/table.txt, and each could hurt.

1. **Swapping two packed files loses the original.** After `pack` to all.img and `strip all.img -o small.img --short-names`, the slip `strip small.img -o all.img` exits with 0, and all.img goes from 350 bytes to 182. If it was the only copy, the dropped methods and now the long names are gone. Should `-o` ask for a flag before it replaces an image?
2. **With `--short-names`, a built name that's listed under `sends` breaks silently.** Change `builds lamp_1 lamp_2` to `sends lamp_1 lamp_2`. A plain strip keeps both names and their methods, so the slip does no harm. With the option, both are renamed, with exit 0, while the code still builds the old spelling. A class that code finds by its name has no way to keep that name at all. Should it?
3. **A mistyped `sends` drops live code silently.** With `sends hti` for `sends hit`, the strip exits with 0, and keeps 9 methods in place of 12. Should the report list the live messages that no class defines?
4. **One large stub can make nothing fit.** With a feature that stubs `Lamps.light:`, `--limit 225` gives 213 bytes. Add a second that stubs `Spark.tick` with 100 bytes, and it exits with 4, though the same 213 bytes would do. The ticket asked for this.
5. **Built names aren't shortened,** though the ticket renames every message. This is the open question in NOTES.md. I agree with the choice, since SPEC.md keeps those names.

### What I tried
- A separate model of the rules and the format, on 10,826 generated worlds and 63,858 strips, from both forms, with and without short names, at limits on and just under a choice's size. Names crossed the steps at 26 and 702, and some were short already, built, or keywords. The saved bytes, the choice of features, each method's fate and numbers, the feature lines, the totals and `why`'s verdict all agreed. Results survived `show` and `pack`, and a second strip changed nothing.
- Odd text and limits: byte order marks, UTF-16, stray control characters, the ends of 64 bits, misplaced lines, and a listing or an image given twice.
- A listing, a features file and a packed image, each cut at every byte. Only the loss of the last line feed was accepted.
- Links, named pipes, piping into itself, a full or closed standard output, an original moved to the output's name during a run, and two strips to one output.
- A chain of a million classes and two million methods, which stripped with short names in 5 s. I didn't go near the 4 GiB limit.
