# Notes

## Open questions
None.

## Rules that must always hold
1. Every live class answers every live message with the same method as before, including inherited ones, or with that method's stub if its feature is left out.
2. A method stays only if a live object could receive it and live code could ask for it, or if live code calls it explicitly. So one that's overridden for all live receivers goes, unless it's called.
3. Every name that live code says it may build at run time stays, with its spelling and its methods, even with `--short-names`.
4. Renumbering never changes what anything refers to, and never touches code or data.
5. Each method that stays has a true explanation, which leads back to the controller.
6. A damaged image is refused, and never crashes the command.
7. `-o` never replaces a listing, nor my original, however that reached the command. I never get half of a new image: what's saved is the whole of it, byte for byte.
8. A listing or a features file that's cut at any byte is either refused or gives just what the whole one gives.
9. A saved image is never over `--limit`, and no feature is left out that could go back alone and still fit.
10. Only a left-out feature's methods are altered. Each becomes a stub, with the given code and an empty list, and rules 2 to 5 apply as if it had always been one.
11. With the same features left out, `--short-names` changes nothing but names. The same things stay, with the same numbers, lists, slots, code and data.
12. An image with short names is a good image, which every command reads like any other.
13. The report names every live message that no class defines, and no other message, as `undefined`.
14. A feature is never called `unused` if one of its methods would stay with nothing left out.
15. No saved image is too large for the command to read back.

## Other rules
These are the rules that neither SPEC.md nor README.md gives.

### What stays
- A message name in a live object's slot is live, since live code could load it and send it.
- A live message that a live class doesn't understand isn't an error, and has no fallback. If the controller has a handler for that, it has to list it under `sends`.
- `calls` names the class that defines the method, and not one that inherits it. It makes neither that class nor that message live.

### Input
- A class has at most one parent, and there may be several classes with none.
- A listing with no `controller` line is refused. If it has several, their lists are joined.
- `builds` takes whole names, and no patterns. It may be empty, as any list may, and then the line is ignored.
- Messages are numbered as `messages` and `method` lines first name them, and the rest as they're first used. Naming one again doesn't move it.
- A comment beside `end` counts as a word, and is refused.
- A packed image whose numbers are padded is accepted.
- A limit is written in decimal digits alone, with no sign, and may be as large as you like.

### The report
- The image is saved before the report is printed.
- Where a method has several reasons to stay, the first that's found is given.
- A packed image has no object labels, so its objects are shown by number, as in `@3`.
- In the `bytes` line, a listing's figure is its packed size, and a packed input's is the number of bytes read, even through a pipe.

### Sizes
- If the image is too large with every feature left out, nothing fits, even if large stubs mean that some other choice would.
- With `--short-names`, the size with short names is the one that counts, even if it's larger. A built name doesn't use up a short one, and a `builds` line in a method that's dropped, lost or stubbed counts for nothing.
- Things are numbered in 32 bits, so an input or a features file has to be smaller than 4 GiB. An image to be saved is held to that even if the output is /dev/null, but it plays no part in choosing features, and `why`, which saves nothing, still answers.

### Errors
- `strip` and `why` give the first of these: a bad command line; an image that can't be read or has a mistake; the same for the features file; a method that `why` can't find; nothing fits; an image to be saved that has 4 GiB or more; a refusal of `-o`.
- `-o` gives the first of these refusals:
  - The output is the input.
  - It can't be saved at all (exit 3). That goes for a folder and a file that may not be written. It also goes for a pipe, a stream such as /dev/stdout and any device but /dev/null, since those could be left with half an image.
  - It isn't empty, and the input came through a pipe. A features file may come through one, and that doesn't count.
  - It isn't empty, and isn't a packed image, which also protects the features file. An empty file is replaced even if it can't be read.
- A missing `end` line is reported, at the file's last line, ahead of every mistake but a carriage return inside a line, which may be hiding it.
- A feature with no stub is reported at its `feature` line, and a repeated method or name at the repeat.
