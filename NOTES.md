# Notes

## Open questions
None.

## Rules that must always hold
1. Every live class answers every live message with the same method as before, including inherited ones, or with that method's stub if its feature is left out.
2. A method stays only if a live object could receive it and live code could ask for it, or if live code calls it explicitly. So one that's overridden for all live receivers goes, unless it's called.
3. Every name that live code says it may build at run time stays, with its spelling and its methods, even with `--short-names`.
4. Renumbering never changes what anything refers to, and never touches code or data.
5. Each method that stays has a true explanation, which leads back to the controller.
6. A damaged image is refused, and never crashes the command.
7. `-o` never replaces a listing, nor my original, however that reached the command. I never get half of a new image: what's saved is the whole of it, byte for byte.
8. A listing or a features file that's cut at any byte is either refused or gives just what the whole one gives.
9. A saved image is never over `--limit`, and no feature is left out that could go back alone and still fit.
10. Only a left-out feature's methods are altered. Each becomes a stub, with the given code and an empty list, and rules 2 to 5 apply as if it had always been one.
11. With the same features left out, `--short-names` changes nothing but names. The same things stay, with the same numbers, lists, slots, code and data.
12. An image with short names is a good image, which every command reads like any other.
13. The report names every live message that no class defines, and no other message, as `undefined`.
14. A feature is never called `unused` if one of its methods would stay with nothing left out.
15. No saved image is too large for the command to read back.

## Other rules
- An image has two forms: a listing that people write, and a packed image, which the controller's loader has to follow.
- A message name in a live object's slot is live, since live code could load it and send it.
- The new size is reported, and is only held to a limit if `--limit` gives one.
- A limit is written in decimal digits alone, with no sign, and may be as large as you like.
- If the image is too large with every feature left out, nothing fits, even if large stubs mean that some other choice would.
- `strip` and `why` give the first of these: a bad command line; an image that can't be read or has a mistake; the same for the features file; a method that `why` can't find; nothing fits; an image to be saved that has 4 GiB or more; a refusal of `-o`.
- A feature with no stub is reported at its `feature` line, and a repeated method or name at the repeat.
- A features file may come through a pipe, and that doesn't stop `-o` from replacing an old output. `-o` won't replace the features file, since it isn't a packed image.
- With `--short-names`, the messages that no live code may build take `a`, `b` and so on in the order of their new numbers, passing over any name that a built one has. A built one doesn't use up a short name. A `builds` line in a method that's dropped, lost or stubbed counts for nothing.
- With `--short-names`, every size of a stripped image is its size with short names, even if that's larger. All that's printed uses the input's names.
- A class has at most one parent, and there may be several classes with none.
- A live message that a live class doesn't understand isn't an error, and has no fallback. If the controller has a handler for that, it has to list it under `sends`.
- `calls` names the class that defines the method, and not one that inherits it. It makes neither that class nor that message live.
- A class with no instances stays if a kept method belongs to it or a kept class descends from it. That alone keeps none of its methods.
- `builds` takes whole names, and no patterns.
- Messages are numbered as `messages` and `method` lines first name them, and the rest as they're first used. Naming one again doesn't move it.
- A list such as `builds` may be empty, and then the line is ignored.
- A missing `end` line is reported, at the file's last line, ahead of every mistake but a carriage return inside a line, which may be hiding it.
- A comment beside `end` counts as a word, and is refused.
- A listing with no `controller` line is refused. If it has several, their lists are joined.
- Where a method has several reasons to stay, the first that's found is given.
- A packed image has no object labels, so its objects are shown by number, as in `@3`.
- In the report's `bytes` line, a packed input's figure is the number of bytes read, even through a pipe, and a listing's is its packed size. A packed image whose numbers are padded is accepted.
- The input is known even if it's been moved since it was read. The image is saved before the report is printed.
- Where several refusals of `-o` apply, the first of these is given: it's the input; it can't be saved at all, as with a folder or a file that may not be written (exit 3); the input came through a pipe; it isn't a packed image.
- An empty file may be replaced even if it can't be read.
- `-o` refuses a pipe, a stream such as /dev/stdout, or any device but /dev/null, since it could be left with half an image.
- An input has to be smaller than 4 GiB, since things are numbered in 32 bits. A features file is read as any input is.
- An image of 4 GiB or more is refused even if the output is /dev/null. That plays no part in choosing features, and `why`, which saves nothing, still answers.
