# Notes

## Open questions
- **What does an image look like?** SPEC.md gives no format, so this project defines two: a listing that people write, and a packed image for the controller. A real controller's loader would have to follow the second.
- **Is a message name that sits in a live object's slot live?** SPEC.md doesn't say. It's taken to be, since live code could load it and send it. A method too many costs bytes, and one too few breaks a game.
- **How big may the result be?** SPEC.md gives no size for the controller, so the new size is reported, and isn't held to a limit.

## Rules that must always hold
1. Every live class answers every live message with the same method as before, including inherited ones.
2. A method stays only if a live object could receive it and live code could ask for it, or if live code calls it explicitly. So one that's overridden for all live receivers goes, unless it's called.
3. Every name that live code says it may build at run time stays, with its spelling and its methods.
4. Renumbering never changes what anything refers to, and never touches code or data.
5. Each method that stays has a true explanation, which leads back to the controller.
6. A damaged image is refused, and never crashes the command.
7. My original image is never overwritten, and I never get half of a new one.
