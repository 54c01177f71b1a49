# Notes

## Open questions about the spec
SPEC.md is a brief, so these were decided here.

- **Whose definitions are they?** The whole server's. All connections share one set of names, so that "asking only once" holds across a team. Nobody signs in, and nothing is saved to disk.
- **What if the client that was asked doesn't supply the definition?** Only its own comparisons fail. If another client is waiting too, that one is asked next. So a name can be asked for twice, but never twice at a time.
- **Does a reader reject fields that it doesn't know?** Yes, unless its record ends in `...`. A sender only ever sends the fields that it declares.
- **What is one incompatibility?** One difference between one part of the sender's definition and one part of the reader's. If both use a named definition in several places, a difference in it is reported once, at the place with the shortest example.
- **Which numbers?** Whole ones that fit in 64 bits with a sign. There are no fractions and no null.

## Rules that must always hold
1. Every example is a message that the sender may send and that the reader rejects.
2. I'm never told that a side can read the other when there's a message that it would reject.
3. Definitions that refer to themselves never hang a comparison.
4. The server asks for a missing definition once, however many comparisons are waiting for it.
5. Canceling my comparison never takes away a request for a definition that another is waiting for.
6. Every comparison gets exactly one reply, as soon as it finishes, whatever the others are waiting for.
7. A name never changes its meaning because someone submits something else under it.

## Other rules
