# Notes

## Open questions about the spec
None.

## Rules that must always hold
1. Every example is a message that the sender may send and that the reader rejects.
2. I'm never told that a side can read the other when there's a message that it would reject.
3. Definitions that refer to themselves never hang a comparison.
4. The server asks for a missing definition once, however many comparisons are waiting for it.
5. Canceling my comparison never takes away a request for a definition that another is waiting for.
6. While I stay connected and the server is up, each of my comparisons gets exactly one reply, and none is held up by a definition that it doesn't need.
7. A name never changes its meaning because someone submits something else under it.
8. A request never runs out within a minute of being sent, or of its client's answering an earlier one that's open, or that's withdrawn and later than any it has answered.
9. A request that's never answered always runs out, whatever its client sends about later ones, and however often it repeats its other answers.
10. Blank lines, wherever I put them, change none of my replies.
11. Whether one side can read the other depends only on which messages they send and accept, never on which forms they're written in.
12. No number is ever rounded, in a verdict, a reason or an example.
13. How a label is quoted or escaped never changes a comparison's result.
14. Following `at` through its example always leads to the value that's rejected.
15. While I answer in order, each within a minute of the last, no request that I answer runs out and I'm not disconnected, however much I have yet to read.
16. A client that doesn't read can't make the server's memory grow without limit, or hold up comparisons that don't need its answers.

## Other rules
The owner has decided these:

- Definitions belong to the whole server, in memory, and anyone who can connect may define or forget any name.
- When a client fails to supply a definition, only its own comparisons fail, and the next waiting client is asked. So a name can be asked for twice, but never twice at a time.
- A reader rejects unknown fields unless its record ends in `...`. A sender's record only ever sends the fields that it declares.
- An incompatibility is one difference between one part of the sender's definition and one part of the reader's. A difference in a named definition is reported once, at the place with the shortest example.
- A comparison that's too large to decide gets error 6 and nothing else, even if a difference has been seen.
- Numbers go by value, so 1.50 is 1.5, 3 is a decimal, and a whole decimal is an `int`.
- Names that lead round in a circle, through nothing but aliases and at least one `or null`, allow only null.
- A missing tag is reported as a missing field is, and a tag that names no case is reported at the tag.
- Two tagged choices of 10,000 cases each get their verdicts, unless that takes more than the limit on steps, which is about 200 for each case. Then the limit wins.
- The label of a field, a case or a tag may be a JSON string of up to 256 code points. Two labels are the same just if their code points are.

The rest:

- When the last comparison that's waiting for a definition ends, the request is withdrawn. A later comparison asks again.
- A client fails to supply a definition if it answers with an error or an invalid definition, lets the request run out, or stops sending. The client of the oldest comparison that's still waiting is asked next.
- A request counts as sent once it's queued for its client, and an answer counts from when the server reads it.
- Only an answer to an earlier request begins a request's minute again, as in rule 8. Any other answer, a `define`, a cancel, another request's running out and anything from another client don't.
- An answer supplies nothing if its request was withdrawn, or was sent to another client. An id that the client was never sent counts as withdrawn, if the server has used that number for anything since the client connected.
- A `define` from any client also ends the wait for that name.
- A comparison needs every definition that its two names lead to, even one that both sides share. It waits for up to 64 at a time.
- Two definitions are the same if they differ only in spaces, comments, the order of fields and cases, how labels are quoted or escaped, zeros that end a fraction, a tagged case's `{}`, or a repeated `or null`.
- `null or null` is invalid, and so is a comma after a map's type. `or null` doesn't count as a level of nesting.
- `""` is a label. So `<"">` reads `text(..0)`.
- An example of a text that's no case, or of a map's key that the reader doesn't know, uses the shortest that the reader doesn't have. In a tie, `*`s come first.
- Toward the limits on definitions, a label counts as its shortest spelling, so that quotes and escapes can't bring on error 6 (13). The limit on a line counts what's sent.
- Half a surrogate pair makes a label invalid whether it's the label's own escape or one in the line's JSON. In a comment it does no harm.
- An invalid definition's error gives a label without quotes if it needs none.
- A null that the reader rejects is an incompatibility of its own, apart from any in the type before `or null`.
- Numbers that are too small, too large, or in range with too many places, are three incompatibilities.
- A record or a map that's read by a tagged choice is compared with each case that its tag may name. If the tag is missing or names no case, nothing else in that object is reported.
- A comparison uses each definition as it was when the comparison began, even if that's then forgotten or replaced. For a name that had none, it uses the first that's given.
- Names that are only aliases of each other, in a circle, describe no message.
- An id is a number or a string whose JSON has up to 256 bytes, quotes included. It can't be used for a second comparison until the first has its reply. A call with no id, or a null one, gets no reply, and a `compare` with none does nothing.
- A response with a null id is only ignored if its `error` is an object and its `result` is absent or null.
- A line that's too long, even a blank one, gets an error with a null id and closes the connection. So does any other that isn't ignored and isn't one call or one answer, such as a batch, or an answer whose id isn't a whole number.
- A client that closes only its sending side still gets its results. Its last line needs no newline, and if that line is cut short, the error comes after the results.
- A client that doesn't read its results has its comparisons paused. Its calls and answers are still acted on, up to README.md's limit on calls.
- A connection that ends for a bad line or a shutdown is first sent the output that was waiting.
- A blank line or an error with a null id doesn't keep a client connected while its output waits. Any call or answer does, even one that's refused or ignored.
- A connection with no comparison in progress is closed after ten minutes of silence. Any connection is closed after a minute of silence partway through a line, unless that line is blank so far. A stalled line that began with a minute of blanks has only the idle timeout. None of this applies while its output is waiting.
- A shutdown doesn't wait for comparisons. Each client gets one error with a null id in place of their replies.
