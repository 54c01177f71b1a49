# Notes

## Open questions about the spec
- Should this be fixed? A client that has closed its sending side, has been sent a line since, and is still waiting for a result, gets a reset at a shutdown. By the rule on shutdowns below, it should get error 4.

## Rules that must always hold
1. Every example is a message that the sender may send and that the reader rejects.
2. I'm never told that a side can read the other when there's a message that it would reject.
3. Definitions that refer to themselves never hang a comparison.
4. The server asks for a missing definition once, however many comparisons are waiting for it.
5. Canceling my comparison never takes away a request for a definition that another is waiting for.
6. While I stay connected and the server is up, each of my comparisons gets exactly one reply, and none is held up by a definition that it doesn't need.
7. A name never changes its meaning because someone submits something else under it.
8. A request runs out just if a minute passes before the server reads my answer to it. The minute begins when the request is queued for me. It begins again when the server reads my answer to an earlier request, even an error or an invalid definition, if that request is open, or is withdrawn and later than any that I've answered. Nothing else begins it again, so a request that I never answer always runs out. While I answer in order, each within a minute of the last, none that I answer runs out and I'm not disconnected, however much I have yet to read.
9. Blank lines, wherever I put them, change none of my replies.
10. Whether one side can read the other depends only on which messages they send and accept, never on which forms they're written in.
11. No number is ever rounded, in a verdict, a reason or an example.
12. How a label is quoted or escaped never changes a comparison's result.
13. Following `at` through its example always leads to the value that's rejected.
14. A client that doesn't read can't make the server's memory grow without limit, or hold up comparisons that don't need its answers.

## Other rules

### Definitions
- Two definitions are the same if they differ only in spaces, comments, the order of fields and cases, how labels are quoted or escaped, zeros that end a fraction, a tagged case's `{}`, or a repeated `or null`.
- Numbers go by value, so 1.50 is 1.5, 3 is a decimal, and a whole decimal is an `int`.
- Names that lead round in a circle of nothing but aliases describe no message. With at least one `or null` in the circle, they allow only null.
- `null or null` is invalid, and so is a comma after a map's type. `or null` doesn't count as a level of nesting.
- Half a surrogate pair makes a label invalid whether it's the label's own escape or one in the line's JSON. In a comment it does no harm.
- An invalid definition's error gives a label without quotes if it needs none.

### Comparisons
- A comparison needs every definition that its two names lead to, even one that both sides share. It waits for up to 64 at a time. For a name that had no definition when it began, it uses the first that's given.
- An incompatibility is one difference between one part of the sender's definition and one part of the reader's. A null that the reader rejects is one of its own, apart from any in the type before `or null`. Numbers that are too small, too large, or in range with too many places, are three.
- A record or a map that's read by a tagged choice is compared with each case that its tag may name. A missing tag is reported as a missing field is, and a tag that names no case is reported at the tag. In either case, nothing else in that object is reported.
- An example of a text that's no case, or of a map's key that the reader doesn't know, uses the shortest that the reader doesn't have. In a tie, `*`s come first.
- A comparison that's too large to decide gets error 6 and nothing else, even if a difference has been seen.
- Two tagged choices of 10,000 cases each get their verdicts, unless that takes more than the limit on steps, which is about 200 for each case. Then the limit wins.

### Requests for definitions
- A request is withdrawn when the last comparison that's waiting for it ends, and a later comparison asks again. It's also withdrawn when any client defines that name, which ends the wait.
- A client fails to supply a definition if it answers with an error, an invalid definition or one that there's no room for, lets the request run out, or stops sending. Only its own comparisons fail, and the client of the oldest one that's still waiting is asked next. So a name can be asked for twice, but never twice at a time.
- When a client answers with an error, its comparisons' error quotes up to 200 bytes of the message, in whole characters.
- An answer supplies nothing if its request was withdrawn, or was sent to another client. For rule 8, an id that the client was never sent counts as withdrawn, if the server has used that number for anything since the client connected.

### Lines and connections
- An id is a number or a string whose JSON has up to 256 bytes, quotes included. It can't be used for a second comparison until the first has its reply. A call with no id, or a null one, gets no reply, and a `compare` with none does nothing.
- A line with a string for its `method` is a call, unless it has a `result` or an `error` that isn't null.
- A line is blank if it has nothing but spaces, tabs and carriage returns. The server ignores it, and also a response with a null id whose `error` is an object and whose `result` is absent or null. Neither keeps a client connected while its output waits, though any call or answer does, even one that's refused or has no effect.
- A line that's too long, even a blank one, gets an error with a null id and closes the connection. So does any other that isn't ignored and isn't one call or one answer, such as a batch, or an answer whose id isn't a whole number.
- A client that doesn't read its results has its comparisons paused.
- A client that closes only its sending side still gets its results. Its last line needs no newline, and if that line is cut short, the error comes after the results.
- A shutdown doesn't wait for comparisons. Each client gets one error with a null id in place of their replies. That error, like the one for a bad line, follows the output that was waiting.
- A connection with no comparison in progress is closed after ten minutes of silence. Any connection is closed after a minute of silence partway through a line, unless that line is blank so far. A stalled line that began with a minute of blanks has only the idle timeout. None of this applies while its output is waiting.
