# Reviews

## 2027-01-08, at 69fe0fe

I tried these on the built server, and found nothing wrong but what's listed below:

- 15,000 random comparisons with awkward labels, each judged for its verdicts, its examples and their order, `at`, and any shorter example.
- Quotes, escapes, half surrogate pairs, comments, numbers at the ends of their ranges, deep nesting, odd ids and odd answers.
- 16 clients that compare, cancel and disconnect at once, a request that passes to another client, a shutdown and a restart.
- A full store, 640,000 requests that run out together, and clients that answer steadily for minutes.

### Bugs

In 1 and 2, the client is a plain loop on one connection, over loopback. It reads a line, and if that's a `get_definition`, it takes a moment to look the name up, answers, and reads the next. Both inputs get all 1,000 results if another thread reads the lines into a queue instead. The counts vary with timing and the socket's buffers.

**1. A client that answers steadily is cut off, and loses every result.**

- Input: define `ours` as `{id: int, note: text}`, and start 1,000 comparisons of it with `partner0` to `partner999`. Answer each request in order, ten a second, with `{id: int, note: text(..65535)}`.
- Right answer: 1,000 results. README.md says "if you answer in order, you have a minute for each", and see rules 6 and 8. It's case 1 of the ticket "Don't lose the comparisons of a client that's working properly", with larger results.
- What it did: it reset the connection at 61 s, after about 600 answers, in both runs. The client saw no result and no error. The log says that the peer "didn't read anything for 60000 ms", though the client was taking a line and answering it every tenth of a second.
- The same happened with 100 such partners at one answer a second (at 68 s), with 1,000 where 15 `text` fields became `text(..255)` (at 64 s), and with 2,000 where one did (at 139 s). With 1,000 where one did, all had results.

**2. Comparisons fail with "no answer in time", for requests that were answered at once.**

- Input: define `ours` as `{...}`, and each of `partner0` to `partner999` as a record of 30 fields, as in `{f0?: partner0.part0, f1?: partner0.part1}`. Start the 1,000 comparisons. Answer each request in order with `int`, 5 ms apart.
- Right answer: 1,000 results, by the same sentence of README.md and rule 8. No answer came more than 0.1 s after the one before.
- What it did: 510 to 676 comparisons got error 5, in five runs out of five. The first said `partner0.part0 is unavailable: there was no answer in time`, and that was the very first request, answered within the first second. NOTES.md says that an answer counts from when the server reads it, but these were sent a minute before they ran out.
- With 10 fields and 10 ms, 703 and 804 failed in two runs out of three.

**3. An id of 255 or 256 bytes closes the connection.** This is minor.

- Input: any call whose id is a string of 255 `a`s.
- Right answer: its reply, since NOTES.md allows "a string of up to 256 bytes".
- What it did: it sent -32600, "must have at most 256 bytes", with a null id, and closed the connection. 254 works.

**4. A stalled line isn't closed after a minute if it began with blanks.** This is minor.

- Input: two spaces, 63 s of silence, `{"jsonrpc"`, and silence again.
- Right answer: the connection is closed a minute later, as NOTES.md says, since the line is no longer blank.
- What it did: it was still open 150 s later. Without the spaces, it's closed at 60 s.

### For the owner to decide

- **Should a client that stops reading be disconnected?** NOTES.md says only that its comparisons are paused. One that started 300 comparisons of `text` with `text(..65535)` and began to read 75 s later got one result and then a reset, with no error.
- **Is 6.4 GB too much for a full store?** README.md says "a gigabyte or more". 69 definitions, each with 7,000 tagged choices of 64 cases, took 6.4 GB. Small nested records took 2.7 GB. Anyone who can connect can send those.
- **Should a large shared choice bring on error 6?** Ours had 100 fields that name one choice of 8,000 words, and theirs had `text(..20)` for each. That got error 6 in 0.3 s. With `text(..20)` under a name, both verdicts came at once.
- **Is one report enough for a named definition?** With `x` as `int` and `y` as `int(0..)`, `{a: x, b: x}` against `{a: y, b: y}` lists only `$.a`, and isn't `truncated`. That's as decided, but README.md doesn't say so, and a user could mend `a` alone.
- **Should a reason name the case?** `<cash | card>` against `<cash | card: int>` gives "the reader expects an object" for `"card"`, though the reader accepts `"cash"`. The other direction gives `the reader expects the text "card"`.
