# Reviews

## 2027-01-08, at 69fe0fe

I tried these on the built server, and found nothing wrong but what's listed below:

- 15,000 random comparisons with awkward labels, each judged for its verdicts, its examples and their order, `at`, and any shorter example.
- Quotes, escapes, half surrogate pairs, comments, numbers at the ends of their ranges, deep nesting, odd ids and odd answers.
- 16 clients that compare, cancel and disconnect at once, a request that passes to another client, a shutdown and a restart.
- A full store, 640,000 requests that run out together, and clients that answer steadily for minutes.

### Bugs

In 1 and 2, the client is a plain loop on one connection, over loopback. It reads a line, and if that's a `get_definition`, it takes a moment to look the name up, answers, and reads the next. Both inputs get all 1,000 results if another thread reads the lines into a queue instead. The counts vary with timing and the socket's buffers.

**1. A client that answers steadily is cut off, and loses every result.**

- Input: define `ours` as `{id: int, note: text}`, and start 1,000 comparisons of it with `partner0` to `partner999`. Answer each request in order, ten a second, with `{id: int, note: text(..65535)}`.
- Right answer: 1,000 results. README.md says "if you answer in order, you have a minute for each", and see rules 6 and 8. It's case 1 of the ticket "Don't lose the comparisons of a client that's working properly", with larger results.
- What it did: it reset the connection at 61 s, after about 600 answers, in both runs. The client saw no result and no error. The log says that the peer "didn't read anything for 60000 ms", though the client was taking a line and answering it every tenth of a second.
- The same happened with 100 such partners at one answer a second (at 68 s), with 1,000 where 15 `text` fields became `text(..255)` (at 64 s), and with 2,000 where one did (at 139 s). With 1,000 where one did, all had results.

**2. Comparisons fail with "no answer in time", for requests that were answered at once.**

- Input: define `ours` as `{...}`, and each of `partner0` to `partner999` as a record of 30 fields, as in `{f0?: partner0.part0, f1?: partner0.part1}`. Start the 1,000 comparisons. Answer each request in order with `int`, 5 ms apart.
- Right answer: 1,000 results, by the same sentence of README.md and rule 8. No answer came more than 0.1 s after the one before.
- What it did: 510 to 676 comparisons got error 5, in five runs out of five. The first said `partner0.part0 is unavailable: there was no answer in time`, and that was the very first request, answered within the first second. NOTES.md says that an answer counts from when the server reads it, but these were sent a minute before they ran out.
- With 10 fields and 10 ms, 703 and 804 failed in two runs out of three.

**3. An id of 255 or 256 bytes closes the connection.** This is minor.

- Input: any call whose id is a string of 255 `a`s.
- Right answer: its reply, since NOTES.md allows "a string of up to 256 bytes".
- What it did: it sent -32600, "must have at most 256 bytes", with a null id, and closed the connection. 254 works.

**4. A stalled line isn't closed after a minute if it began with blanks.** This is minor.

- Input: two spaces, 63 s of silence, `{"jsonrpc"`, and silence again.
- Right answer: the connection is closed a minute later, as NOTES.md says, since the line is no longer blank.
- What it did: it was still open 150 s later. Without the spaces, it's closed at 60 s.

### For the owner to decide

- **Should a client that stops reading be disconnected?** NOTES.md says only that its comparisons are paused. One that started 300 comparisons of `text` with `text(..65535)` and began to read 75 s later got one result and then a reset, with no error.
- **Is 6.4 GB too much for a full store?** README.md says "a gigabyte or more". 69 definitions, each with 7,000 tagged choices of 64 cases, took 6.4 GB. Small nested records took 2.7 GB. Anyone who can connect can send those.
- **Should a large shared choice bring on error 6?** Ours had 100 fields that name one choice of 8,000 words, and theirs had `text(..20)` for each. That got error 6 in 0.3 s. With `text(..20)` under a name, both verdicts came at once.
- **Is one report enough for a named definition?** With `x` as `int` and `y` as `int(0..)`, `{a: x, b: x}` against `{a: y, b: y}` lists only `$.a`, and isn't `truncated`. That's as decided, but README.md doesn't say so, and a user could mend `a` alone.
- **Should a reason name the case?** `<cash | card>` against `<cash | card: int>` gives "the reader expects an object" for `"card"`, though the reader accepts `"cash"`. The other direction gives `the reader expects the text "card"`.

## 2027-01-08, at 9bb32e0

This looks where the review above didn't, and its findings still stand. I tried these on the built server, and found nothing wrong but what's listed below:

- Bulk traffic in both directions: many definitions answered at once, files of 100,000 calls and more, and closing the sending side while 50 MB of results are unread.
- 2,000 clients that wait for the same two names, half of which disconnect. 50,000 `forget`s during 10,000 comparisons. 18,000 short connections, watching memory.
- Waiting over ten minutes for a result, and then reading slowly. Canceling, disconnecting and shutting down during heavy comparisons.
- Examples at the limits of depth and size, the densest definitions that fit in 4 MiB, about 45 nearly valid definitions, and malformed answers.

### Bugs

**1. A client that answers every request at once deadlocks with the server, and loses every result.**

- Input: the client is a plain loop on one connection, over loopback. It reads a line, answers it with no delay, and reads the next. Define `ours` as `{...}`, and start 1,000 comparisons of it with `partner0` to `partner999`. Each partner has 30 fields, as in `{f0?: partner0.part0, f1?: partner0.part1}`. Each part has 60, as in `{field_0?: text(..80), field_1?: text(..80)}`, which is 1,370 bytes. That's 46 MiB of the store's 64.
- Right answer: 1,000 results, since it's within every limit in README.md, and see rule 6. They take 2.3 s if another thread reads the lines into a queue.
- What it did: the server stopped taking answers, so the client's write blocked, at 0.6 s in the run that I timed. At about 61 s it reset the connection, in five runs out of five. The client saw no result and no error.
- The same happened with 10 parts of 200 fields (three runs out of three), and with 30 parts of 30 fields (one out of two). 500 partners had their results.
- It also happened to a client that wrote 150,000 short `define`s (24 MB) before it read. 100,000 (16 MB) worked. README.md gives no limit on what may be sent before reading.
- Unlike bugs 1 and 2 above, this needs neither a slow client nor large results, so try it again once those are fixed.

**2. A call that has `"error":null` or `"result":null` is taken for an answer.** This is minor.

- Input: `{"jsonrpc":"2.0","id":5,"method":"compare","params":{"ours":"x","theirs":"x"},"error":null}`, as a client sends if it has one struct for all messages.
- Right answer: its reply, or else an error with a null id, which NOTES.md gives for a line that "isn't one call or one answer".
- What it did: it sent nothing, and kept the connection open. A `define` like that defined nothing. When such a call's id was that of an open request, the comparison that was waiting got error 5.

### For the owner to decide

- **Should an answer to a withdrawn request give the others more time?** You decided that it doesn't, but README.md says "if you answer in order, you have a minute for each". One comparison lacked 64 names, and 20 more lacked one each. A plain loop answered one request a second, in order, and refused only the first. That withdrew the next 63, but their `cancel`s were behind all the requests. So all 20 unrelated comparisons got error 5, "no answer in time".
- **Should README.md warn that partners' names can collide?** `acme` and `beta` were each `{to: address}`, from different clients, whose addresses were `{zip: int}` and `{zip: text}`. The second client was never asked for `address`, and was told that `beta` is compatible with `{to: {zip: int}}`. Sharing names is as decided, but nothing in the result shows whose definition was used.
- **Should a carriage return end a comment?** Only a newline does, and README.md doesn't say. So `int # the count`, a carriage return and `or null` was accepted, and was compatible with `int`.
- **Should a full store give a comparison error 3?** A valid answer that doesn't fit gives error 5, as if the client hadn't supplied it, though the message says that there's no room.
- **May a small comparison wait ten seconds?** `int` against `int` took up to 12 s while four other clients had each just started 2,000 heavy comparisons, on four cores. Behind one such client, with 900, it didn't wait.
