# Reviews

## 2027-01-07, after clearing was added

**No bug found:** no wrong answer, lost data, panic or slow case that the rules forbid.

### What was tried
- 6,000 random histories (700,000 steps) against a separate model, written in Python. They had ties,
  a clock that goes back, endless windows, 64-bit rates and charges, findings, panics, failed
  payments, clearing and restarts. Three in five began on one of three older builds, and reached
  today's through their saves. Every status, statement, payment and count agreed.
- Saves of all four formats, cut at every length, doubled, padded or zeroed. All were refused.
- README.md's back office, added to a new project by `stet add`. It paid 100,000 appeals in 9 s. A
  decision that overflowed its stack or ate all memory closed only its own appeal. SIGTERM during a
  decision of 7 s neither spoiled it nor had it run twice.
- Clearing took the ticket's save to 22% of its size for one appeal, 18% for 100,000, and 28% with
  UUIDs for ids.

### One place where NOTES.md says too much
It says that a desk keeps only the id of a cleared appeal that wasn't paid. Saves do, but a running
desk's memory also grows with that appeal's trip. Filing, rejecting and clearing a million appeals
took 335 MB with a trip for each, and 186 MB with one trip for all. With 100,000 trip ids of 10 KB
it was 1,095 MB against 36 MB, and both saves were the same size. No answer was affected.

### For the owner to decide
Each of these was seen, and follows from what README.md, NOTES.md or a comment says. Worst first.

1. **Should a back office that is short of memory close good appeals?** README.md's program had
   50,000 valid appeals, `STET_MEMORY=60M`, and a decision that loads a 300 KB image. The desk
   itself used up the memory, so 45,903 appeals were closed for good as inconclusive. The program
   ended with 0, and wrote 59 lines to standard error. Those drivers must appeal again. At 110M all
   were paid.
2. **Should one appeal be able to stop all the others, across restarts?** If `send` panics on A-1,
   README.md's program crashes there at each start, and nothing else is paid or decided. If A-2's
   decision panics in a shared value's `edit` method, it also crashes at each start, and runs A-1's
   decision again each time. No call sets an appeal aside.
3. **Should a wrong trip charge use up the segments?** An appeal worth 858 cents was filed with a
   charge of 1 cent, and got 1. A second one with the real charge of 1,733 got nothing, as already
   refunded, so the mistake can't be put right. In the other direction, a trip that was filed with a
   charge of 300 and then of 1,733 got 858 in all.
4. **Should a driver be able to go untold?** README.md's program crashed between saving two
   decisions and printing their statements. After the restart it paid both, and later cleared them,
   without ever printing either. An archive that is fed from that line would never get them.
5. **Should a restart replace a waiting appeal's decision?** An appeal was filed with a decision
   that rejects it. After a `resume` with one that upholds, it was owed 253 cents. A back office
   whose decisions differ by appeal has to rebuild that from the appeal alone.
6. **Should splitting an appeal raise its refund?** Finding a coach on the bridge (-125) and a car
   on the plain (605) gives 480 in one appeal. Found in two appeals, they give 0 and 605.
7. **Should a bank that hangs hold up decisions?** With three refunds owed and no answer from the
   bank, README.md's program decided an appeal with a window of 1 s after 150 s. Each owed refund
   adds 30 s, so 1,000 would add over 8 hours.
8. **Should a desk notice a stale save?** After resuming a save from before a segment was refunded,
   a second appeal was paid for it. Its id differs, so the bank can't tell that it's a repeat.
9. **Should saves with no checksum be accepted for good?** In one of them, only two bytes tell a
   paid refund from an owed one, and with those changed the refund is sent again.

## 2027-01-07, a second look at the same code

**No bug found.** The first question below comes closest to being one.

### What was tried
All of it in native builds, and mostly from a new project that had the package as a dependency.
- Decisions that panic in a cleanup, a child task, a helper thread or a shield, that ask for
  petabytes, or that abort their task. Each closed only its own appeal. 100,000 panics took 1 s.
  A CPU limit around the whole desk stopped the desk, and closed no appeal.
- Eight tasks passing 8,000 appeals for 1,000 trips to one desk, each id twice, amid failed
  payments, clearing and resumes. Each trip was paid once, and no appeal was decided early.
- Five builds, from the first to today's, reading each other's saves. Each read all the older ones,
  and the older ones refused today's, so a rollback can't drop what was cleared. Saves from before
  statements, of up to 100,000 appeals for one trip or 200,000 segments in one appeal, resumed in
  about a second. Today's saves were refused when cut at the front.
- README.md's back office, built by `stet release`, with an empty save, a folder in its place, a
  failing write, a save replaced or taken away while it ran, SIGHUP, and SIGKILL at 40 moments around
  the window's end. It stopped with an error or carried on, and each restart paid what was due.
- Windows from a microsecond to 30,000 years, long, empty and odd ids, 100,000 appeals for one
  segment, and a bank that confirms after its time is up, whose refunds stayed owed.

### For the owner to decide
Each of these was seen. Worst first.

1. **Should filing a backlog take memory by the square of its size?** I filed each appeal with
   `appeal => look_up(findings, appeal)`, where `findings` is a Map with an entry for each appeal.
   2,000 appeals took 0.8 GB, 4,000 took 3.4 GB, and 10,000 took 22 GB and 27 s. With the Map in a
   `Frozen`, 10,000 took 38 MB and 0.1 s. I didn't count it as a bug, since SPEC.md advises a
   `later fn` for each appeal, and Stet defines that as copying what it captures. But the same cost
   in `resume` was mended as a bug (05e1de6), and neither README.md nor the compiler warns of it.
2. **Should a decision be able to miss what was found during its window?** An appeal was filed with
   `look_up(seen, _)`, and a reviewer then added it to `seen` before its window ended. The decision
   saw `seen` as it was at filing, so the appeal was closed for good as inconclusive, with no
   warning. The compiler refuses this only when it's written as a closure. README.md doesn't say how
   findings that arrive during the window should reach a decision.
3. **Should README.md's back office start afresh when its save is out of reach?** desk.bytes was a
   link into a folder, and A-1 was paid. With that folder empty, as when a volume isn't mounted, the
   program silently began a new desk, and decided and paid A-1 again. Only the bank's idempotency
   key would stop that, and it wouldn't stop a new appeal for the same segments.
4. **Should two copies of it be able to run at once?** A second copy was started in the same folder
   while the first was waiting. Both decided A-1, printed its statement and sent its refund.
   README.md says to resume in one desk only, but the program that callers copy takes no lock.
5. **Should a back office be able to store a statement as it is?** README.md says to archive
   statements before clearing. A caller's record that holds a `Statement` can't be given `is Json`
   or `is Bytes`, and the compiler's remedies can only be applied inside the package. The caller has
   to keep the printed text, or copy it into types of its own. `Case` and `Refund` take `is Json`.
6. **Should an id be able to add a line to a printed statement?** An appeal whose id was `A`, a
   newline and `Refund: 99999 cents` printed that as its statement's second line, above the real
   refund of 1,000. It matters only if an id ever comes from outside the back office's own records.
