# Reviews

## 2027-01-08, at cf56a69: no bug found

All of this was tried on the built server, over UDP.

- About 22,000 random commands, with kills and changes of options, against a separate model. It
  redid each cut and step, tried every position after a `no_fit`, and followed each blemish through
  1,650 UNDOs. It didn't judge which plan was best, or a job's `short`.
- Eight terminals racing JOBs and UNDOs, sending each twice, through 60 kills. Repeats matched, no
  plan was undone twice, and undoing them all left just the first panels. Real power cuts weren't tried.
- Empty, binary, oversized and oddly spaced datagrams, huge numbers, and a sender that had gone.
- Each data file cut short, emptied, removed or altered. The server refused to start, or else gave the
  same replies. Also a linked folder, a second server, a folder replaced or removed while in use, and
  data from the builds before JOB and before UNDO.
- Nearly full stocks with 16 blemishes on each panel, twenty CUTs at once, and a stop while busy. The
  slowest CUT took 5.3 s and the slowest cut list 5.8 s, where README.md says 4.5 s. Twelve slow TRYs
  kept a MARK waiting for 24 s.

### For the owner to decide

README.md or NOTES.md names each of these gaps. Each was seen, and could hurt. The worst is first.

1. **An undone plan still reads as a good one.** `ADD a oak 1200x400 length A`,
   `JOB j oak 600x400 length 1`, `UNDO u j`, and then `CUT d oak 1000x400 length`, which takes panel 1.
   `STEP s j 1` still says `take 1` and `label 2`, and a repeat of the JOB still gets `OK`. So two saws
   can be sent to one panel, and a piece can get a number that isn't in stock. Rules 4 and 13 ask for
   this. Should there be a way to see that a plan has been undone?
2. **A seventeenth blemish can end up on a part.** On a 1200x400 with 16 blemishes near its right end,
   `MARK m 1 20x20@100,100` gets `too_many_blemishes`, and `CUT c oak 800x400 length` then gives
   `part 800x400@0,0`. Sixteen copies of one blemish fill a panel too. And if that panel has been
   planned, one MARK on a clean new label is accepted but makes the UNDO `too_late`.
3. **An UNDO can stock a panel that isn't there.** Anyone may undo any plan whose labels are in stock,
   however old, so a mistyped plan-id can bring back a sawn panel. A plan that made no label has no
   such check at all: after `ADD a oak 400x400 length A`, `CUT c oak 400x400 length` and adding that
   panel again by hand, `UNDO u c` leaves it in stock as both 1 and 2.
4. **A restore without `--next-label` reuses numbers.** Label 2 was an oak remainder, and after the
   restore it was given to an ash panel. A late repeat of the CUT was planned afresh, with label 3.
5. **A job can be `short` though the stock would do.** With an oak 1003x100 and an 806x100,
   `TRY t oak 500x100 length 2 oak 400x100 length 2` has `item 2 missing 1`. Cutting the 400s first
   gives all four.
6. **A search that settles cuts a good panel.** With 130 oak 1200x800s of 16 knots each, and a
   2440x1220 that's ruined but for a 100x100 corner, a 100x100 part came from a 1200x800. With 70 panels
   of four knots, a CUT found the ruined sheet, but a list of forty such parts didn't.
7. **A CUT can get `full` though another plan fits.** With 10,000 panels, whose only oak is an 803x803
   and a 9000x400, `CUT c oak 400x400 length` gets `full`. The long one would leave just one remainder.

One harmless difference from the documents: an ADD that gets `blemish_outside` or `too_many_blemishes`
is treated as malformed, so its id can be used again. A MARK with the same refusal uses up its id.

## 2027-01-08, at bc8ef8c: one bug, which needs a damaged data file

This looked where the review above didn't, again on the built server.

- Which plan is best, against a separate model of README.md's rules: about 80,000 CUTs on small stocks,
  with many ties, blades and `--min-side`s. About 17,500 jobs, 11,700 of them `short`, matched their
  TRYs and the same parts cut one by one. Nothing differed.
- A long history of 400,000 commands, and then 40 kills while more were saved. All 61,000 repeats that
  I sent matched. A start took 0.03 s, and memory stayed under 60 MB.
- The `.table` files in `data/store`, which only appear after a few thousand large jobs, or some
  170,000 small commands. With one cut short, emptied or missing, or the whole `store` out of date, the
  server refused to start. A changed bit gave no wrong reply, but see the bug.
- Writes that fail and later work again, a pause of 12 s during a CUT, odd option values, IPv6, signals,
  and README.md's backup steps done twice. Real power cuts and a really full disk weren't tried.

### Bug: a command gets no reply if its saved plan or reply can't be read

**Input.** `ADD a oak 2440x1220 length A`. For N from 1 to 2,499, send `JOB jN oak 100x100 any 40` and
`UNDO uN jN`. Stop the server, flip one bit in the one `data/store/*.table`, and start it again. Then,
for each N, send `STEP s jN 1`, the same JOB again, and `UNDO vN jN`. Which N is hit depends on the bit.

**Right answer.** `ERR id try_again` for those that are hit. README.md gives that reason when "a saved job
or plan couldn't be read".

**What it did.** Only STEP says so. The others get nothing, however often they're sent and after a
restart too, while the log has `task stopped: Panic … with code damaged_row`.

- With the bit in the file's middle byte, `STEP s j221 1` got `try_again`, but the repeat of JOB `j221`
  got no reply.
- With it 60,000 bytes from the end, 17 UNDOs got no reply, such as `UNDO v7 j7`. In another run, the
  same happened to 31 plans that hadn't been undone, whose panels then couldn't be brought back.
- Cutting the file short while the server ran silenced a repeated JOB and an UNDO too.

I saw no wrong change to the stock. But a terminal is told to resend until it's answered, and can't tell
this from a dead server.

### For the owner to decide

These follow from the documented rules, and add to the seven above. Each was seen.

8. **Allowing any grain can make a job `short`.** With one oak 2440x1220 of grain `length`,
   `TRY t oak 800x600 length 6` is `OK`, but `TRY t oak 800x600 any 6` has `item 1 missing 2`. So it is with
   nine 800x400s, and twelve 600x400s miss one. Unlike gap 5, there's just one item, so README.md's
   advice to choose another order can't help. Acrylic can only be asked for with `any`.
9. **A job scraps a strip that its next part needs.** With an oak 1000x190, `JOB j oak 1000x90 length 2`
   has `item 1 missing 1`, since the 1000x97 that's left is under `--min-side`. With a 2440x1220 in stock
   too, it cuts into that sheet. Should a job be able to hold a piece that's too narrow to label?
10. **README.md's backup command does the wrong thing the second time.** It asks for a new folder, but
    `cp -a data backup-monday` succeeds on the next Monday too, and puts the copy in `backup-monday/data`.
    The restore steps then bring back the first Monday's stock, with no warning. In my run, a panel that
    had been cut before the second backup was in stock again.
11. **A damaged `.table` can go unnoticed, and in the end stops all changes.** With the bug's middle bit
    flipped, the server started as usual, so a backup by `cp` would keep the damage. Only the log shows
    it, once the store reads that part. After 70,000 more jobs, every command that I sent got `try_again`.

Harmless: a label number that's too large for 64 bits gets `bad_label` and not `no_such_panel`, though
NOTES.md allows a whole number any number of digits.
