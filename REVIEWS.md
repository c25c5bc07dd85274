# Reviews

## 2027-01-08, at cf56a69: no bug found

All of this was tried on the built server, over UDP.

- About 22,000 random commands, with kills and changes of options, against a separate model. It
  redid each cut and step, tried every position after a `no_fit`, and followed each blemish through
  1,650 UNDOs. It didn't judge which plan was best, or a job's `short`.
- Eight terminals racing JOBs and UNDOs, sending each twice, through 60 kills. Repeats matched, no
  plan was undone twice, and undoing them all left just the first panels. Real power cuts weren't tried.
- Empty, binary, oversized and oddly spaced datagrams, huge numbers, and a sender that had gone.
- Each data file cut short, emptied, removed or altered. The server refused to start, or else gave the
  same replies. Also a linked folder, a second server, a folder replaced or removed while in use, and
  data from the builds before JOB and before UNDO.
- Nearly full stocks with 16 blemishes on each panel, twenty CUTs at once, and a stop while busy. The
  slowest CUT took 5.3 s and the slowest cut list 5.8 s, where README.md says 4.5 s. Twelve slow TRYs
  kept a MARK waiting for 24 s.

### For the owner to decide

README.md or NOTES.md names each of these gaps. Each was seen, and could hurt. The worst is first.

1. **An undone plan still reads as a good one.** `ADD a oak 1200x400 length A`,
   `JOB j oak 600x400 length 1`, `UNDO u j`, and then `CUT d oak 1000x400 length`, which takes panel 1.
   `STEP s j 1` still says `take 1` and `label 2`, and a repeat of the JOB still gets `OK`. So two saws
   can be sent to one panel, and a piece can get a number that isn't in stock. Rules 4 and 13 ask for
   this. Should there be a way to see that a plan has been undone?
2. **A seventeenth blemish can end up on a part.** On a 1200x400 with 16 blemishes near its right end,
   `MARK m 1 20x20@100,100` gets `too_many_blemishes`, and `CUT c oak 800x400 length` then gives
   `part 800x400@0,0`. Sixteen copies of one blemish fill a panel too. And if that panel has been
   planned, one MARK on a clean new label is accepted but makes the UNDO `too_late`.
3. **An UNDO can stock a panel that isn't there.** Anyone may undo any plan whose labels are in stock,
   however old, so a mistyped plan-id can bring back a sawn panel. A plan that made no label has no
   such check at all: after `ADD a oak 400x400 length A`, `CUT c oak 400x400 length` and adding that
   panel again by hand, `UNDO u c` leaves it in stock as both 1 and 2.
4. **A restore without `--next-label` reuses numbers.** Label 2 was an oak remainder, and after the
   restore it was given to an ash panel. A late repeat of the CUT was planned afresh, with label 3.
5. **A job can be `short` though the stock would do.** With an oak 1003x100 and an 806x100,
   `TRY t oak 500x100 length 2 oak 400x100 length 2` has `item 2 missing 1`. Cutting the 400s first
   gives all four.
6. **A search that settles cuts a good panel.** With 130 oak 1200x800s of 16 knots each, and a
   2440x1220 that's ruined but for a 100x100 corner, a 100x100 part came from a 1200x800. With 70 panels
   of four knots, a CUT found the ruined sheet, but a list of forty such parts didn't.
7. **A CUT can get `full` though another plan fits.** With 10,000 panels, whose only oak is an 803x803
   and a 9000x400, `CUT c oak 400x400 length` gets `full`. The long one would leave just one remainder.

One harmless difference from the documents: an ADD that gets `blemish_outside` or `too_many_blemishes`
is treated as malformed, so its id can be used again. A MARK with the same refusal uses up its id.
