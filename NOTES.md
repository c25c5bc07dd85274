# Notes

## Open questions about the spec
None.

## Rules that must always hold
1. The parts, the remainders, the scrap and the saw cuts add up exactly to the panels that were taken
   from the racks. In a job, each held offcut is cut by just one later step.
2. I get the size and material that I asked for, never turned against its required grain.
3. My part never has a recorded blemish on it, and no panel or offcut ever forgets one.
4. If my terminal sends a request again, I get the same reply and no second panel is used up, even
   after a power cut.
5. Every cut is one that a saw can make: straight, and right across the piece in hand.
6. I'm never told that my part can't be had while a panel in the racks could give it, or in a job, any
   offcut that's left at its turn.
7. A label's number never means two different pieces, and its material, size and grain never change.
   New numbers never go backward, and once the server has started with `--next-label N`, none is
   below N.
8. A request changes only the panels that it's about. A refusal is true and changes none, and a request
   that can't read its saved data is still answered, and changes nothing.
9. Damaged area never adds to a piece's worth, and marking the same damage again changes no worth.
10. A job or an UNDO is all or nothing, even through a power cut. A job gives every part that I listed,
    or uses no panel or number.
11. An accepted job's steps read the same until it's undone, whatever else happens to the stock or the
    options. After that, none is shown.
12. A panel is never in stock together with a piece that was planned from it.

A restore forgets the replies, plans and skips since its backup, so rules 4, 7, 11 and 12 don't cover
those. Numbers then only stay unique with a `--next-label` above every one that was ever handed out.

## Other rules
**Requests**
- Verbs, grains and materials ignore case, but ids and racks don't. A retransmission has to have the
  same arguments, letter for letter.
- A refusal is remembered like any other reply, so asking afresh takes a new id, and the data folder
  grows even with refused commands.
- A malformed request doesn't use up its id, and `try_again` is never remembered as a reply. An ADD
  that gets `blemish_outside` or `too_many_blemishes` counts as malformed, but a MARK that gets either
  does use up its id.
- A whole number is just digits. A label that's too large for a signed 64-bit number gets `bad_label`.
  STEP's n may have any number of digits, so a huge one gets `no_such_step`, but one with a sign gets
  `bad_arguments`, even when there's no such job.
- A cut list with an unfinished item is `bad_arguments`, whatever else is wrong. Otherwise its first
  bad word is named, and the total of its counts is checked last.
- A JOB or a TRY is given up on after 30 seconds, and any other command after 10.

**The stock**
- A panel that's smaller than `--min-side` can still be added, and is used like any other.
- A blemish can't be unmarked, nor a size corrected. DROP the panel and ADD it again.
- If `--next-label` is given more than once, the highest counts. A skip stays saved even if that start
  then fails, as when the port is in use.

**Plans**
- A CUT or a JOB changes the stock at once, with no confirmation. After a miscut, DROP the labels and
  ADD what's left.
- A part that needs a grain never comes from a panel that has none. Ask for acrylic with grain `any`.
- Of plans that lose the same worth, the one with fewer cuts wins, then the smaller panel by whole
  area, then the lower number. A job's own offcuts count as the highest numbers, oldest first.
- A job's second and third ways never turn an `any` part back to make it fit. They go by the panel's
  length and width as written, whatever its grain, and a held offcut keeps its panel's.
- A CUT or a JOB gets `full` if its best plan would overfill the stock. No lesser plan is tried.

**UNDO**
- An UNDO that's both `too_late` and `full` gets `too_late`.
- Its plan-id may be any word. One that couldn't be an id gets `no_such_plan`.
- A blemish on a new label isn't recorded again if it lies within one that the panel had.
