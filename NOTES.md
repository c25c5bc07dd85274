# Notes

## Open questions about the spec
None.

## Rules that must always hold
1. The part, the remainders, the scrap and the saw cuts add up exactly to the panel that was cut.
2. I get the size and material that I asked for, never turned against its required grain.
3. My part never has a recorded blemish on it, and no panel or remainder ever forgets one.
4. If my terminal sends a request again, I get the same reply and no second panel is used up, even
   after a power cut.
5. Every cut is one that a saw can make: straight, and right across the piece in hand.
6. I'm never told that nothing fits while a panel in the racks could give my part. In a job, a
   part is never missing while a stock panel or any offcut that's left at its turn could give it.
7. A label's number never means two different pieces. Its material, size and grain never change.
8. A request changes only the panels that it's about, and a refusal changes none and is true.
9. Damaged area never adds to a piece's worth, and marking the same damage again changes no worth.
10. No value of `--next-label` makes the numbers go backward, and once the server has started with
    it, no number below N is issued.
11. A job is all or nothing, even through a power cut: I get every part that I listed, or no panel or
    number is used.
12. A job's parts, labeled pieces, scrap and saw cuts add up exactly to the panels fetched, and every
    held piece is cut by just one later step.
13. An accepted job's steps read the same until it's undone, whatever else happens to the stock or the
    options. STEP never shows a step of an undone job.
14. An UNDO is all or nothing, even through a power cut.
15. A panel is never in stock together with a piece that was planned from it.
16. A request that can't read its saved data is answered, and changes nothing.

A restore forgets the replies, plans and skips since its backup, so rules 4, 10, 13 and 15 don't cover
those. Rule 7 then depends on a `--next-label` above every number that was ever handed out.

## Other rules
- "Best" needn't be exact. The search tries only corners, and its effort is limited.
- A part that needs a grain never comes from a panel that has none. Ask for acrylic with grain `any`.
- A CUT or a JOB changes the stock at once, with no confirmation. UNDO takes it back until sawing
  begins. After a miscut, DROP the labels and ADD what's left.
- An UNDO that's both `too_late` and `full` gets `too_late`.
- An UNDO's plan-id may be any word. One that couldn't be an id gets `no_such_plan`.
- A blemish on a new label isn't recorded again by an UNDO if it lies within one that the panel had.
- There's no sign-in, so anyone who can reach the port may send requests.
- Replies and plans are saved for good, so the data folder grows with every command, even a refused one.
- Whole millimeters are the only unit. Round the blade's width up.
- A refusal is remembered like any other reply, so asking afresh takes a new id.
- Of plans that lose the same worth, the one with fewer cuts wins, then the smaller panel by whole
  area, then the lower number. A job's own offcuts count as the highest numbers, oldest first.
- A JOB or a TRY is given up on after 30 seconds, and any other command after 10.
- A malformed request and `try_again` aren't remembered, so their id can still be used.
- A remainder goes back in the rack that its panel came from, until it's moved.
- Verbs, grains and materials ignore case, but ids and racks don't. A retransmission has to have the
  same arguments, letter for letter.
- A blemish can't be unmarked, nor a size corrected. DROP the panel and ADD it again.
- A panel that's smaller than `--min-side` can still be added, and is used like any other.
- A job's second and third ways never turn an `any` part back to make it fit. They go by the panel's
  length and width as written, whatever its grain, and a held piece keeps its panel's.
- A CUT or a JOB gets `full` if its best plan would overfill the stock. No lesser plan is tried.
- A cut list with an unfinished item is `bad_arguments`, whatever else is wrong. Otherwise its first
  bad word is named, and the total of its counts is checked last.
- A whole number is just digits, however many. So STEP's n is `bad_arguments` if it has a sign, even
  when there's no such job, and `no_such_step` if it's merely huge.
- If `--next-label` is given more than once, the highest counts.
- A skip stays saved even if that start then fails, as when the port is in use.
