# Find Me an Offcut

This is a UDP server for a shop's racks of leftover plywood and acrylic. A terminal at the saw asks
for a part. The server picks a panel and an order of straight cuts that avoids the recorded blemishes,
and replies with the rack, the cuts and new labels for what's worth keeping. It can also plan a whole
cut list at once, and take back a plan that hasn't been sawn.

A *panel* is in a rack, and has a number on its label. Cutting a part from it frees some *offcuts*. An
offcut that's worth keeping gets a label of its own and is called a *remainder*, and any other is
*scrap*. A *piece* is either a panel or an offcut.

## Running it

Build the server and start it:

    stet build
    tmp/main --listen 127.0.0.1:7400

There's no sign-in, and replies are larger than requests, so listen only on a network that you trust.

In another bash, add a panel that has one blemish, and ask for a part. The examples on this page run
in order on one server, starting from an empty stock.

    $ ask() { { echo "$*" >&3; timeout 15 dd bs=1400 count=1 status=none <&3; } 3<>/dev/udp/127.0.0.1/7400; }
    $ ask ADD office-1 birch-18 1200x800 length A3 40x40@100,20
    OK office-1
    panel 1 birch-18 1200x800 length A3
    blemish 40x40@100,20
    $ ask CUT saw-1 birch-18 600x700 length
    OK saw-1
    take 1 birch-18 1200x800 length A3
    part 600x700@0,100
    cut right 3x800@600,0 leaves 600x800
    keep 597x800@603,0
    label 2 birch-18 597x800 length A3
    cut bottom 600x3@0,97 leaves 600x700
    scrap 600x97@0,0
    area 960000 part 420000 keep 477600 scrap 58200 kerf 4200

The reply says to take panel 1 from rack A3, and make two cuts. The first offcut goes back in the rack
as panel 2, and the second, which has the blemish, is scrap. The last line accounts for the whole
panel in square millimeters, and `kerf` is what the saw turns to dust.

### Options and exit codes

- `--data DIR` is the folder where the stock is saved, which is `data` by default.
- `--blade MM` is the width of a saw cut, which is 3 by default. Round it up to a whole millimeter.
- `--min-side MM` is 100 by default. An offcut is kept if it has a blemish-free square of that size.
- `--next-label N` makes N the next number, unless a higher one was due. N is from 1 to 1,000,000,000,
  and a skipped number gets `no_such_panel`. The skip is saved for good before the server says that
  it's listening, or else the server doesn't start. It's safe to leave the option in a start script.

After the first start, set `DATA_THERE=1` in the server's environment. Without it, a wrong or missing
data folder starts an empty stock, whose numbers begin again at 1.

Data from before there were jobs or UNDO still opens, though an UNDO of a plan from then gets
`no_such_plan`. A build from then won't open it afterward, so back up first if you may want to go back.

| Exit code | Meaning |
|-|-|
| 0 | The server was told to stop, by Ctrl-C or SIGTERM. |
| 1 | It failed for a reason that isn't listed here, such as a port that's in use. |
| 2 | An option is bad, or `DATA_THERE` is set and the data isn't there. |
| 3 | Another server is using the data folder. |
| 4 | The data is damaged. |

## The protocol

A request is one datagram of words, of up to 1,400 bytes. Anything that doesn't begin with a verb and
an id gets no reply.

| Request | What it does |
|-|-|
| `CUT id material size grain` | Plans a part, and swaps the panel for its remainders. The grain is `length`, `width` or `any`. |
| `JOB id item…` | Plans a cut list, and swaps its panels for their remainders. An item is `material size grain count`, and the counts total 40 at most. |
| `TRY id item…` | Gives the reply that a JOB would get now, and changes nothing. |
| `STEP id job-id n` | Reads one step of an accepted job that hasn't been undone. |
| `UNDO id plan-id` | Takes back an accepted CUT or JOB that hasn't been sawn. |
| `ADD id material size grain rack blemish…` | Gives a panel a number. The grain is `length`, `width` or `none`. |
| `SHOW id number` | Describes a panel. |
| `MARK id number blemish` | Records another blemish. |
| `MOVE id number rack` | Records a new rack. |
| `DROP id number` | Takes a panel out of the stock. |

- **Ids.** Give each request an id that no terminal has ever used, such as the terminal's name and
  the time. Send the same request again until it's answered. Replies to all but SHOW, TRY and STEP
  are saved for good.
- **Names.** An id, a material or a rack is up to 40 letters, digits and `-_./`. Put the thickness in
  the material's name.
- **Sizes** are `LENGTHxWIDTH`, in whole millimeters up to 10,000. The grain names the side that it
  runs along, which needn't be the longer one.
- **Positions.** Lay a panel with its label at the bottom left and its length running to the right.
  `40x40@100,20` is then a rectangle whose corner is 100 mm to the right and 20 mm up. Stick a new
  label at its piece's bottom left, before you turn the piece.
- **A plan** lists the cuts in order. Each has the side of the part that it's on, the strip that the
  blade removes, and the size of the piece that still holds the part. Then comes the offcut, if
  there is one. All positions are on the uncut panel.

The reply begins with `OK id`, or is `ERR id reason`:

| Reason | Meaning |
|-|-|
| `no_fit` | No panel can give the part. |
| `short` | Some of a job's parts can't be had. A line such as `item 2 missing 1` follows for each short item. |
| `try_again` | It may or may not have been saved, or a saved reply or plan couldn't be read. Send it again with the same id. |
| `id_reused` | A different request had this id. |
| `no_such_panel` | That number isn't in stock. |
| `no_such_job` | That id isn't an accepted JOB's. |
| `no_such_step` | The job has no step with that number. |
| `undone` | The job has been undone, so none of its steps is shown. |
| `no_such_plan` | That id isn't an accepted CUT's or JOB's. |
| `too_late` | The plan has been undone, one of its new labels isn't in stock, or a panel would come back with over 16 blemishes. |
| `full` | The stock would have over 10,000 panels. |
| `too_many_blemishes` | A panel has 16 at most. ADD it with one rectangle around those that are close. If it's in stock, DROP it first, or a part may be cut from the blemish that was refused. |
| `blemish_outside` | The blemish isn't wholly on the panel. |
| `bad_arguments`, `bad_material`, `bad_size`, `bad_grain`, `bad_count`, `bad_rack`, `bad_label`, `bad_blemish` | The request is malformed. |

If a data file is damaged, a request that needs the damaged part gets `try_again` every time, and changes
nothing. The log names the file. Restore a backup from before the damage, since in the end it stops all
changes. **A server with a damaged table can start as usual, so a backup can keep the damage
unnoticed.** The log only shows it once that part is read.

## Cut lists

A JOB or a TRY has to fit in 1,400 bytes, like any request. A longer one gets no reply, so its list
has to be split.

A job gives every part on its list, or else uses no panel or number. This adds an oak panel, plans two
parts from it, and reads the first step:

    $ ask ADD office-2 oak 1200x400 length A
    OK office-2
    panel 3 oak 1200x400 length A
    $ ask JOB saw-2 oak 300x400 length 1 oak 600x400 length 1
    OK saw-2
    steps 2 labels 1
    fetch 3
    area 480000 part 360000 keep 117600 scrap 0 kerf 2400
    $ ask STEP s saw-2 1
    OK s
    step 1 of 2 item 2
    take 3 oak 1200x400 length A
    part 600x400@0,0
    cut right 3x400@600,0 leaves 600x400
    keep 597x400@603,0
    hold step-2 oak 597x400 length A
    area 480000 part 240000 keep 238800 scrap 0 kerf 1200

`fetch` lists the panels to take from the racks. `area` is their total, and `keep` counts only the
remainders. Each part has one step, and the steps that come from one panel are together.
Items and steps are numbered from 1.

An offcut that the job cuts again is *held*, and never gets a number. Its `hold` line names the step
that cuts it, which begins with `take step-2`. That step's positions are on the held offcut, so don't
turn it in between, or else mark its bottom left corner.

Parts are planned largest area first, and equal areas in the list's order. Each is planned as a CUT
would be, from the stock and every offcut that the earlier parts leave. No other order is tried, so
**another order might still fit a job that's `short`.** To choose the order, split the list into
several jobs.

An offcut that fails `--min-side` is worth nothing to the step that frees it, but then competes for
the job's later parts as a stock panel like it would. If no later step cuts it, it's scrap.

A list that has `any` items is planned three ways: as above, then with every `any` part's longer side
along its panel's length, and then with it along the width. Of the ways that give every part, the job
takes the one that loses the least worth, which is that of the panels fetched, less that of the new
labels. A tie goes to the earlier way, and only the chosen way decides `full`. If none gives every
part, the reply is the first way's `short`. **Some other layout may still do better.**

## Taking back a plan

If no sawing has begun, an UNDO takes back a CUT or a JOB. The server takes your word for that.
This takes back the job above:

    $ ask UNDO saw-3 saw-2
    OK saw-3
    back 3

`back` lists the panels in the order that the plan took them. Each is in stock again under its own
number, in the rack that it came from. The plan's new labels leave the stock, even if they've been
moved, and their numbers are never used again. If a later plan has taken one, undo that plan first.

A blemish that has been marked on a new label goes onto the panel that comes back, at its place on
that panel. If that would make over 16, the UNDO gets `too_late`. Then DROP the labels, and ADD the
panel with one rectangle around the blemishes that are close.

A STEP of an undone job gets `undone`, whatever its step number. But a repeat of an undone CUT or JOB
still gets its first reply, and takes no panel, so **a repeat doesn't show that a plan has been
undone.** To plan it again, use a new id.

## How it chooses

A piece is worth its sound area times the area of its largest blemish-free rectangle, and scrap is
worth nothing. Its sound area is what no blemish covers, so where blemishes overlap, that area comes
off only once.

The server tries the part in each corner of each clear area of each panel, with every order of cuts,
and takes the plan that loses the least worth. So it uses up small and damaged panels before it cuts
into large, clean ones. On a blemished panel, a place between the corners is occasionally better.

To keep a search to a few seconds, it goes from the smallest panel up, and may settle for the best so
far. That happens after roughly 100 panels that could give the part if each has 16 blemishes, 500 if
each has 8, or 2,500 if each has 4. With an awkward pattern of 16, it can be after 40. That
order goes by whole area, so a search that settles may not have reached a large ruined sheet. The
slowest CUT that was measured took 5.3 seconds.

A job's parts share about the effort of one CUT, so they settle sooner. Each of forty gets through
about a fortieth as many blemished panels, and may not reach a large offcut of the job's own. It
never settles without a plan. Forty parts on a full stock usually take about a second. With 16
blemishes on every panel, the slowest list that was measured took 5.8 seconds when it was planned one
way. A list that's planned three ways can take three times as long, and the slowest of those took 8
seconds. Other requests wait meanwhile, and each copy of a TRY searches afresh, so wait a few seconds
before you send one again.

## Backing up and restoring

To back up, stop the server, copy its whole data folder to a new one, and start it again. Keep the
copy on another disk.

    mkdir backup-monday.part && cp -a data/. backup-monday.part && sync &&
      mv -T backup-monday.part backup-monday && sync

The copy only gets its name once it's whole. If that name is taken, the commands stop with an error and
leave the earlier backup alone, so give each backup a new name.

To restore:

1. Stop the server, and stop the terminals from resending old requests.
2. Choose an N above every number that was ever handed out, including those of pieces that have since
   been cut or dropped. The server can't check this, so leave a wide margin. An N from an earlier
   restore won't do again.
3. Copy the backup, move any data folder aside, and put the copy in its place.
4. Start the server with `--next-label N`.

If no number has reached 500, that's:

    n=500 && mkdir data-before-$n &&
      mkdir data.part && cp -a backup-monday/. data.part && sync &&
      { test ! -e data || mv -T data data-before-$n; } &&
      mv -T data.part data && sync &&
      DATA_THERE=1 tmp/main --listen 127.0.0.1:7400 --next-label $n

The folder that's moved aside is named for N, so these stop with an error if that N has been tried
before. Choose a higher one.

Both sets of commands need GNU's `mv`. After an error in either, delete any `.part` folder before you
try again, since it's only a copy. If `data` is a link, give a restore the real folder's name.

**A restored server has forgotten all that happened since the backup, including its replies, jobs
and UNDOs.** It takes a repeat of such a request for a new one, and may offer a panel that has already
been cut. So check the racks by hand before the next CUT, JOB or UNDO: DROP the panels that are gone,
ADD and relabel the pieces that it doesn't know, and redo each MARK and MOVE.

## What's proved and what's tested

The compiler proves these things for every stock and every request:

- A plan gives the part that was asked for, along its grain and clear of recorded blemishes. Its cuts
  are straight, and the part, the offcuts and the saw cuts add up exactly to the panel.
- A command changes only the panels that it's about. A job or an UNDO is done whole or not at all.
- You're only told `no_fit` if no panel in stock could give your part.
- A repeated command uses no second panel, and a number never means two different pieces.

It isn't proved that the plan is the best one, that a request's words are read and its reply is worded
correctly, that the server answers in time, or that its data survives a power cut. Those things are
only tested.

The proofs have these limits:

- They begin with a request that has been read, and end with the values that its reply is written from.
- They only cover what the data folder remembers. After a restore, or a start with the wrong folder, a
  number can be issued twice, a repeat can take a second panel, and a sawn panel can be back in stock.
- They take the store's word for how its tables work and that it saves a change, and suppose that
  memory and time don't run out.
- They rule out a panic in only a few places, and don't rule out a saved row that can't be read. Any
  request may then get `try_again` in place of the reply that's described here.

To check it all, run `stet prove --thorough` and `stet test --thorough --scripts`. The rest of this page
has the details, along with the limits of each proof.

### The proofs in detail

src/outcome.stet says what each command may do.

**A plan**
- The part, the offcuts and the saw cuts cover the panel exactly, with no gap or overlap. Each total
  for the `area` line counts what it names, and they add up.
- The part has the size and material that were asked for, follows its grain, and has no recorded
  blemish on it.
- Each cut runs right across the piece that the last one left, between the offcut and the piece that
  holds the part. It's as wide as `--blade`, unless it only shaves an edge. There's just one
  cut for each side of the part that isn't at the panel's edge.
- A piece's worth is its sound area times the area of its largest clear rectangle. Damaged area never
  adds to it, and marking the same damage again leaves it as it was. That the search then compares the
  right worths is only tested.
- A CUT's offcut is kept if and only if it has a clear square of `--min-side`. Any offcut has its
  panel's material, grain and rack, and just the blemishes that were on that part of the panel.

**The stock**
- A CUT takes out its panel, and puts in each kept offcut under a new number of its own. ADD, MARK,
  MOVE and DROP do just what they were asked. No command touches any other panel.
- A refusal leaves the stock alone, and its reason is true. So `no_fit` is only said if no panel in
  stock could give the part. A CUT only gets `full` if there's a plan for its part whose remainders
  wouldn't fit, though another plan's might.
- The stock never grows past 10,000 panels.
- What's saved is just what the command did, along with its reply. A malformed request changes nothing.
  Nor does a SHOW, which describes the panel that it names.
- No change gives a new panel a number that has been issued, alters a panel's material, size or grain,
  takes a blemish off a panel, or alters a saved reply. A number that has left the stock only returns
  by an UNDO, and on the same panel. These are also checked on every save.

**A job**
- An accepted job has one step for each part on its list, and no others. Each is a plan as above, for
  a panel that was in stock or an offcut of an earlier step.
- No piece is cut twice. An offcut of any size is held if a later step cuts it. Any other is put in
  stock under a new number of its own if it has a clear square of `--min-side`, and else gets no
  number. The fetched panels are taken out, and no other is touched.
- The totals for its `area` line count what they name, and add up exactly to the panels fetched.
- A job that's refused uses no panel or number. A part is only missing if no stock panel or offcut
  that was left at its turn could give it, however small the offcut, and however soon the search
  settles. A job only gets `full` if there's a way to cut its whole list that would leave over 10,000
  panels, though another way might not.
- All of that holds whichever of the three ways is taken. That it's the best of them is only tested.
- Its steps are saved in the same change as its reply and the stock, and no change alters them. A
  STEP of an undone job gets `undone`, and any other's reply is written from those steps alone.
  Fetching them from the store is only tested.
- A TRY or a STEP changes nothing. A TRY's reply keeps to the same rules as a JOB's. That they're the
  same reply is only tested.

**An UNDO**
- Each accepted CUT or JOB is saved with its new labels, and with the panels that it took, as they
  were. The only later change to that record is to mark it as undone, once.
- An UNDO puts all of those panels back and takes all of those labels out, in the same change as its
  reply. It touches no other panel, and uses no number. `back` lists just those panels, and their
  order is only tested.
- A panel comes back with its number, material, size, grain, rack and blemishes. It gains any blemish
  that was marked on a new label cut from it, and no other.
- Such a blemish is placed by where its remainder lay. For a job, what's proved is that this place
  has the remainder's size and earlier blemishes. That it's the very place in the steps is only tested.
- A refusal changes no panel or plan, and its reason is true, except that an older build's plan gets
  `no_such_plan`. No plan is undone twice, or while one of its new labels is out of stock.
- A panel is never in stock with a piece that was planned from it, through any number of plans. That
  leaves out the plans of older builds, which can't be undone, and a piece that you ADD by hand.

**`--next-label`**
- The next number becomes N, or the one that was due if that's higher, and no panel or saved reply
  changes. No change lowers the number that's due, or issues one below it.
- The server doesn't listen until the skip has been saved. That the option's value is passed on to
  that code is only tested.

**Repeats**
- A repeat of a command whose reply was saved changes nothing, and gets that reply. A different
  command with its id changes nothing, and gets `id_reused`. Telling a repeat from a different command
  by its words is only tested.
- Once the server has dealt with a request, it tries to send one reply, and only to the sender. A
  well-formed command gets its saved reply, `id_reused` or `try_again`. Even a repeat may get `try_again`.

**Panics**
- Reading a datagram and writing a command's reply never panic. The search for one part always ends,
  and could only panic if its count of effort overflowed, or if it had no stack for its four levels
  of recursion. The rest of a job's planning isn't covered.

### What's only tested

- Tests check that the options and a request's words are read as they were meant, and which requests
  are malformed.
- A slow model follows the replies to random mixes of commands. It checks the text of each reply, which
  plan is best, and how ties are settled.
- The model also has a twin shop cut a job's parts one by one, in each of the three ways. That checks
  that the parts get the plans that CUTs would, and the order of the job's steps and new numbers.
- A test checks that a list with `any` items does no worse than it would with all of those parts laid
  one way.
- Others check how far a search gets before it settles, that a full stock is searched in time, and that
  each reply fits in one datagram.
- Simulations check that requests are answered at all, that terminals can ask at once, and that a reply
  that was sent survives a crash, a power cut or a failing disk. A skip does too, and a job or an UNDO
  survives whole or not at all.
- Tests damage the saved replies and plans, and check that a request which needs one gets `try_again`
  and changes nothing.
- Tests check that a copy of the data folder can be put back, and that `--next-label` then keeps
  numbers unique. test/backup.stet runs the commands above again and again, and makes each of them
  fail in turn.
- test/readme.stet runs this page's `ask` examples in order, and compares their replies.
