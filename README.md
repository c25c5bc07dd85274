# Find Me an Offcut

A UDP server for a shop's racks of leftover plywood and acrylic. A terminal at the saw asks for a
part. The server picks a panel and an order of straight cuts that avoids the recorded blemishes, and
replies with the rack, the cuts and new labels for the pieces that are worth keeping.

## Running it

    stet build
    tmp/main --listen 127.0.0.1:7400

`--data DIR` is where the stock is saved (`data`), `--blade MM` is the width of a saw cut (3), and a
remainder is kept if it has a blemish-free square of `--min-side MM` (100). There's no sign-in, and
replies are larger than requests, so listen only on a network that you trust.

In another bash:

    $ ask() { { echo "$*" >&3; timeout 15 dd bs=1400 count=1 status=none <&3; } 3<>/dev/udp/127.0.0.1/7400; }
    $ ask ADD office-1 birch-18 1200x800 length A3 40x40@100,20
    OK office-1
    panel 1 birch-18 1200x800 length A3
    blemish 40x40@100,20
    $ ask CUT saw-1 birch-18 600x700 length
    OK saw-1
    take 1 birch-18 1200x800 length A3
    part 600x700@0,100
    cut right 3x800@600,0 leaves 600x800
    keep 597x800@603,0
    label 2 birch-18 597x800 length A3
    cut bottom 600x3@0,97 leaves 600x700
    scrap 600x97@0,0
    area 960000 part 420000 keep 477600 scrap 58200 kerf 4200

## The protocol

A request is one datagram of words, of up to 1,400 bytes. Anything that doesn't begin with a verb and
an id gets no reply.

| Request | What it does |
|-|-|
| `CUT id material size grain` | Plans a part, and swaps the panel for its remainders. The grain is `length`, `width` or `any`. |
| `ADD id material size grain rack blemish…` | Gives a panel a number. The grain is `length`, `width` or `none`. |
| `SHOW id number` | Describes a panel. |
| `MARK id number blemish` | Records another blemish. |
| `MOVE id number rack` | Records a new rack. |
| `DROP id number` | Takes a panel out of the stock. |

- **Ids.** Give each request an id that no terminal has ever used, such as the terminal's name and
  the time. Send the same request again until it's answered. Replies to all but SHOW are saved for good.
- **Names.** An id, a material or a rack is up to 40 letters, digits and `-_./`. Put the thickness in
  the material's name.
- **Sizes** are `LENGTHxWIDTH`, in whole millimeters up to 10,000. The grain names the side that it
  runs along, which needn't be the longer one.
- **Positions.** Lay a panel with its label at the bottom left and its length running to the right.
  `40x40@100,20` is then a rectangle whose corner is 100 mm to the right and 20 mm up. Stick a new
  label at its piece's bottom left, before you turn the piece.
- **A plan** lists the cuts in order. Each has the side of the part that it's on, the strip that the
  blade removes, and the size of the piece that still holds the part. Then comes the offcut, if
  there is one. All positions are on the uncut panel.

The reply begins with `OK id`, or is `ERR id reason`:

| Reason | Meaning |
|-|-|
| `no_fit` | No panel can give the part. |
| `try_again` | It may or may not have been saved. Send it again with the same id. |
| `id_reused` | A different request had this id. |
| `no_such_panel` | That number isn't in stock. |
| `full` | The stock would have over 10,000 panels. |
| `too_many_blemishes` | A panel has 16 at most, so draw one rectangle around those that are close. |
| `blemish_outside` | The blemish isn't wholly on the panel. |
| `bad_arguments`, `bad_material`, `bad_size`, `bad_grain`, `bad_rack`, `bad_label`, `bad_blemish` | The request is malformed. |

## How it chooses

A piece is worth its area times the area of its largest blemish-free rectangle, and scrap is worth
nothing. The server tries the part in each corner of each clear area of each panel, with every order
of cuts, and takes the plan that loses the least worth. So it uses up small panels before it cuts
into large ones. If thousands of panels are heavily blemished, it settles for the best of the
smallest ones that fit, which keeps a search to a few seconds.

## What's proved

- The part, the offcuts and the saw cuts cover the panel exactly, with no gap or overlap, and the
  totals for the `area` line add up.
- The part has the size and material that were asked for, follows its grain, and has no recorded
  blemish on it. A remainder has just the blemishes that were on that part of the panel.
- Each cut runs right across the piece that the last one left, and is as wide as the blade unless it
  only shaves an edge.
- `no_fit` is only said if no panel in stock could give the part.
- After a CUT its panel is out of the stock, and each new label is in it, as that cut's offcut.
- A repeat of any request but SHOW gets its saved reply and changes nothing more. No
  command alters a saved reply, or gives a new panel a number that has been issued.

The proofs take the store's word for how its tables work, and don't rule out a panic, which would
leave that request unanswered and unsaved.

These are only tested: reading requests, the text of replies, which plan is best and which offcuts
are kept (against a slow model), saws that ask at once, and that a reply that was sent survives a
crash, a power cut or a failing disk.
