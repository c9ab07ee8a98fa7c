# Largest Possible Message

A small device, such as a smart ring, has to set aside its transmit buffer before it knows what it will send. If the buffer is too small, some rare message overflows it, and if it's too large, scarce memory is wasted. So whoever writes the firmware or designs the protocol needs to know how long a message can possibly be.

That's hard to add up by hand. A message may have optional parts, alternatives and lists, and because of padding, a shorter alternative can make the longer message.

You describe your messages in a short text file, called a layout. The command `largest` then works out the exact size of the longest one, shows a message of that size, and suggests how long your lists can be if every message has to fit a buffer.

## A first run
The layout examples/ring.layout describes one report. It has a kind, a battery level that may be left out, up to 60 heartbeats, one of three events, and up to 40 bytes of log:

    # What a smart ring sends to its phone.
    Beat = { gap: u16, quality: u8 }

    Report = {
      kind: u8
      battery: optional u8
      beats: list(u8) up to 60 of { align 2, beat: Beat }
      event: choice {
        idle
        tap: array 5 of i8
        walk: { align 4, steps: u32 }
      }
      log: list up to 40 of u8
    }

From the project's top folder, build the command, and ask whether every report fits in 244 bytes:

    stet build -o tmp/largest
    tmp/largest examples/ring.layout --buffer 244

It prints this, and exits with 1, since some don't:

    Report is at most 290 bytes.

    A message of that size:
    offset  size  part
         0   290  Report
         0     1    kind
         1     2    battery
         1     1      tag = 1
         2     1      present
         3   240    beats
         3     1      count = 60
         4     3      [0]
         4     0        align 2
         4     3        beat
         4     2          gap
         6     1          quality
         7     4      [1]
         7     1        align 2
         8     3        beat: as at offset 4
        11   232      [2] to [59]: repeating the 4 bytes at offset 7
       243     6    event
       243     1      tag = 1
       244     5      tap
       244     1        [0]
       245     4        [1] to [4]: repeating the 1 byte at offset 244
       249    41    log
       249     1      count = 40
       250     1      [0]
       251    39      [1] to [39]: repeating the 1 byte at offset 250

    It doesn't fit in 244 bytes: it's 46 over.

    The highest limit that fits, if only that list changes:
    now  limit  message  list
     60     48      242  Report.beats (line 7)
     40      -        -  Report.log (line 13): not even 0 fits

    With all of these limits together, it's at most 242 bytes:
    now  limit  list
     60     48  Report.beats (line 7)
     40     40  Report.log (line 13)

### Reading the report
**The first line** is the answer: no report is longer than 290 bytes. If there's no maximum, as when a list has no limit, the report says why.

**The listing** shows a message of just that size. Each row is a part, with the offset at which it starts and its size in bytes, and the rows that are indented below it are inside it.
- A `tag` says which alternative was taken, or that an optional part is there. A `count` says how many items a list has, and `[0]` is the first of them.
- An `align` row is padding. Here the first heartbeat needs none, and the second needs a byte.
- To keep the listing short, `as at offset 4` stands for a copy of the part at that offset, and `repeating` stands for items that go on like the earlier ones.

The rest is printed only with `--buffer`. It says whether every message fits, and then gives two ways to choose limits for the lists. In both tables, `now` is the limit that the layout has, and `limit` is the one that's suggested.

**The first table** is for changing just one list, so take only one of its rows. Cutting `beats` from 60 to 48 would make the longest `message` 242 bytes. Cutting `log` alone is no use, since the message would be too long even with an empty log. If there's room to spare, this table says how far each list could grow.

**The second table** is for changing all the lists at once, so take all of its rows. It's given only if the message doesn't fit and has several lists, and it raises no limit. If the message wouldn't fit even with every list empty, the report says so in place of both tables.

## Options and exit codes
| Option | What it does |
|-|-|
| `-b`, `--buffer BYTES` | Says whether every message fits, and suggests list limits |
| `-m`, `--message NAME` | Measures that type, and not the last one |
| `-s`, `--save FILE` | Writes the example's bytes to a file |

A layout named `-` is read from standard input.

The exit code is 0 if there's a maximum and it fits any buffer that was given, 1 if not, 2 for a bad layout or command line, and 3 if the example or the report couldn't be written. A closed pipe ends it with 141. If `--save` names the layout, or the file that the report goes to, nothing is saved and the code is 3.

## Layouts
A layout is a series of definitions, `Name = type`, or `NAME = 60` for a list's limit. A type may use the definitions above it, and itself. `#` starts a comment. Where one alternative ends and the next begins on the same line, they need a comma if either has no type, so a lost colon, as in `choice { idle, steps uint32 }`, is refused. Other commas between fields or alternatives are optional.

| Type | What it holds |
|-|-|
| `u1` to `u64`, `i1` to `i64`, `f32`, `f64` | That many bits, of any value |
| `bytes N` | N bytes, of any value |
| `{ a: T, b: T }` | Each field in turn, with no padding unless it's asked for |
| `align N`, among a record's fields | Padding up to a multiple of N bytes from the start of the message. N needn't be a power of two |
| `optional T` | A tag of 0, or a tag of 1 and a T |
| `choice { a: T, b }` | A tag, counted from 0, and then that alternative. One with no type is empty, and can't have the name of a type: write `b: {}` if it must |
| `array N of T` | Exactly N items, with no count |
| `list up to N of T` | A count, and then that many items. N is in digits, or is a named limit |
| `list of T` | The same, with any count that can be written |

**Check the spelling of alternatives that have no type.** A misspelt type that stands alone, like `Beet` in `choice { idle, Beet }`, can't be told from an empty alternative. It's read as one with no warning, and the maximum leaves out the bytes that you meant it to have. The same goes for a lost colon at the end of a line, as with `steps` on one line and `uint32` on the next.

A tag or a count is a varint (LEB128, in its shortest form). For a fixed one, give it a width from `u1` to `u32`, as in `choice(u2)` or `list(u16)`. An optional part's tag is 8 bits, unless it's given a width too, as in `optional(u1) T`. So `list(u5) of T` has at most 31 items, while `list of T` is unbounded, as is a definition that holds itself.

### How large a layout can be
Sizes are exact below 10^18 bytes, and a larger layout is reported as too large to measure. All of a file's alignments need a common multiple of at most 65,536 bytes, parts may nest 1,000 deep, and `--save` writes up to 1 GiB.

A listing has at most 1,000,000 rows below its column headings, counting any `fill`. A longer one is replaced, with its headings, by `A message of that size is too long to list: over 1000000 rows.` The rest of the report, the exit code and `--save` work as usual.

## Packing
Every part starts at the very next bit, even a `u8`, `bytes N`, a varint, a record or an item. Only `align` adds padding, and `align 1` pads to the next byte. Zero bits fill out the message's last byte, so the maximum, the buffer and the sizes beside limits are whole bytes.

examples/pulse.layout is:

    # A packet of pulse samples, packed to the bit.
    Pulse = {
      worn: u1
      battery: optional(u1) u7
      samples: list(u7) of u18
    }

and with `--buffer 244`, the command prints:

    Pulse is at most 288 bytes.

    A message of that size (bytes:bits):
    offset   size  part
       0:0  287:6  Pulse
       0:0    0:1    worn
       0:1    1:0    battery
       0:1    0:1      tag = 1
       0:2    0:7      present
       1:1  286:5    samples
       1:1    0:7      count = 127
       2:0    2:2      [0]
       4:2  283:4      [1] to [126]: repeating the 18 bits at offset 2:0
     287:6    0:2  fill

    It doesn't fit in 244 bytes: it's 44 over.

    The highest limit that fits, if only that list changes:
    now  limit  message  list
    127    107      243  Pulse.samples (line 5)

If any offset or size in the listing isn't whole bytes, they're all written as bytes:bits, so 18 bits is `2:2`. The `fill` isn't part of the first row's size.

**The order of the bits.** Each byte is filled from its lowest bit, and a tag or a count goes lowest bit first, so a `u16` that starts on a byte is little-endian. A varint is its usual bytes, each written that way. So `{ a: u7, b: list(u3) up to 5 of u1 }` is saved as hex 80 02, and `{ a: u1, b: list up to 200 of {} }` as 90 03 00.

## Named limits
A definition may be a number from 0 to 10^18, which the lists below it can use as their limit. examples/night.layout is:

    # From night.h
    MAX_STAGES = 480
    MAX_TEMPS = 4

    Night = {
      stages: list(u9) up to MAX_STAGES of u2
      temps: list(u3) up to MAX_TEMPS of i11
    }

and with `--buffer 20`, the report ends by saying which lines to edit:

    The highest limit that fits, if only that list changes:
    now  limit  message  list
    480     52       20  Night.stages (line 6): set MAX_STAGES (line 2)
      4      -        -  Night.temps (line 7): not even 0 fits

    With all of these limits together, it's at most 20 bytes:
    now  limit  list
    480     52  Night.stages (line 6): set MAX_STAGES (line 2)
      4      4  Night.temps (line 7): set MAX_TEMPS (line 3)

Limits and types share one set of names, but a field or an alternative may have a limit's name, and a limit may go unused. A limit isn't a type or a message, so a file needs at least one type. Arrays, `bytes` and `align` take only digits.

**Lists that share a name count as one list** in both tables, since setting the name changes them all. Each has a row with the same numbers, which hold when they all have that limit, and each of their counts can hold it. To get a separate limit for each, give them separate names.

## Other types in the file
Limits are suggested for the type that's measured, but other types may use the same list or name. A row of the first table names each type that fits the buffer now and wouldn't with that row's limit, in the file's order. With `MAX = 10`, `Big = list up to MAX of u64` and `Small = list up to MAX of u8` on three lines, `--buffer 100` gives:

    now  limit  message  list
     10     99      100  Small (line 3): set MAX (line 1); too high for Big

The warning changes neither the numbers nor the exit code. A type that's already too long isn't named. The second table needs no warning, since it raises no limit.

## Limits together
The second table's set of limits is found in three steps:
1. Every list starts at 0, and each in turn gets one item if the message still fits. A limit that's written as 0 stays 0.
2. Those that got none stay at 0. The others are cut to the greatest single length that fits, with none above its own limit.
3. Each list has another turn, to get back all that there's room for.

So a list with no room for even one item doesn't change how the others share the buffer. In both rounds, each turn goes to the list that's written first in the file, of those still waiting that no waiting list holds. A list holds every list inside its items, at any depth and through the definitions that they use, but not through a definition's use of itself.

So outer lists get their room first. If not even one outer item fits, the outer list gets 0, and a list that's only used inside it keeps its limit.

Lists that share a name take one turn together. So a list is passed over while another with its name is waiting inside a waiting list that has a different limit.

### Limits in a ring
Named limits can hold each other in a ring, as in `list up to N of list up to 5 of list up to N of u8`, where N holds the 5 and the 5 holds N. That has two effects:
- If every waiting list would be passed over, none is.
- Less is promised about cutting a list to 0, if it's in the ring or is held by it. An inner limit that's also used outside that list isn't emptied to make room for it. So the list can get 0 though emptying that limit would make room for an item.

## What's proved
Stet's prover has checked the following for every layout that the command accepts, with fields, tags and counts of any width. They're about the one type that's measured, unless they say otherwise, and lists that share a named limit count as one list.

**The maximum and the example**
- No valid message is longer than the maximum, and one is exactly that long.
- A layout is called unbounded if its messages can grow without bound, and only then. One is called too large to measure only if it's bounded, and some message is 10^18 bytes or more.
- The bytes that are built for `--save` are a valid message, with zeros to fill out the last byte, and are exactly as long as the maximum.
- The listing's rows spell out those same bytes, to the bit, with no gap or overlap. That includes the fill, and the rows that copy or repeat earlier bits. The listing is given whole or not at all, and never has over 1,000,000 rows.

**The first table**
- If you use a row's limit, every valid message fits the buffer, and the longest has the size that's given.
- That limit is the highest that fits and that the list's count can hold, which for a varint is up to 10^18. A list is said to have none only if not even 0 fits.
- The types that are found for a row's warning are all those in the file that fit the buffer now and wouldn't with that row's limit, and no others.

**The second table**
- If you use all of its limits, every valid message fits the buffer, and the longest has the size that's given. Such limits are found unless the message doesn't fit even with every list empty.
- No limit is raised, so no other type that fits now becomes too long.
- No room is wasted: a limit that's lowered wouldn't fit if it were one higher.
- The room is shared evenly. If cutting all the longer lists to one length would fit, no list is cut below that length. The same is true among the lists that get any items, with the rest empty.
- A list is cut to 0 only if one item wouldn't fit, even with the lists inside it empty and the others cut to one item each. So it wouldn't fit beside the others as suggested, and no list goes empty to give another its second item. Emptying the inner lists empties those that share their names too, unless that's the name being tried with one item. Less is proved for [limits in a ring](#limits-in-a-ring).

Working out any of those always comes to an end, and doesn't crash unless it runs out of memory or stack. Nothing is proved about how much time or memory it takes.

### What the proofs rely on
The proofs start once the layout's text has been read, and stop at the numbers, rows and bytes that are handed over to be printed or saved.

They're only as right as their definition of a valid message, in which each part starts at the very next bit, and only the end of the message is rounded up to a byte. To check that against your own format, read src/message.stet, with src/prefix.stet for tags and counts and src/packing.stet for the order of the bits.

They also rely on the layout being well formed: for instance, that each definition has a message that ends. That's checked on every call as the layout is read, so a slip there would stop the command, and not give a wrong answer.

## What's only tested
- Reading a layout's text, and refusing a bad one, is only tested. That includes the limit on nesting, which keeps the work within the stack.
- So are looking up a named limit and finding the lists that share it, and that naming a limit doesn't change the maximum, the listing or the saved bytes.
- Tests cover which results are printed, how they're written in bytes or as bytes:bits, saving the file, and the exit codes.
- In the listing, they cover which part each row stands for, its name and indentation, and the size of a row that has others below it. They also check that a listing is left out only if it would have over 1,000,000 rows.
- They cover the names and lines that say why a layout is unbounded, which list a limit is for, or which name to set, and the order of the types in a warning.
- They cover which list gets a first item or spare room first, beyond what's proved about cutting a list to 0.
- Speed is tested with lists of billions of items, with types that the message doesn't use, and when saving up to 1 GiB.

Random layouts are also checked against a model that follows every valid message, from their text to what's printed and saved. Half are packed to the bit. Some have named limits, which are often shared. Some have a count or a tag near where a varint gains a byte. For those, the model follows just the longest message at each position in the alignment cycle.

## How it works
Each part gets a table of the most bits that it adds from each position in its alignment cycle (src/profile.stet). Tables combine for a record or a choice, and a list's is found by doubling, so a limit of a billion takes 30 rounds. A record of half a million fields takes about half a second, and finding limits for a thousand lists takes under a second, if the alignments are small. Time and memory grow with the cycle, and finding limits also with the square of the number of lists: with `align 4096`, a hundred lists take a second or two, and a thousand take two minutes. Those times are for a file whose widths are all whole bytes. Any other has a position for each bit of its cycle, so its tables take up to eight times the time and memory.

Every type in the file is measured once. Limits are then tried on a copy of just the definitions that the message uses (src/excerpt.stet), so other types add little to that time, whatever their number, widths or alignments.

The example is built by following the same rows as the listing (src/walk.stet), so `--save` copies what repeats, and builds a billion items in about a second, whichever bit they start on. It keeps no rows, so it can follow a listing that's too long to print, at over ten million rows a second.

## Finding your way in the code
`stet prove` checks the proofs, and `stet test --scripts` runs the tests. NOTES.md has the rules that must always hold, and the fine points that this page leaves out.

| To see | Read |
|-|-|
| The command, and the words that it prints | src/main.stet and src/report.stet |
| How a layout is read and stored | src/parser.stet and src/layout.stet |
| How the maximum is found | src/profile.stet, src/sizes.stet and src/bound.stet |
| The rows of a longest message | src/walk.stet, which src/listing.stet and src/example.stet both follow |
| The first table | src/alone.stet, and src/overflows.stet for its warnings |
| The second table | src/together.stet, and src/turns.stet for the order of turns |
| How both tables search for a limit | src/limits.stet, src/search.stet and src/trial.stet |
| What the claims mean | src/message.stet, src/longest.stet and src/fitting.stet. The proofs' own steps are in src/proofs/ |
| Tests of the whole command | src/command/, which has a file for each subject |
| The model that tests compare against | src/model.tests |
| Tests of the built program, with real files and the largest inputs | The scripts in test/ |
