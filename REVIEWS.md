# Reviews

## 2027-01-09, at e4659e4
One bug was found, of time and memory. No wrong size, example or limit was found.

### What was tried
- About 170,000 random layouts, through the built program, against a model written for this review. They had bits, alignments, named and shared limits, `--message`, comments and each kind of line end. The maximum, the saved bytes, the exit code and each row of both tables of limits agreed. Rule 8 held, except in the rings that NOTES.md leaves out (2, below).
- By hand: misused names, odd numbers and buffers, lost colons, recursion, sizes at 10^18, nesting at 1,000 and past it, a layout cut short, doubled or in UTF-16, and saving to a folder or to standard output.
- For speed: 500,000 fields, 200,000 names, 20,000 lists with one name, saving a billion items, and large alignments with and without bits.

### Bug: a list of lists with a page alignment uses up memory, and prints nothing
Input, with no options:

    Entry = choice(u1) { data: bytes 4096, skip: { align 4096 } }
    Block = list(u16) of Entry
    Log = list(u16) of Block

**The right answer** is `Log is at most 17592186163201 bytes.` and a listing, in a second or so. That's 16 + 65535 × (16 + 65535 × 32769) bits. The layout is within each of README.md's limits, SPEC.md says that long lists are handled by doubling, and rule 6 says that a list of a billion items doesn't keep me waiting. The program can find the size at once: add `M = list up to 0 of Log` and `--buffer 20000000000000`, and it gives 17592186163202, with M's count, in 0.01 s.

**What it did.** After 15 s it had taken 10 GB, was still growing and had printed nothing, not even the maximum, so I stopped it. Smaller versions do end. Their cost grows with the square of the alignment, so this one would need about a billion rows and over 300 GB:

| Both numbers in Entry | Its tag | Time | Memory | Report |
|-|-|-|-|-|
| 256 | `u1` | 3 s | 1.4 GB | 4 million lines, 283 MB |
| 512 | `u1` | 15 s | 5.7 GB | 17 million lines, 1.1 GB |
| 4096 | varint | 8 s | 5.4 GB | 17 million lines, 1.1 GB |

With just one list, `Log = list(u32) of Entry`, there are as many entries, and it takes 0.1 s.

### For the owner to decide
These look deliberate, or are named in README.md or NOTES.md, but could hurt a user.

1. **Taking a suggestion can make another message in the file overflow, with no warning.** With `MAX = 10`, `Big = list up to MAX of u64` and `Small = list up to MAX of u8`, both fit in 100 bytes. `--buffer 100` measures Small, and says to set MAX to 99. Big is then 793 bytes. Rule 3 says "every message fits my buffer", which holds only for the type that's measured. Should the row say that other types use the name?
2. **In a ring of limits, a list can be cut to 0 though an item would fit.** With `A = 9`, `B = 9`, `M = { x: list up to A of u8, y: list up to B of { p: bytes 10, q: list up to A of list up to B of u8 } }` and `--buffer 13`, the set is A = 9 and B = 0, so y carries nothing. A = 0 and B = 1 would fit, though x would then carry nothing. This is the second open question in NOTES.md.
3. **The first table's heading is untrue of a shared name.** With `N = 50`, `M = { a: list up to N of u8, b: list up to N of u8 }` and `--buffer 60`, a's row gives 29 "if only that list changes". Someone who writes 29 in that list alone gets 81 bytes. The row does say to set N. This is the first open question in NOTES.md.
4. **A misspelt type in a choice makes the maximum too small, with no warning.** `Beat = u32` and `M = choice { idle, Beet }` gives 1 byte and exit 0. So does a choice with `steps` on one line and `uint32` on the next. README.md warns of the first.
5. **`--save` can overwrite a layout that was changed on its way in.** `sed s/200/100/ my.layout | largest - --save my.layout` replaces the layout with the example's bytes. NOTES.md names this gap.

## 2027-01-09, second review, at 3f045df
No new bug was found. The code hasn't changed since the review above, so its bug and its five questions are still open.

### What was tried
- About 346,000 random layouts, through the built program, against a new model that reads the text and writes the whole report. Half had tokens dropped, added or changed, or were cut short. Each report and exit code agreed, to the character. That covers what the first review didn't compare: the listing's names, indentation and sizes, the reasons for being unbounded, which list gets spare room first, and which layouts are refused. The wording of errors wasn't compared.
- About 90,000 of those, with no named limit, also through the program as it was before the ticket (a5ed375). The output was the same.
- Saving through a dangling, looping or hard link, to a named pipe, past a limit on file size, from sixteen runs at once, and when interrupted or killed. No file was left half replaced. Also file names that aren't UTF-8, C preprocessor lines in a layout, and the program piped into itself.
- For speed: a thousand lists in a choice, in separate definitions and inside an empty list, and large alignments in wide records and in types that aren't measured.

### For the owner to decide
Both are within what README.md says, but could hurt a user.

6. **One list with no room for an item undoes the fair split of the others.** With `M = { a: list up to 200 of u8, b: list up to 200 of u8 }` and `--buffer 100`, the set is 49 and 49. Add `c: list up to 1 of bytes 200`, and it's 97, 0 and 0, so b carries nothing, though 49, 48 and 0 would fit. Rule 8 allows it, since b's item doesn't fit once a has 97. Should the other lists be cut to one length again, once c is 0?
7. **Types that aren't measured can make `--buffer` take minutes.** `Ping = { a: list(u16) of u8, b: list(u16) of u8 }` with `--buffer 1000` takes 0.02 s. Put a hundred types above it that it doesn't use, each like `T0 = list(u32) of { a: u1, align 65536, b: u8 }`, and the same limits take 123 s and 2.4 GB. With `align 4096` it's 7 s. README.md says that large alignments are slow, but not that those in other types count. A wide record is slow too, with just two lists: `u1`, `align 4096` and then 2,000 fields take 9 s to find limits for, and 20,000 take 82 s. I don't count these as bugs, since only unlikely layouts took minutes.
