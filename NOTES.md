# Notes

## Rules that must always hold
1. No valid message is longer than the reported maximum, whatever the widths of its fields, tags and counts.
2. The example is a valid message, and is exactly as long as the reported maximum, with any widths.
3. If I use a suggested list limit, every message of the type that's measured fits my buffer, and nothing is wasted: one more item wouldn't fit, or couldn't be counted. That holds with any widths. I take a suggestion for a named limit by editing the line that defines the name, so lists that share a name count as one list.
4. If a suggested limit would overflow another type in my file that fits now, I'm told which.
5. A set of limits cuts a list to 0 only if one item wouldn't fit, even with the lists inside it empty and the others cut to one item each. So it never leaves a list empty to give another its second item. Lists that share a name count as one list, and for limits that hold each other in a ring, this stands as README.md words it.
6. A layout is called unbounded if its messages can grow without bound, and only then.
7. A list of a billion items doesn't keep me waiting, and never gives a wrapped or rounded size.
8. A listing is printed whole or not at all, and its length never costs me the maximum.
9. A message is rounded up to whole bytes once, at its end. No bit is added anywhere else, unless an `align` asks for it.
10. Naming a limit never changes the maximum, the listing or the saved bytes.
11. An alternative that has lost the colon before a type on the same line is refused, whatever that type is called.

## Other rules
### Layouts
- A layout is UTF-8, with or without a byte-order mark, and its lines may end in LF, CR LF or CR.
- Only `u1` to `u64` and `i1` to `i64` are integer types. Names such as `u0`, `u08` and `u65` are ordinary ones, which a layout may define.
- `optional(varint)` is allowed, as `choice(varint)` is, and its tag takes 8 bits.
- A limit can't be defined as another limit, since `B = A` uses A as a type. A limit's line is the one that its name is on.
- A definition that always holds itself has no message that ends, so it's refused as a mistake, and not called unbounded.
- What's inside a list that's written with a limit of 0 is in no message, so it can't make the layout unbounded, and its own lists get no suggestions.
- A message whose last byte, once it's filled, brings it to 10^18 bytes is too large to measure.

### The example and its listing
- In the example, fields and padding are zeros and every list is full. Each choice takes the alternative that ends furthest on, to the bit, and the first of them if there's a tie.
- The listing spells a part out once for each position in its alignment cycle, taken to the bit. So a part with no `align` in it is spelled out once, and one with `align 1` up to eight times.
- If `--save` is refused or can't write the example, the file is left as it was and the report is still printed. It refuses the layout's file and any file with just the same text, so a layout from standard input is safe too, unless it was changed on the way. It also refuses the regular file that standard output goes to, by any name or link, but not a name for a stream, such as /dev/stdout, /dev/fd/1 or a link straight to one. There the example comes before the report.

### Suggested limits
- Only lists' limits are changed to make a message fit, and never arrays or optional parts. A list has one limit, however many times its definition is used.
- A name's suggestion is never above what the narrowest count that uses it can hold, anywhere in the file and even outside the message, since a higher number would be refused.
- A warning names every definition that would overflow, even one that's only a part of others or another name for one. Each is measured as a message of its own.
- A list that wasn't cut still has its turns, and the lists that it holds wait for it. That goes for a list whose limit is 0 too. A list that no message has gets no turns, so none waits for it.
