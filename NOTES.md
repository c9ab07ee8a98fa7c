# Notes

## Rules that must always hold
1. No valid message is longer than the reported maximum.
2. The example is a valid message, and is exactly as long as the reported maximum.
3. If I use a suggested list limit, every message fits my buffer.
4. A suggested limit wastes nothing: one more item wouldn't fit, or couldn't be counted.
5. A layout is called unbounded if its messages can grow without bound, and only then.
6. A list of a billion items doesn't keep me waiting, and never gives a wrapped or rounded size.
7. An alternative that has lost the colon before a type on the same line is refused, whatever that type is called.
8. A set of limits cuts a list to 0 only if one item wouldn't fit, even with the lists inside it empty and the others as the set gives them.
9. A message is rounded up to whole bytes once, at its end. No bit is added anywhere else, unless an `align` asks for it.
10. Naming a limit never changes the maximum, the listing or the saved bytes.
11. A listing is printed whole or not at all, and its length never costs me the maximum.
12. A set of limits never leaves a list empty to give another its second item.
13. If a suggested limit would overflow a type in my file that fits now, I'm told which.

Rules 3 and 4 are about the type that's measured. Rules 1 to 4 hold with fields, tags and counts of any width. I take a suggestion for a named limit by editing the line that defines the name, so in rules 3, 4 and 8, lists that share a name count as one list. For limits that hold each other in a ring, rule 8 stands as README.md words it.

## Other rules
- A layout is UTF-8, with or without a byte-order mark, and its lines may end in LF, CR LF or CR.
- In the example, fields and padding are zeros and every list is full. Each choice takes the alternative that ends furthest on, to the bit, and the first of them if there's a tie.
- Only `u1` to `u64` and `i1` to `i64` are integer types. Names such as `u0`, `u08` and `u65` are ordinary ones, which a layout may define.
- `optional(varint)` is allowed, as `choice(varint)` is, and its tag takes 8 bits.
- A message whose last byte, once it's filled, brings it to 10^18 bytes is too large to measure.
- The listing spells a part out once for each position in its alignment cycle, taken to the bit. So a part with no `align` in it is spelled out once, and one with `align 1` up to eight times.
- A list has one limit, however many times its definition is used.
- The first table is headed "if only that list changes", even where a row is about all the lists with its name. Such a row says "not even 0 fits" only if setting the name to 0 wouldn't fit.
- A list's own suggestion may be above its present limit, but never above what its count can hold. For a name, that's the narrowest count that uses it anywhere in the file, even outside the message, since a higher number would be refused. No suggestion is above 10^18.
- A warning names every definition that would overflow, even one that's only a part of others or another name for one. Each is measured as a message of its own.
- A limit can't be defined as another limit, since `B = A` uses A as a type. A limit's line is the one that its name is on.
- Limits for all the lists together are given only if the message doesn't fit and has several lists. None is raised.
- A list that wasn't cut still has its turns, and the lists that it holds wait for it. That goes for a list whose limit is 0 too. A list that no message has gets no turns, so none waits for it.
- Arrays and optional parts are never changed to make a message fit.
- What's inside a list that's written with a limit of 0 is in no message, so it can't make the layout unbounded, and its own lists get no suggestions.
- A definition that always holds itself has no message that ends, so it's refused as a mistake, and not called unbounded.
- If `--save` can't write the example, the file is left as it was and the report is still printed. It never overwrites the layout's file, or any file with just the same text, so a layout from standard input is safe too, unless it was changed on the way.
- `--save` refuses the regular file that standard output goes to, by any name or link. A name for a stream, such as /dev/stdout, /dev/fd/1 or a link straight to one, isn't refused: there the example comes before the report.
