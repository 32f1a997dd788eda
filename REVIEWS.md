# Reviews

## 2027-01-07, of ed2c55e
No wrong answer was found. One bug was, and it's about speed.

### What was tried
All of it was run through the released C library.
- 527,000 drawn networks of up to 150 junctions, with ties, loops, closed links, orders, reserves,
  pumps, and amounts and ranks at the ends of `int64_t`. Each was checked for a cheaper way to draw
  or pump, and for its exact bottlenecks. Its deliveries had to stay the same when it was
  renumbered, and when its marks, orders and closed reserves were taken away. On the 393,000 with up
  to 7 junctions, each delivery was also compared with a new model in exact fractions. None differed
  or aborted.
- A search for slow shapes at 10,000 junctions: canals side by side, hubs, grids and staircases of
  pumps. The most that 500 pumps were seen to add is 6 s, as README.md says.
- Empty input, eight threads with small stacks, valgrind, and the demo with odd arguments.

### Bugs
1. **One widening canal with wells along it takes 11 to 15 s at 10,000 junctions, and over two
   minutes at 30,000.**
   - Input: n junctions in a row, numbered from 0. Every seventh, from 0 on, has inflow 5. A two-way
     link of capacity 10 × (i + 1) joins i to i + 1. Each junction i has a request for 1,000, of
     rank i. There are no pumps, orders or reserves.
   - The right answer: each request in turn gets 10, or 15 at a well, until the water is gone. One
     pass finds that, so it should take about as long as README.md's other single canals, which is
     0.1 s at 10,000 junctions. Two of those have many intakes or this same ranking. The tickets
     allow their own cases of that size 10 s, and NOTES.md says that larger networks are accepted.
     README.md's table of slow shapes doesn't have this one.
   - What it did: it gave those deliveries, in the times below. With the ranks reversed, 10,000
     junctions take 0.01 s.

     | Junctions | 2,500 | 5,000 | 10,000 | 20,000 | 30,000 |
     |-|-|-|-|-|-|
     | Took | 0.4 s | 2.4 s | 11 to 15 s | 60 s | 130 s |

     At 10,000, adding a two-way link of capacity 2 from each i to i + 10 makes it 23 s. It takes
     many ranks to be this slow: with rank i / 100 it's 6 s, and with four ranks, i / 2,500, 1.3 s.

### Known gaps, for the owner to decide
Each is named in README.md or NOTES.md, or follows from them. Each was run, and could hurt a user.
1. **Bottlenecks can take gigabytes at 10,000 junctions,** and running out of memory aborts the
   caller. Take a one-way row of wells, each with inflow 5 and a request for 20, joined by unlimited
   links. Each bottleneck lists all that's upstream, which is README.md's 900 MB. With an inlet of
   capacity 1 from an unlimited river to each well it's 1.5 GB, and with four inlets each, 4 GB.
2. **Asking for more gets more.** With inflow 100, two farms of one rank that each ask for 100 share
   it evenly. If one asks for 9,900, they get 1 and 99.
3. **An order comes before pumping,** which is the open question in NOTES.md. A request for 80 is
   all pumped from a river of order 1, while a canal from a lake of order 2 stays empty. The ticket
   does say "wherever the plan has a choice", so this is a fair reading.
4. **A bottleneck can name a link that it's no use widening.** Of two full canals of 30 in a row,
   only the second is named. And a request behind a closed link gets the cause `full_links`, even in
   a network with no source at all.
5. **A reserve whose `reserve_rank` is left at 0 is closed to rank 1.** If ranks start at 1, as in
   the demo, a dike gets nothing from a full lake. The bottleneck does say `held_in_reserve`.
6. **A caller from before the pumps can abort,** if it fills in `malloc`ed links field by field.
   `is_pumped` is then left unset. A byte there that's neither 0 nor 1 stops the call, with just
   "Where at the boundary", and a stray 1 marks the link.
