# Reviews

## 2027-01-07, of ed2c55e
No wrong answer was found. One bug was, and it's about speed.

### What was tried
All of it was run through the released C library.
- 527,000 drawn networks of up to 150 junctions, with ties, loops, closed links, orders, reserves,
  pumps, and amounts and ranks at the ends of `int64_t`. Each was checked for a cheaper way to draw
  or pump, and for its exact bottlenecks. Its deliveries had to stay the same when it was
  renumbered, and when its marks, orders and closed reserves were taken away. On the 393,000 with up
  to 7 junctions, each delivery was also compared with a new model in exact fractions. None differed
  or aborted.
- A search for slow shapes at 10,000 junctions: canals side by side, hubs, grids and staircases of
  pumps. The most that 500 pumps were seen to add is 6 s, as README.md says.
- Empty input, eight threads with small stacks, valgrind, and the demo with odd arguments.

### Bugs
1. **One widening canal with wells along it takes 11 to 15 s at 10,000 junctions, and over two
   minutes at 30,000.**
   - Input: n junctions in a row, numbered from 0. Every seventh, from 0 on, has inflow 5. A two-way
     link of capacity 10 × (i + 1) joins i to i + 1. Each junction i has a request for 1,000, of
     rank i. There are no pumps, orders or reserves.
   - The right answer: each request in turn gets 10, or 15 at a well, until the water is gone. One
     pass finds that, so it should take about as long as README.md's other single canals, which is
     0.1 s at 10,000 junctions. Two of those have many intakes or this same ranking. The tickets
     allow their own cases of that size 10 s, and NOTES.md says that larger networks are accepted.
     README.md's table of slow shapes doesn't have this one.
   - What it did: it gave those deliveries, in the times below. With the ranks reversed, 10,000
     junctions take 0.01 s.

     | Junctions | 2,500 | 5,000 | 10,000 | 20,000 | 30,000 |
     |-|-|-|-|-|-|
     | Took | 0.4 s | 2.4 s | 11 to 15 s | 60 s | 130 s |

     At 10,000, adding a two-way link of capacity 2 from each i to i + 10 makes it 23 s. It takes
     many ranks to be this slow: with rank i / 100 it's 6 s, and with four ranks, i / 2,500, 1.3 s.

### Known gaps, for the owner to decide
Each is named in README.md or NOTES.md, or follows from them. Each was run, and could hurt a user.
1. **Bottlenecks can take gigabytes at 10,000 junctions,** and running out of memory aborts the
   caller. Take a one-way row of wells, each with inflow 5 and a request for 20, joined by unlimited
   links. Each bottleneck lists all that's upstream, which is README.md's 900 MB. With an inlet of
   capacity 1 from an unlimited river to each well it's 1.5 GB, and with four inlets each, 4 GB.
2. **Asking for more gets more.** With inflow 100, two farms of one rank that each ask for 100 share
   it evenly. If one asks for 9,900, they get 1 and 99.
3. **An order comes before pumping,** which is the open question in NOTES.md. A request for 80 is
   all pumped from a river of order 1, while a canal from a lake of order 2 stays empty. The ticket
   does say "wherever the plan has a choice", so this is a fair reading.
4. **A bottleneck can name a link that it's no use widening.** Of two full canals of 30 in a row,
   only the second is named. And a request behind a closed link gets the cause `full_links`, even in
   a network with no source at all.
5. **A reserve whose `reserve_rank` is left at 0 is closed to rank 1.** If ranks start at 1, as in
   the demo, a dike gets nothing from a full lake. The bottleneck does say `held_in_reserve`.
6. **A caller from before the pumps can abort,** if it fills in `malloc`ed links field by field.
   `is_pumped` is then left unset. A byte there that's neither 0 nor 1 stops the call, with just
   "Where at the boundary", and a stray 1 marks the link.

## 2027-01-07, a second look, of 34db329
No wrong delivery, abort or leak was found. Two more bugs were, and both are about speed.

### What was tried
All of it was run from C, on the released library.
- A search that bred slow networks, through 34,000 of 1,500 junctions with a handful of ranks. It
  varied the order in which the links are listed, too. The slowest took 26 to 44 s at 10,000
  junctions, and were cut down by hand to the two bugs below.
- 4,300 drawn networks of 10 to 80 junctions, with orders, reserves, pumps and many ties. Each
  delivery was compared with a new model in exact fractions. They agree, once the model gives out
  odd units as in the gap below.
- The tickets' "the same plan as today, as fast". 120,000 drawn networks without pumps got the same
  plans as from bb7bbaf, and the 60,000 without orders or reserves as from d8425f3, in the same time.
- Running out of memory at 4,900 points of a call inside `watershares_TRY`, on four threads at once.
  Each call stopped cleanly and freed everything. Also read-only input, stray bytes in flags and
  padding, the header as C99 and C++, and static and shared linking.
- A million requests, or a million links, on 10,000 junctions. They took under 4 s.

### Bugs
1. **One plain river takes minutes if its links are listed from the mouth upward.**
   - Input: n junctions in a row, numbered from 0. Every second, from 0 on, has inflow 1,000. An
     unlimited one-way link runs from each i to i + 1. They're listed from the mouth, so link 0 runs
     from n - 2 to n - 1, and the last from 0 to 1. There's one request, at n - 1, for
     1,000,000,000. There are no pumps, orders or reserves.
   - The right answer: the request gets all the water, which is 500 × n. How the caller lists its
     links shouldn't matter to the time. README.md gives 0.1 s at 10,000 junctions and 4 s at
     100,000 for shapes that include a long canal with many intakes, and doesn't name this as slow.
   - What it did: it gave that delivery, in these times.

     | Junctions | 10,000 | 30,000 | 50,000 | 100,000 |
     |-|-|-|-|-|
     | Listed from the mouth | 4.7 s | 43 s | 2 minutes | 8 minutes |
     | Listed from the source | under 0.01 s | 0.02 s | | 0.07 s |

     Shuffled links take 0.4 s at 100,000. With an inflow at only every tenth junction it's 143 s.
     At 10,000 it's also slow with two-way links (4.7 s), with inflows of uneven size and spacing
     (1 to 1.5 s), and with a request for 90% of the water (2 s). With a request for 10,000 at every
     junction, in four ranks with the highest nearest the mouth, it's 5 s.
   - The first review's bug also depends on the listing, but the other way round. Its 10,000
     junctions take 17 s with the links in rising order, and 0.07 s in falling order. So a fix should
     be tried on both listings of both.
2. **Giving each source its own order turns 0.01 s into 18 s or more, at 10,000 junctions.**
   - Input: n junctions. Each junction i has inflow 100, order i, and a request for 10, of rank 1.
     There are no pumps or reserves. The links come in three runs, each by rising i:
     - one-way from i to i + 1, of capacity 30 × (i + 1)
     - two-way from i to 37 × i mod n, of capacity 1
     - one-way from n - 1 to every other i, of capacity 3
   - The right answer: everybody is served, from the earliest sources that the links allow. The
     ticket on orders says that networks have up to 10,000 junctions and that every source may have
     its own order, and it allows its own such case 10 s. README.md says that orders take about as
     long as none, and that the slowest drawn network of this size took 4 s.
   - What it did: it served everybody, in the times below.

     | Junctions | 2,500 | 5,000 | 10,000 | 20,000 | 30,000 |
     |-|-|-|-|-|-|
     | Took | 1 s | 4 s | 18 to 20 s | 74 s | 163 s |

     At 10,000, no listing that was tried avoids it: reversed links take 24 s, and shuffled ones
     41 s. With no orders it's 0.01 s, and with order -i, 0.05 s. This shape is less likely than the
     river, since it needs far-reaching links. Without the third run it's 4.7 s, and without the
     second, 0.04 s.

### Known gaps, for the owner to decide
The first review's six still stand. This one is new.
1. **An odd unit doesn't always go to the largest remainder,** as NOTES.md says it does. Junction 0
   has inflow 3, and a link of capacity 1 to junction 1. Three requests at 1, and then three at 0,
   each ask for 10, at one rank. Their exact shares are 1/3 at junction 1 and 2/3 at junction 0, so
   by NOTES.md they'd get 0, 0, 0, 1, 1, 1. They get 1, 0, 0, 1, 1, 0. The program first rounds up
   those who get the smaller fraction of their request, which keeps the link full. That looks fair
   and deliberate, since src/model.tests does the same. But NOTES.md leaves it out, so a planner who
   checks a plan by hand would get another answer.
