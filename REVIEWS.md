# Reviews

## 2027-01-09, at 18a3c08
Two bugs, both in which path is matched. I found none in the pickup and the drop-off, the datagrams or the server.

### What I tried
All of it was on the built program, with made-up maps.
- Orders that begin or end between samples, in a gap, past the recording, or at second 4,294,967,295, and bad values of each flag.
- Loops, laps, turns back, dead ends, a divided road, wrong-way rides, waits, frozen and stray positions, and samples from 1 s to 10 minutes apart.
- About 29,000 random short trips and 20,000 damaged datagrams. None got "the server has a bug", and no order's reply changed when the samples outside it were dropped.
- 24 callers at once, a repeat and a restart, which all gave the same reports.
- Trip and map files that are cut short, doubled, or have CRLF or a byte order mark.
- On a map of Jakarta's size, a 52 km ride and an 8-hour wait. The slowest reply took 10 s, for a 47 km gap among poor samples.

### Bugs
Places are (meters east, meters north). The *grid* has a two-way residential street every 100 m in both directions, from -500 to 2,500 east and from -800 to 800 north. Samples begin at second 0, end at the ride's end, have an accuracy of 5 m, and are exact unless they're said to be moved. Each ride is sent with `--paid 2000`.

**1. One to three samples that jump in the middle of a ride add a trip around a block. It isn't marked, and a fare that was paid in full is called short.**

Ride the grid from (0, 0) to (2000, 0) at 10 m/s, and move some samples north, as a reflection off a building does.

| Samples | Moved | Reported | Sure distance |
|-|-|-:|-:|
| Every 5 s | Seconds 100, 105 and 110, by 200 m | 2,400 m | 2,278 m |
| Every 5 s | Seconds 100 and 105, by 100 m | 2,200 m | 2,084 m |
| Every 10 s | Second 100, by 60 m | 2,200 m | 2,084 m |

- **The right answer** is about 2,000 m and "no shortfall found", or at least a weak stretch there, so that the extra meters aren't sure. Rule 6 in NOTES.md says that noise doesn't make a trip much longer, even if the phone doesn't know how poor its positions are. None of README.md's exceptions fits, since this isn't a smooth drift, a wait, or a first or last sample. In the first row, the samples leap 206 m in 5 s, out and then back, which is 148 km/h on a ride at 36.
- **The program** gave all of the meters as observed, with no weak stretch, and the verdict "less than you rode". The first row's path leaves the street at 900 east, runs along 200 north, and comes back at 1,100 east.

**2. A short ride up a dead end or back along a street is left out whole, though the samples show it. It isn't marked, and a short fare gets "no shortfall found".**

The *lane* map has a street from (0, 0) by (1000, 0) to (2000, 0), and a dead end that runs north from (1000, 0). The rider goes along the street, up to the lane's end, back, and on to (2000, 0).

| Ride | Samples | Ridden | Reported |
|-|-|-:|-:|
| A 50 m lane, at 5 m/s | Every second | 2,100 m | 1,985 m |
| A 120 m lane, at 8 m/s | Second 0, and then 5, 15, 25 and so on | 2,240 m | 1,985 m |
| The grid, from (0, 0) to (1050, 0), back to (950, 0) and on to (2000, 0), at 10 m/s | Every second | 2,200 m | 2,000 m |

- **The right answer** is about what was ridden, or at least a weak stretch there. NOTES.md says that "a ride that the samples show going up a dead end and back counts in full". None of README.md's exceptions fits, since the lanes reach over 20 m from the street, and the samples are 5 to 80 m apart. In the first row 19 exact samples are in the lane, and in the last, ten in a row go backward.
- **The program** gave just the through street, with no weak stretch, and "no shortfall found". By the rule for the sure distance, the last two rides are "less than you rode". Longer returns are counted, but lose their tips: a 500 m lane at 8 m/s, sampled every second, reads 2,927 m of 3,000.

### For the owner to decide
README.md or NOTES.md names each of these, or it follows from their rules. I saw each one, and each could hurt a rider. Should it stay?

A fare that was paid in full is called short:
- **A wrong first sample that's believed.** One 800 m off and 40 s early made 2,000 m into 2,800 m. One 200 m off is set aside, but not if the phone logs every sample twice. Both got "less than any legal route", which is the strongest verdict.
- **A wrong-way, closed or unmapped shortcut** gets that verdict too. A 2,000 m ride with half on a footway had a shortest legal route of 2,985 m.
- **Noise during a wait.** With 40 m of scatter in a 2-minute wait, sampled every 15 s, 10 of 100 rides were called short, and the worst gained 544 m, unmarked. A smooth drift of 100 m added 172 m, unmarked.

A short fare gets "no shortfall found":
- **Up to 30 uncovered seconds don't count against that verdict.** An order of 118 s at 12 m/s, with samples 15 s apart, was 1,416 m and read 1,071 m. It passed when paid for 1,000 m, which is 29% short. The uncovered time was reported. Most real orders have some.
- **Samples 30 s apart** lost a 300 m turn back (600 m, marked as a gap of 0 m), and a lap of a block (400 m, unmarked).
- **An accuracy of 100 m** made 2,400 m read 1,814 m, marked as noisy. It passed when paid for 2,000 m.
- **Gates and bans at certain hours are ignored.** A gap was crossed in 2,000 m through each, where the way around is 3,000 m.

Others:
- **A drift of 24 m beside a long dead end** made a slow 5,000 m ride read 7,942 m. The extra was marked as a gap, and the verdict was "can't tell".
- **A faulty map can load without a warning.** With one node 9 km out of place, a 2,000 m ride read 900 m. With demo/map.opl cut off in its last line's tags or nodes, the demo ride read 1,781 m of 4,483. Both said that the rest was uncovered. No page mentions a map that's cut short.
- **One caller can use up a shared address.** During 40 costly requests from an address, an ordinary one from it got "busy", while another address was served.

## 2027-01-09, second review, at 82a183b
Two more bugs: one in matching, and one where `ask` and the server's limits meet. The code hasn't changed since the review above, so its two bugs are still open.

### What I tried
I looked where that review didn't, on the built program, with made-up maps.
- Roundabouts, cloverleaf ramps, hairpins and U-turns on a divided road, at 3 to 15 m/s and with samples 1 to 30 s apart. Also about 2,700 rides with exact samples, through blocks of 35, 70 and 150 m.
- How phones log: a position that's repeated until the next comes, up to 10 samples a second, seconds that are stamped in batches, good and poor accuracies in turn, and a start at latitude and longitude 0.
- Waits with the phone asleep, and a stale or stray sample in or next to a gap.
- On a map of Jakarta's size, rides of up to 79 km with samples 5 s to 15 minutes apart, and 20 km off the streets. Also `ask` on trips that need both seconds of work and more padding.
- A relay that loses a request, and then sends junk, cut and doubled replies. `ask` printed the right report.
- Trip files with reordered, extra or misnamed columns, Unix times and odd accuracies. Maps with osmium's full fields, escapes, negative ids, and ways that have no length or overlap.

### Bugs
Places and the *grid* are as in the review above.

**1. If a phone logs its latest position every second, but gets a new one only every 10 to 30 s, a ride can lose nearly half its length. A short fare then gets "no shortfall found".**

The *zigzag* goes on the grid from (0, 0) by (300, 0), (300, 300), (600, 300), (600, 0), (900, 0) and (900, 300) to (1200, 300). Each ride is at 10 m/s, and gets an exact position, with an accuracy of 5 m, at second 0 and at each interval after it. *Repeated* means that each position, including the last, is logged every second for one interval. So the second row has seconds 0 to 224.

| Ride | Interval | Paid | Each position logged once | Repeated |
|-|-|-:|-|-|
| The zigzag, 2,100 m | 10 s | 1,500 m | 2,100 m, less than you rode | 1,557 m, no shortfall found |
| The zigzag, 2,100 m | 15 s | 1,500 m | 2,100 m, less than you rode | 1,114 m, no shortfall found |
| (0, 0) to (600, 0) | 15 s | 450 m | 600 m, less than any legal route | 457 m, no shortfall found |

- **The right answer** is about what the same positions give when they're logged once. Every one is on the ridden streets, in order, and none is over 140 m behind the rider. Rule 6 says that noise doesn't make a trip much shorter, even if the phone doesn't know how poor its positions are. None of README.md's exceptions fits: there's no drift or turn back, and the phone doesn't say that it's only good to 100 m.
- **The program** marked the whole trip as noisy, with nothing uncovered. In the second row, its main streets were 829 m of the one at 100 north, 185 m of the one at 200 north, and 100 m of the one at 900 east. The rider only crossed the first two. On 40 random rides through the city of test/support/city.py, with a new position every 15 s, repeats made the average error -7% and the worst -37%, against -0.3% and -4% without them. Paid 15% short, 10 of the 40 passed, against none. Logging every 5 s did no harm on the zigzag.

**2. On an idle server, `ask --path` says "busy" every time for a trip that takes about 4 s and whose path needs more padding.**

Serve `City(430, 360)` from test/support/city.py. The trip has 20 samples with an accuracy of 30 m. Ten are 5 s apart from second 0, at `places[0, 0]` to `places[0, 9]`. Ten more are 5 s apart from second 5,400, at `places[420, 341]` to `places[420, 350]`.

- **The right answer** is the report of 51,541 m, with its path. The trip is well within the 10 s that NOTES.md allows, and nobody else is asking. Without `--path`, `ask` printed that distance in 4 s. One datagram that was padded in advance got the path too, in 3 to 4 s.
- **The program** exited with 1 after 7 to 9 s, and said "the server is busy, so try again later". It did so on a freshly started server, and again after 40 s of quiet, so trying later doesn't help. An accuracy of 50 m did the same. Trips that take 2.6 s or less got their paths, so another machine may need a longer or a shorter gap to show this. Such trips are rare: no ride without a long gap took over 2 s.

### For the owner to decide
README.md or NOTES.md names each of these, or it follows from their rules. I saw each one, and the review above doesn't list it. Should it stay?

A short fare gets "no shortfall found":
- **A position that freezes until the last sample.** On a straight 2,000 m ride, the phone repeated its position at 1,000 m for 100 s, and then gave the true end. That one right sample was set aside as a wrong last one. The ride read 1,000 m with 1 s uncovered, and passed when paid for half. With two right samples at the end, it read 2,000 m.
- **A long gap never leads to "can't tell" by itself.** A winding 10,942 m ride, sampled every 10 minutes, read 5,854 m, all marked as a gap. Any fare from 5,628 m up passes.
- **A U-turn on a divided road, between the first or last two samples.** With samples 30 s apart, a 1,812 m ride that began or ended with one read 1,492 m, at times with nothing marked.

The distance is too long:
- **One wrong sample in or just after a gap is believed.** On a straight 2,000 m ride, a lone sample 500 m off in a 100 s gap made it 3,000 m, or 2,800 m if it said that it was good to 100 m. The extra was marked as a gap, but raised the sure distance, so a fare paid in full got "less than you rode".
- **A wait on a one-way street with the phone asleep can add a lap.** After 15 minutes, one sample 25 m behind the rider added 400 m on the grid, and 2,022 m on a divided road with a U-turn every kilometer. With 10 m of drift and a 10-minute wait on the grid, 8 of 100 rides gained a lap. None of the 100 was called short. README.md warns only of "a trip around the block".
