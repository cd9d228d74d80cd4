# How Far Did I Ride
This program tells a motorcycle taxi rider how far a trip really was, so that the rider can check the fare. A phone records *samples*, which are positions with their times, and sends them to a server in one UDP datagram. The server matches them to a connected path on ways that are open to motorcycles. It replies with the distance, the main streets and the stretches where the evidence is weak, and it keeps and logs no positions.

If an answer surprises you, see why a distance can be [too long](#my-distance-is-too-long) or [too short](#my-distance-is-too-short), and [why a verdict can be wrong](#why-a-verdict-can-be-wrong).

## Try it
From the top of this project, build the program and start a server on the demo map:

    stet build -o howfar
    ./howfar serve --map demo/map.opl --listen 127.0.0.1:9000

In another terminal, send it a ride of 4,500 m through that made-up neighborhood:

    $ ./howfar ask --server 127.0.0.1:9000 --trip demo/trip.csv
    Distance: 4483 m (2475 m observed, 2008 m inferred)
    Main streets:
      Jalan Melati: 886 m
      Gang Kancil: 400 m
      Jalan Kenanga: 600 m (495 m observed, 105 m inferred)
      Jalan Mawar: 1000 m (0 m observed, 1000 m inferred)
      Jalan Cempaka: 1597 m (694 m observed, 903 m inferred)
    Weak evidence:
      seconds 180 to 380, 2008 m starting at 1781 m: a gap in the samples, so the distance is inferred
      seconds 400 to 430, 355 m starting at 3966 m: the positions are poor, as among tall buildings

A *gap* is more than 30 seconds without a sample that could be matched. The meters across it are *inferred* from the map, and all the others are *observed*. Time at either end of the trip that the path doesn't reach is reported as *uncovered*, and what you rode then is missing from the distance.

Add `--path` to list every way with its length. To write a phone's side, see [PROTOCOL.md](PROTOCOL.md). Datagrams aren't encrypted, so anyone on their route can read a trip.

### The trip file
A trip is a CSV file with a header, and then a line for each sample, in order of time. This is how demo/trip.csv begins:

    second,latitude,longitude,accuracy
    0,-6.19994,106.82000,6
    10,-6.19994,106.82089,6

| Column | What it holds |
|-|-|
| `second` | This is a whole number from 0 to 4,294,967,295. The clock may start anywhere, so Unix time works. |
| `latitude`, `longitude` | These are in degrees, and are rounded to five decimal places, which is about a meter. |
| `accuracy` | This is the phone's own estimate of its error, in meters. If it's blank or 0, the sample is taken as good to 15 m. If it's over 100, the sample is ignored. |

The file needs all four columns, in any order, and any others are ignored. It needs at least two samples, and has to fit in one datagram, which holds about 16,000 at most.

### When it fails
If `ask` fails, it prints no report, and says why on standard error.

| `ask` exits with | When |
|-|-|
| 0 | It printed a report, whatever the verdict. |
| 1 | The trip wasn't measured. It doesn't fit in one datagram, no reply came, or the server refused it. The server does that if the samples follow no open ways, if the trip is too much work, or if it's busy or has a bug. |
| 2 | An option is wrong, or the trip file can't be read. The file may be missing, lack a column, have a sample that's out of range or out of order, or have fewer than two. |

`serve` exits with 2 if it can't load the map or listen, and with 1 if its socket fails later.

### The map
The map is OpenStreetMap data in the OPL text format, which osmium can write. Keep just the `highway` ways and their nodes, since the whole file is read into memory. [NOTES.md](NOTES.md#the-map) says which of them count as open. Turn restrictions, barriers and bans at certain hours are ignored, so a path may make a forbidden turn, pass a gate, or use a street at a time when it's closed.

The server won't start if two neighboring nodes of an open way are over 20 km apart, and it names the way and both nodes. Closed ways aren't checked. **A smaller slip goes unnoticed,** and rides through that street then get a detour or are partly uncovered. **A map file that's cut short can load without a warning** too, and then lacks some of its streets.

## Was I paid short?
Add `--paid` with the meters that you were paid for, from 1 to 1,000,000, and four lines come before the usual ones:

    $ ./howfar ask --server 127.0.0.1:9000 --trip demo/trip.csv --paid 3900
    Paid for: 3900 m
    Verdict: less than any legal route
    Sure distance: 3693 m
    Shortest legal route: 4483 m
    Distance: 4483 m (2475 m observed, 2008 m inferred)
    ...

The **sure distance** is what you can stand behind. It counts only the straight line across a gap, a detour or strays, and 90% of what's noisy or parallel, or of the rest too if a tenth of the trip is noisy. It's then *trimmed*, by 3% and 50 m. The **shortest legal route** is the fewest meters from your path's start to its end, so it's your answer if you're told that you took a long way round. [NOTES.md](NOTES.md#the-two-figures) has the exact rules.

The verdict is the first of these that applies.

| Verdict | When |
|-|-|
| less than any legal route | You were paid for less than the trimmed shortest legal route |
| less than you rode | You were paid for less than the sure distance |
| can't tell | You were paid for less than the trimmed distance, or over 30 seconds of the trip are uncovered |
| no shortfall found | Otherwise |

## Count only from pickup to drop-off
If your phone also recorded the ride to the passenger, add `--pickup` and `--dropoff` with the times on your receipt, as seconds on the samples' clock. They go together, with or without `--path` and `--paid`:

    $ ./howfar ask --server 127.0.0.1:9000 --trip demo/trip.csv --paid 3600 --pickup 90 --dropoff 450
    Paid for: 3600 m
    Verdict: no shortfall found
    Sure distance: 2834 m
    Shortest legal route: 3597 m
    Distance: 3597 m (1589 m observed, 2008 m inferred)
    ...

Your trip then runs from the pickup to the drop-off, both included, and needs at least two samples. The report's seconds stay on the samples' clock, and its meters count from the start of the trip's path. The other samples aren't used, but they're still sent, so the whole file has to fit in one datagram.

**The pickup and the drop-off must be exact.** Times that are rounded outward count riding that wasn't part of the trip, so a full fare can be called short.

**The time from the pickup to your next sample is reported as uncovered,** and so is the time from your last sample to the drop-off. What you rode then is missing from the distance. If over 30 seconds are uncovered in all, as can happen with samples over 15 s apart, you get "can't tell" in place of "no shortfall found".

## How good the distance is
These are the errors on 40 simulated rides through a made-up grid of main roads and alleys, 70 m apart. The matcher was tuned on the same kind of simulation, and **hasn't been tried on real rides or a real map.**

| Samples | Average error | Range | Error of just joining the samples |
|-|-:|-:|-:|
| Open sky (4 m of drift), every second | -0.2% | -1.7% to +0.7% | +16% |
| Open sky (4 m of drift), every 5 s | -0.2% | -0.9% to +0.5% | +2% |
| Streets (10 m), every 5 s | -0.8% | -4.9% to +1.1% | +29% |
| Streets (10 m), every 15 s | -0.9% | -5.2% to +4.1% | +2% |
| Streets (10 m), every 30 s | -1.5% | -10.7% to +6.6% | -5% |
| Tall buildings (25 m), every second | -1.0% | -6.8% to +5.3% | +658% |
| Tall buildings (25 m), every 5 s | -1.8% | -11.2% to +3.6% | +126% |
| Streets (10 m), with gaps | -1.7% | -11.8% to +1.5% | +20% |

Those phones state their accuracy honestly. Where samples plainly scatter more than the phone admits, the server goes by the scatter, and reports that stretch as noisy. These are the same rides among tall buildings, with only the accuracies changed:

| Samples | Accuracy | Average error | Range | Marked weak |
|-|-|-:|-:|-:|
| Every second | unknown | -2.2% | -7.4% to +6.0% | 100% |
| Every second | said to be 10 m | -2.6% | -7.4% to +4.5% | 100% |
| Every 5 s | unknown | -2.3% | -10.5% to +5.9% | 99% |
| Every 5 s | said to be 10 m | -2.1% | -10.5% to +5.7% | 100% |

The matcher prefers the shortest path that explains the samples, so it tends to read 1 or 2% short with poor samples. On a made-up map of Jakarta's size, the server starts in about a second and takes about 200 MB, and a 10 km trip takes under 0.1 s, or about 0.2 s among tall buildings.

## Why a distance can be wrong
The samples can't always tell what was ridden. These are the exceptions to [rule 6 in NOTES.md](NOTES.md#rules-that-must-always-hold), and that page has [the exact rules](NOTES.md#which-samples-are-believed) for setting samples aside. An error is *marked* if the report lists its stretch as weak evidence. A [faulty map](#the-map) can also make a distance too long or too short.

### My distance is too long
**Did you wait somewhere?**
- A wait whose scatter shows in only a few samples, as in a minute or with samples 15 s apart, can add a trip around the block, which may not be marked.
- A wait on a one-way street with the phone asleep can add a lap.

**Did your position drift?**
- A slow, smooth drift can look just like riding. It may be counted, even during a wait, and it may not be marked.
- A drift that leads steadily out and back, as a real turn back does, is counted as one.
- A drift onto a dead end is only seen through while the street is within 20 m of the samples. If many are farther, a slow ride can be taken up the lane and back.

**Did your position jump in the middle of the ride?** Most jumps are set aside, but these are believed, and may not be marked:
- The jump has four or more samples, or adds 75 m or less.
- There was time to ride it at 50 km/h, or at one and a half times the speed around it. On a ride at 36 km/h, one sample may add 150 m with samples 15 s apart, or 300 m at 30 s, and three may add twice that. A slower or a faster ride leaves time for more.
- It's within a minute of much faster riding, or of another jump.

**Was your first or last sample in the wrong place?** One that's too far and too fast is set aside, but these are believed, and may not be marked:
- It's up to 75 m away by road with samples 5 s apart, about 200 m at 15 s, or 400 m at 30 s. On a fast ride it can be more, up to twice the usual distance between samples.
- The trip has only two samples, or it's the second of two wrong samples in a row.
- It's across a gap, and then its meters are reported as inferred.

**Did your phone log oddly?**
- One wrong sample in a gap is believed if there was time to ride to it, and it raises the sure distance.
- Samples that share a second can add distance faster than a motorcycle could ride.

**Did you ride where the map says that you can't?**
- A ride against a one-way street gets the cheapest legal route, once. It can read longer still if the samples are poor, or the street turns every 60 m or less. Drift there can also make the path switch between the streets on either side.
- A ride on a closed or unmapped road among dense alleys looks like a noisy ride through them, so the path weaves. In simulation that part read up to 40% longer than the cheapest legal route, or 60% on one long road, and at times under half of it was marked.

### My distance is too short
**Does the report list a gap or uncovered time?**
- A gap is crossed by the cheapest legal route, so any longer way that you took is lost. Uncovered time adds nothing at all.

**Did you turn back or ride a lap?**
- A turn back is only sure to count if it's at least 80 m and four samples long, and those samples lead steadily out and back, with an accuracy of 25 m or better. With an accuracy of 10 m or better, and at 2 m/s or more, 45 m is enough. It then loses at most about the distance between two samples.
- Any other turn back is weighed against drift, so it may lose its tip or be lost whole, and that may not be marked. So may three turns back in a row within 100 m of each other.
- If the samples are about 100 m or more apart, the one at the turn can be taken for a stray. The ride to it and back is then lost, and that may not be marked.
- A U-turn on a divided road between the first two samples or the last two can be lost.
- A ride up a dead end that's within 20 m of the street is left out if the samples don't show the return, as when the phone was off.
- A lap that's so quick that only one sample falls on its one-way side can be missed.

**Did you ride at over 50 km/h?**
- A real burst of speed around a block is set aside as a jump, and marked. So can a winding ride at that speed be, if its samples are so far apart that the minutes beside it seem slow.
- A real burst of speed at the very start or end of a slow ride is set aside as a wrong sample, and reported as uncovered.

**Did your position freeze, or stay exactly the same?**
- A frozen position is taken for a wait if it lasts to the very end, or if the ride goes on from within 75 m of it, or from as far as you could have got since the sample before. What you rode meanwhile may be lost, and not marked.
- Otherwise its time is a gap, or uncovered if only the last sample is right. So a real wait at one position is uncovered too if a wrong last sample follows it, and is a gap if you leave it in a burst of over 50 km/h.

**Were your positions poor?**
- A phone that says it's only good to 100 m loses the ride's small turns. Such trips read 5 to 30% short, and are marked as noisy.
- If many samples drift onto a dead end that's over 20 m from the street, a slow ride can lose what comes after it.
- A wrong first or last sample that's [believed](#my-distance-is-too-long) can shorten a trip too.

## How good the verdict is
These are the verdicts on the 480 simulated rides of the two tables above. A ride is *called short* if it gets either of the first two.

| Paid for | Called short | Can't tell | No shortfall found |
|-|-:|-:|-:|
| Its true length | 1 (0.2%) | 9 | 470 |
| 10% short | 232 (48%) | 217 | 31 |
| 20% short | 465 (97%) | 15 | 0 |
| 30% short | 480 (100%) | 0 | 0 |

On the map of Jakarta's size, a 30 km ride from one side to the other gets its verdict in about 0.2 s.

### Why a verdict can be wrong
**A fare that was paid in full can be called short.**
- What makes a distance [too long](#my-distance-is-too-long) can make the sure distance too high, as drift that looks like riding does, or a wrong first or last sample that's believed.
- A ride the wrong way can be shorter than any legal route, and then get "less than any legal route". So can a ride on a closed road, or on a street that the map lacks.
- A pickup and a drop-off that are rounded outward count riding that wasn't part of the trip.

**A short fare can get "no shortfall found".**
- What makes a distance [too short](#my-distance-is-too-short) can hide a shortfall.
- A long gap, or up to 30 uncovered seconds, doesn't by itself give "can't tell".

## What's proved
These hold for every map and request, whenever the work finishes. A trip that hits a bug or needs too much time or memory is refused.

**It isn't proved that the path is the one that you rode,** so a distance or a verdict can keep every rule here and still be wrong. Which samples are matched, and where on the path, is [only tested](#whats-only-tested).

A *way* is a road or an alley in the map, and its *nodes* are the points that give its shape. The server cuts the open ways into short *segments*, which make up its road network. A *leg* is the part of a path from one matched position to the next.

**The map**
- A way is open in a direction just when its tags say so, by [the access rules in NOTES.md](NOTES.md#the-map).
- The road network has all of the map's open ways and none of its closed ones. Each has the id, the name and the access that its own line gives, and the positions of its own nodes.
- Each segment lies along its way, leads in a direction that's open, and has its length to within a meter. The rounding doesn't build up: in each open direction, a way's segments add up to its whole length, to the nearest meter.
- No two neighboring nodes of a way in the network are over 20 km apart.
- These rules rely on three things that are only tested: reading each line of the map, joining ways where they meet, and the formulas for positions and distances on the earth.

**The trip**
- With a pickup and a drop-off, the trip runs from one to the other, and has just the samples of that time, both ends included. Otherwise it runs from the first sample to the last, and has them all. One with fewer than two samples gets no report. What follows is about that trip.
- Two recordings with the same samples from the pickup to the drop-off get the same report, two figures and verdict, whatever else they hold. The other samples must still be well formed and fit in the datagram, and can change whether padding is asked for.

**The path**
- The matched path is made of the network's segments, and each starts at the node where the last one ended.
- A rider who asks for the path is sent that one, in order. Each *section* of it is a run of segments on one way, with their meters and whether they're inferred. So it names only open ways, and each leads to the next.
- The segments' lengths add up exactly to the report's observed and inferred meters, and so do the sections.
- Each main street has exactly the path's observed and inferred meters on the ways of that name. There are at most eight, and a named street of 50 m or more is only left out for eight that are at least as long.

**Gaps**
- Any silence of over 30 seconds between a trip's start and its end lies wholly inside a stretch that's reported as a gap or as uncovered. A sample whose accuracy is worse than 100 m doesn't end a silence.
- The inferred meters are exactly those of the legs that last over 30 seconds, and the stretches that are marked as gaps add up to them.
- If the path begins later than the trip or ends earlier, the missing time is reported as uncovered.

**The verdict**
- The paid distance changes only the verdict. A report is the same with any paid distance or none, and the two figures are the same with any. A trip that's near its budget can still be refused for the extra work.
- The sure distance follows [the rule in NOTES.md](NOTES.md#the-two-figures), and is never over the distance. Which legs are weak, other than gaps, is only tested.
- Each leg across a gap counts for no more than its own straight line. Gaps in a row are reported as one stretch, which can count for more than the line between its ends.
- The network has a route from the path's start to its end that's exactly as long as the shortest legal route, and has none that's shorter. "Legal" goes by the access and one-way rules alone, so that route may make a forbidden turn, pass a gate, or use a street at a time when it's closed.
- A report has a verdict just if a paid distance was given, and it's the first one in [the table of verdicts](#was-i-paid-short) that applies. A rider who was paid for the whole reported distance is never told that it was short.

**The datagrams**
- A valid request, laid out as in PROTOCOL.md, is read as just the samples, the paid distance, the pickup and the drop-off that were sent.
- A request gets one reply at most, which goes to its sender and is no larger than the request. The server sends no other datagrams.
- The reply has the request's id and the report on that request's own trip, laid out as in PROTOCOL.md, with the path and the verdict if those were asked for. Otherwise it says that the request can't be read or matched, what padding the report needs, or that the server is busy, has a bug or finds the trip too large. That an ordinary trip gets a report, and not a refusal, is only tested.
- The client decodes every reply to just what the server meant, so observed and inferred meters can't be confused.
- While it serves, the server uses no files and prints nothing. It has no logging of its own, but Stet logs stopped tasks, quotas and oversized datagrams.

## What's checked on every trip
The matched positions are in order, in time and along the path, from its start to its end, and each is at the node that it was matched to. If they ever aren't, the reply says that the server has a bug.

## What's only tested
The tests check these on examples and on drawn inputs, and nothing proves them:
- That a path is found at all, that it's the one that was ridden, that noise, waiting and ways beside it add little to it, that a dead end or a turn back counts just if it was ridden, and that it has no lap that wasn't ridden.
- That repeats of a position change nothing, that a real wait is observed, and that a frozen position is reported.
- Which samples are set aside as a jump, that they add nothing, and that the rider is told.
- Which first and last samples are set aside, and that the rider is told of one that shares its second with the path's end.
- The averaging of positions, that each matched position is near its samples, and that no leg is faster than a motorcycle, beyond an allowance for the error at its two ends.
- Reading a line of the map, and refusing a faulty one. That ways are joined just where they share a node's id, and that no segment is over 15 m.
- Positions and distances on the earth, against the published lengths of a degree.
- The order of the main streets, where along the path each weak stretch begins, and the kinds of weak stretch other than gaps and uncovered time.
- That a malformed request is refused, and that the layouts in the proofs are those of PROTOCOL.md, by its examples and by a separate client in test/support/.
- That each datagram that's received is handed once to the code that answers it, with the map that was loaded.
- How often a verdict is true of what was really ridden.
- That the client reads a trip file and gives the answer to any copy of its request, what it prints and exits with, and that it refuses a paid distance, a pickup or a drop-off that isn't valid.
- That an idle server doesn't refuse a slow trip as busy. test/idle_server.py tries one, and slow/never_busy.py tries every cost.
- The limits on callers, and the largest requests, on a map of Jakarta's size.
