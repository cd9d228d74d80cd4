# How Far Did I Ride
A stateless UDP server that gives a motorcycle taxi rider an independent distance to check a fare against. A phone sends a trip's timed positions in one datagram. The server matches them to a connected path on ways that are open to motorcycles, and replies with the distance, the main streets and the stretches where the evidence is weak. It keeps and logs no positions.

## Try it
    stet build -o howfar
    ./howfar serve --map demo/map.opl --listen 127.0.0.1:9000

In another terminal, send it a ride of 4,500 m through that made-up neighborhood:

    $ ./howfar ask --server 127.0.0.1:9000 --trip demo/trip.csv
    Distance: 4483 m (2475 m observed, 2008 m inferred)
    Main streets:
      Jalan Melati: 886 m
      Gang Kancil: 400 m
      Jalan Kenanga: 600 m (495 m observed, 105 m inferred)
      Jalan Mawar: 1000 m (0 m observed, 1000 m inferred)
      Jalan Cempaka: 1597 m (694 m observed, 903 m inferred)
    Weak evidence:
      seconds 180 to 380, 2008 m starting at 1781 m: a gap in the samples, so the distance is inferred
      seconds 400 to 430, 355 m starting at 3966 m: the positions are poor, as among tall buildings

Add `--path` to list every way with its length. To write a phone's side, see [PROTOCOL.md](PROTOCOL.md). Datagrams aren't encrypted, so anyone on their route can read a trip.

The map is OpenStreetMap data in the OPL text format, which osmium can write. Keep just the `highway` ways and their nodes, since the whole file is read into memory. [NOTES.md](NOTES.md) says which of them count as open. Turn restrictions, barriers and bans at certain hours are ignored, so a path may make a forbidden turn, pass a gate, or use a street at a time when it's closed.

## How good the distance is
These are the errors on 40 simulated rides through a made-up grid of main roads and alleys, 70 m apart. The matcher was tuned on the same kind of simulation, and **hasn't been tried on real rides or a real map.**

| Samples | Average error | Range | Error of just joining the samples |
|-|-:|-:|-:|
| Open sky (4 m of drift), every second | -1.0% | -2.1% to +0.1% | +16% |
| Open sky (4 m of drift), every 5 s | -0.8% | -2.5% to +0.1% | +2% |
| Streets (10 m), every 5 s | -1.1% | -3.7% to +2.3% | +29% |
| Streets (10 m), every 15 s | -0.8% | -5.2% to +10.4% | +2% |
| Streets (10 m), every 30 s | -1.4% | -10.7% to +6.6% | -5% |
| Tall buildings (25 m), every second | -0.7% | -6.8% to +5.3% | +658% |
| Tall buildings (25 m), every 5 s | +0.9% | -11.2% to +11.8% | +126% |
| Streets (10 m), with gaps | -1.8% | -11.8% to +7.1% | +20% |

Those phones state their accuracy honestly. Where samples plainly scatter more than the phone admits, the server goes by the scatter, and reports that stretch as noisy. These are the same rides among tall buildings, with only the accuracies changed:

| Samples | Accuracy | Average error | Range | Marked weak |
|-|-|-:|-:|-:|
| Every second | unknown | -2.3% | -7.4% to +7.5% | 100% |
| Every second | said to be 10 m | -2.6% | -7.4% to +4.5% | 100% |
| Every 5 s | unknown | -0.2% | -10.5% to +7.9% | 99% |
| Every 5 s | said to be 10 m | +0.4% | -10.5% to +10.4% | 100% |

The matcher prefers the shortest path that explains the samples, so it tends to read about 1% short. On a made-up map of Jakarta's size, the server starts in about a second and takes about 200 MB, and a 10 km trip takes under 0.1 s, or about 0.2 s among tall buildings.

Some things can't be told from the samples:
- **A slow, smooth drift can look just like riding.** It may be counted, even during a wait, and it may not be marked. Where a rider went against a one-way street, drift can also make the path switch between the streets on either side.
- A wait whose scatter shows in only a few samples, as in a minute or with samples 15 s apart, can still add a trip around the block.
- A ride against a one-way street gets the cheapest legal route, once. It can still read long if the samples are poor, or the street turns every 60 m or less. And a real lap that's so quick that only one sample falls on its one-way side can be missed.

## What's proved
- The matched path is connected: each segment starts at the node where the last one ended.
- Each of its segments runs in a direction that its way is recorded as allowing. A way that's tagged `motorcycle=no` is judged closed, and so is a motorway or a footway with no `motorcycle` tag. `oneway=yes` or `-1` closes the other direction, unless motorcycles have a one-way rule of their own.
- The segments' lengths add up exactly to the report's observed and inferred meters, and so do the sections of the path in the report.
- The path is cut into timed legs. The inferred meters are exactly those of the legs that last over 30 seconds, and the stretches that are marked as gaps add up to them.
- If the first leg begins after the first sample, or the last leg ends before the last sample, the report says so.
- A request gets one reply at most, which goes to its sender and is no larger than the request.

## What's only tested
- That a path is found at all, that it's the one that was ridden, that noise and waiting add little to it, and that it has no lap that wasn't ridden.
- Reading the map: the other access rules, and that segments get the right way, direction and length.
- Where the legs are cut and what times they get, so that every silence in the samples ends up as a gap or as uncovered time.
- The ways' ids in the report, the choice of main streets and their meters, and the other kinds of weak stretch.
- Writing and reading the datagrams, also against a separate client in test/support/.
- The limits on callers, and the largest requests, on a map of Jakarta's size.
