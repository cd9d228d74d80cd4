# Notes

## Rules that must always hold
1. My path is one unbroken line. It never jumps from one street to another.
2. My path never uses a way that's closed to motorcycles, or goes against a one-way street.
3. The lengths of my path's segments add up to exactly the meters that I'm told.
4. Distance that was inferred across a gap in my samples is always shown separately, and never passed off as observed.
5. If the path leaves out the start or the end of my trip, I'm told, so that I don't take a part for the whole.
6. Noise doesn't make my trip much longer or shorter than it was, even if my phone doesn't know how poor its positions are. I'm credited with nothing for a wait, for a lap that I didn't ride, or for a dead end beside my street, however slowly I pass it. The exceptions are [listed in README.md](README.md#why-a-distance-can-be-wrong).
7. Logging each position again until the next one comes doesn't make my ride much shorter or longer. A real wait, where my position rightly stays the same, is neither a gap nor uncovered. But one that ends with a wrong last sample is uncovered, since it looks just like a position that froze.
8. Samples that are set aside as a jump add nothing to my distance, and I'm told of that stretch.
9. Where I was before the pickup or after the drop-off never changes my report, my two figures or my verdict. So every other rule is about just the trip between them, and a gap that spans either isn't crossed: its part of the trip is uncovered.
10. The paid distance that I send changes only the verdict. My report and the two figures never depend on it.
11. My sure distance is never over my distance, and a gap adds no more than its straight line.
12. The shortest legal route can really be ridden, and no legal route between my path's ends is shorter.
13. Nobody can use the server to flood someone else: a reply is never larger than its request.
14. On an idle server, with my address's share unused, one `ask` never gets "busy".

## Other rules
These are the ones that SPEC.md and README.md don't give.

### Which samples are believed
- A *repeat* is a sample with exactly the position of the one before, whatever its accuracy. A phone is *repeating* at a position if a third or more of the three on either side have repeats and last 30 seconds at most. A position that lasts 30 seconds at most then counts only when it was first logged, though the last one's repeats are still covered. One that lasts longer is a wait, which is taken to end as long before the next position as the longest of those neighbors lasts.
- A position has *frozen*, and counts only when it was first logged, if the way from the end of its wait to the next position is over 75 m in a straight line, needs over 50 km/h, and needs over one and a half times the speed of each of the next three moves. So over 30 seconds of it are a gap. It hasn't if one of the next four positions is back within 75 m in 30 seconds. A last sample that's logged once doesn't show a freeze, and is left to the rule for ends.
- Where four or more samples both jump about and miss the streets by more than the phone admits, they're given the accuracy that their scatter shows, and that stretch is reported as noisy. Scatter of under about 10 m goes unmarked.
- One to three samples in a row are set aside as a *jump* if the path from the sample before them to the sample after is over 75 m longer than the cheapest legal route, needs over 50 km/h, and needs over one and a half times the average speed of the minute before and of the minute after, as far as the trip has them. That stretch is reported as strays, or as a gap if it's over 30 seconds. A sample that adds nothing isn't set aside along with a jump beside it.
  - Jumps are looked for once, among the samples that the path passes, and before the ends are judged. If the path skips the sample before or after them, a straight line stands in for it. Then, or if that sample is a wrong end, they're only a jump if the step on their other side is too fast as well.
- The first sample is set aside as a *wrong end* if the path from it to the next is over 75 m long, needs over 50 km/h, and needs over twice the average speed of the minute that follows, or of the rest of the path if that's shorter. The path then begins at the next sample, and the time left out is reported as uncovered, even if that's 0 seconds. The last sample is judged likewise, against the minute before it, and if it's wrong then the repeats of the position before it are uncovered too.
  - That's done once at each end, and not to a trip of two samples or across a gap. Samples that are ignored for their accuracy don't count, and nor does a next sample that the path doesn't pass. If the minute ends inside a gap, just the time before the gap counts, unless there's none.

### The path
- A path's two ends are placed on points that are up to 15 m apart.
- A gap is crossed by the cheapest legal route, where a turn counts as 20 m more and a U-turn as 200 m. No route may need more than about 120 km/h, beyond an allowance for the error at its two ends. Of the ways near a sample, one isn't considered if it's over 5 km farther to reach than the cheapest.
- If the map doesn't join two parts of a trip, the part with more evidence is measured, and the rest is reported as uncovered.
- A ride the wrong way, on a closed road or off the map is crossed once, by the cheapest legal route, which may be longer than the ride. Its samples are set aside, even where they touch an open way for under about 100 m, and that stretch is reported as weak. But if legal ways run close beside, they're matched instead, and needn't be weak.
  - If the legal route around a one-way street would be too fast, good samples on either side are set aside until there's time for it, or else the smaller part is reported as uncovered.
  - If a trip begins or ends on a wrong-way stretch, the path goes to that end by the cheapest legal route, as inferred distance, or leaves it uncovered if that route is too long or too fast. Either way it's reported as weak.
- A turn back up a dead end counts in full if the samples show it. Where they don't, and a legal way through runs within 20 m of them, the path follows that way, and not one that forces a return. That holds at any speed and rate of sampling, and for a lane of any length.
  - Anywhere, a turn back is *plain*, and counts to its tip with no cost for the U-turn, if on each side of the tip four or more samples lead steadily away from it, and the two sides keep together. They have to reach 80 m with an accuracy of 25 m or better, or 45 m at about 2 m/s or more with an accuracy of 10 m or better. Samples within 10 m of the tip don't count, so the rider may stop there. Three tips in a row within 100 m of each other are a wait's drift, and aren't plain.
- A stretch is reported as parallel where another way that leads the same way, and that could have been reached, is nearer to the samples than the path is. One position alone has to be 10 m nearer.

### The map
- Roads from `trunk` down to `living_street`, `service` and `track` are open. Motorways, busways and `motorroad=yes` need a `motorcycle` tag that allows them. Steps, areas and roads under construction are always closed.
- A `path`, `footway`, `pedestrian` or `cycleway` is closed unless it has a `motorcycle` tag that allows it.
- The first of `motorcycle`, `motor_vehicle`, `vehicle` and `access` that a road has decides. `yes`, `designated`, `permissive`, `destination`, `delivery` and `customers` allow it, and any other value closes it.
- Any of those four can also close one direction, as in `motor_vehicle:backward=no`, unless the road has an earlier one of them, for that direction or for both. A tag for one direction never opens a way that's closed or one-way, and a ban on one direction wins over `oneway:motorcycle=no`.
- The first of `oneway:motorcycle`, `oneway:motor_vehicle`, `oneway:vehicle` and `oneway` that has a known value decides. Those are `yes`, `true` and `1`; `-1` and `reverse`; and `no`, `false`, `0`, `reversible` and `alternating`. So `oneway:motor_vehicle=no` lifts `oneway=yes`. Roundabouts and motorways are one-way by default, and a reversible street is open both ways.
- The server won't start on a map with a malformed line, a repeated id, an open way that lacks a node, or no open way. A line is malformed if it has an unknown or repeated field, or a way's tag twice, since that could hide a tag that closes the way.

### The two figures
- To *trim* a length is to take 97% of it, round down to a meter, and take off 50 m, but not below 0.
- The sure distance counts each part of the path, from one matched position to the next, by the reason that's reported for it. The parts are added up exactly, and the sum is trimmed.
  - Gap, detour or strays: the straight line between the part's two ends on the path, rounded down to a meter, and never more than its meters. Parts that are reported as one stretch each have their own line.
  - Noisy or parallel: 90% of its meters.
  - Not weak: all of its meters, or 90% if a tenth or more of the trip's distance, with its gaps, is reported as noisy.
- The shortest legal route may go anywhere on the map. Turns and U-turns cost it nothing, and it's 0 if the path ends where it began.

### The server's limits
- A trip, with any verdict on it, may take 10 s of processor time and 512 MB, and is refused as too large beyond that. Those that need over 0.5 s run one at a time, and leave a "task stopped" entry in the log.
- A copy of a request that's still in progress, from the same address and port, gets only the first 0.5 s, and is then refused as busy. So if a slow trip's reply is lost, it's worked out again for a later copy, and that can use up the share that rule 14 counts on.
- An address may use half a core, with 22 s in hand, which covers the costliest trip and its padded request, and 64 requests are worked on at once. Beyond that the reply is "busy". A flood from forged addresses can keep the server busy for as long as it lasts, and a forger can use up another address's share, such as a mobile network's.
