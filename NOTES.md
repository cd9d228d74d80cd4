# Notes

## Open questions about the spec
- **How long a silence is a gap?** The spec doesn't say. It's more than 30 seconds without a sample that could be matched.
- **What form does the map take?** OpenStreetMap data in its OPL text format, since that covers Jakarta's alleys and says where motorcycles are banned.
- **What if a rider really went the wrong way, or on a closed road?** The spec allows only open ways, so the path takes a legal route, which may be longer than the ride. That stretch is reported as weak.

## Rules that must always hold
1. My path is one unbroken line. It never jumps from one street to another.
2. My path never uses a way that's closed to motorcycles, or goes against a one-way street.
3. The lengths of my path's segments add up to exactly the meters that I'm told.
4. Distance that was inferred across a gap in my samples is always shown separately, and never passed off as observed.
5. If the path leaves out the start or the end of my trip, I'm told, so that I don't take a part for the whole.
6. Noise doesn't make my trip much longer or shorter than it was. Waiting at a light adds nothing.
7. Nobody can use the server to flood someone else: a reply is never larger than its request.
