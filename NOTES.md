# Notes

## Open questions about the spec
- **Where should a small cluster be drawn?** Once the tree is down to 64 homes, it's at the first of them in the file. So with one home in London, then 63 in Seattle, and room for one marker, all 64 are drawn in London. Finding where they're thickest would slow every filtered request.

## Rules that must always hold
A *marker* is a pin or a cluster.
1. Every home in view that passes my filters is counted in exactly one marker, and no other home is counted.
2. A cluster's price range runs from its cheapest home to its dearest. A home that I filtered out never stretches it.
3. A reply is one datagram, and is never larger than the byte limit that I sent.
4. A smaller byte limit never changes the total, and never gives me more markers.
5. No two markers overlap on my screen.
6. If there's room in the reply, a home that overlaps no other gets its own pin.

## Other rules
- A cluster is drawn at one of its own homes, and not at their average, so it's never in a lake. The home is found by going to the larger half of each of the tree's groups, down to one of 64 listings or fewer, and taking the first in the file.
- A higher byte limit keeps every marker's place, and adds more after them.
- Two markers overlap if they're less than a marker's size apart both across and down, in whole pixels. One that would overlap several is merged into the nearest.
- Homes that the tree keeps together, and that fit under one marker, are merged as one. So a home's cluster isn't always the one that's nearest to it, and even with status 0 it can be almost two markers' widths away.
- Homes at the same spot, such as a tower's apartments, are one cluster at any zoom.
- Homes beyond Web Mercator's 85.05° are counted, and drawn as if they were at that latitude.
- The map is Web Mercator with north up, and markers are squares of one size. A screen of any shape is answered, however stretched.
- A view whose west equals its east has no width, and nor does 180 to -180. For a full turn from 90°, send an east of 89.9999999°.
- Longitudes 180 and -180 are one meridian, so a view that ends at either has the homes listed at both. A marker gives its home's longitude as it's listed. A view of the whole world draws 180 at its right edge, and -180 at its left.
- A price is a whole number up to 4,294,967,295, in one currency. Bedrooms are a whole number up to 255. Every home needs both.
- The CSV has to be UTF-8, and can't repeat a column's name. Its columns may be in any order, and others are ignored. Its coordinates are rounded to seven decimal places.
- A SIGHUP that arrives while the server is starting makes it read the listings again once it's listening.
- One reply never mixes the listings from before and after a reload.
- The server takes up requests as they arrive, up to 4,096 at once. One that isn't finished two seconds later is logged, and gets no reply. Any more wait in the socket's buffer, for about two seconds at most, or are lost if that's full.
