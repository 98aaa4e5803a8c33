# Notes

## Open questions about the spec
None.

## Rules that must always hold
A *marker* is a pin or a cluster, and a home is *on request* if the listings give it no price.

### Maps and pages
1. Every home in view that passes my filters is counted in exactly one marker, and no other home is counted. A home on request passes the price filter just when I set none.
2. A home that I filtered out has no say in a cluster's price range, or in where the cluster is drawn.
3. A cluster's price range runs from its cheapest home to its dearest. One that's on request never stretches it.
4. A map or a page is one datagram, and is never larger than the byte limit that I sent for it.
5. A smaller byte limit never changes a map's total, and never gives me more markers.
6. No two markers overlap on my screen.
7. If there's room in the reply, a home that overlaps no other gets its own pin.
8. A marker's pages, read in turn, list each home that's counted in it exactly once, in order, and no other. In either order, those on request come last.
9. A map of a marker's box, with the same filters, includes every home of the marker.
10. The same listings give the same reply to a request, byte for byte, in whatever order the file has them.

### The server
11. A datagram that isn't a request, or whose sender isn't allowed, gets no reply and adds nothing to the log, whatever its size. That includes a long one that begins with a whole request, and one that arrives during an overload. A stranger holds up my maps no more than an allowed sender's junk would, and a flood of long junk doesn't grow the server's memory.
12. An overload adds at most one line a second to the log, and the lines add up to the requests that were dropped.
13. The listings are reloaded only for a SIGHUP. One that arrives during a reload gets its own reload.
14. A file that's cut inside a row is never served, and a reload never empties the listings.

## Other rules

### Markers
- A cluster is drawn at one of its own homes, and not at their average, so it's never in a lake. Each home of a tower counts toward the half where it's drawn. A tie goes to the half with the lower longitudes or latitudes, whichever the cut divides.
- A group is cut across the middle of its longer side, in degrees, with longitudes as they're listed. For more than 64 listings, that's a side of the box around them all, and for 64 or fewer, of the box around those that match.
- The markers that a higher byte limit adds come after the others in the reply.
- Two markers overlap if they're less than a marker's size apart both across and down, in whole pixels. One that would overlap several is merged into the nearest, which keeps its place even if it has fewer homes.
- Homes that the tree keeps together, and that fit under one marker, are merged as one. So a home's cluster isn't always the one that's nearest to it, and even with status 0 it can be almost two markers' widths away.
- Homes at the same spot, such as a tower's apartments, are one cluster at any zoom.

### Views
- The map is Web Mercator with north up, and markers are squares of one size.
- Homes beyond Web Mercator's 85.05° are counted, and drawn as if they were at that latitude.
- A view whose west equals its east has no width, and nor does 180 to -180. For a full turn from 90°, send an east of 89.9999999°.
- Longitudes 180 and -180 are one meridian, so a view that ends at either has the homes listed at both. A marker gives its home's longitude as it's listed. A view of the whole world draws 180 at its right edge, and -180 at its left.
- A marker's box isn't always the shortest way around the globe. In a view of the whole world, homes at 179 and -179 have a box from -179 to 179. In any other view, a box can begin at 180 or end at -180.

### The listings
- A price is a whole number from 1 to 4,294,967,295, in one currency. Spaces and tabs around it are ignored, but a price of just a tab rejects the file. Bedrooms are a whole number up to 255.
- Unless it's zero, a price with a sign or an exponent is read as the CSV library reads it, so `4.5e+05` and `+450000.00` load, and `4.50E+05` and `+450000.000` don't. `0450.000` is rejected as `450.000` is.
- The CSV has to be UTF-8, and may begin with a byte order mark. Its columns may be in any order, and others are ignored. Their names are matched exactly, and can't be repeated.
- An id is a number, so `01` repeats `1`. Coordinates are rounded to seven decimal places.

### Reloads
- A SIGHUP that arrives while the server is starting makes it read the listings again once it's listening.
- A reload fails if the file is changed or replaced while it's being read. Unless another SIGHUP has come, a second `reload: failed` line soon says that it won't be read again until the next one.
- When a reload fails on a file of no bytes, the log may say either that it's empty or that it lacks its last line break.
- An accepted reload logs `reload: done` after its number of homes, and then a warning if the file has shrunk to under half its size.

### Senders and overload
- An `--allow` with no prefix length names just that address.
- A request's two seconds begin when it's taken up. Any beyond the 4,096 wait in the socket's buffer, for about two seconds at most, or are lost if that's full. The server never sees those that are lost, so the log doesn't count them.
- Each drop is counted in one line of the log within about a second, as `dropped 1873 requests: too busy to answer in time`, or `dropped a request: …` for just one. Those in the last second before a shutdown may go unlogged.
