# Notes

## Open questions about the spec
None.

## Rules that must always hold
A *marker* is a pin or a cluster.
1. Every home in view that passes my filters is counted in exactly one marker, and no other home is counted.
2. A cluster's price range runs from its cheapest home to its dearest. A home that I filtered out, or that has no price, never stretches it.
3. A map is one datagram, and is never larger than the byte limit that I sent.
4. A smaller byte limit never changes a map's total, and never gives me more markers.
5. No two markers overlap on my screen.
6. If there's room in the reply, a home that overlaps no other gets its own pin.
7. The same listings give the same reply to a request, byte for byte, in whatever order the file has them.
8. A home that I filtered out is never counted toward the half where a cluster is drawn.
9. An overload adds at most one line a second to the log, and the lines add up to the requests that were dropped.
10. A marker's pages, read in turn, list each home that's counted in it exactly once, in order, and no other.
11. A page is one datagram, and is never larger than its own byte limit.
12. A map of a marker's box, with the same filters, includes every home of the marker.
13. A home with no price is on my map when I set no price filter, if its place and bedrooms match. It's never there when I set one.
14. A marker's homes with no price come after all those that have one, in either order.
15. A sender who isn't allowed gets no reply, adds nothing to the log, and holds up my maps no more than an allowed sender's junk would.
16. The listings are reloaded only for a SIGHUP. One that arrives during a reload gets its own reload.
17. A file that's cut inside a row is never served.
18. A reload never empties the listings.
19. A datagram that isn't a request gets no reply and adds nothing to the log, whatever its size and whoever sent it. That includes a long one that begins with a whole request, and junk that arrives during an overload.
20. A flood of long junk doesn't grow the server's memory.

## Other rules
- A cluster is drawn at one of its own homes, and not at their average, so it's never in a lake. The spot is found by going to the half that has more matching homes, again and again, until one spot is left. Each home of a tower counts. A tie goes to the half with the lower longitudes or latitudes, whichever the cut divides.
- A group is cut across the middle of its longer side, in degrees, with longitudes as they're listed. For more than 64 listings, that's a side of the box around them all, and for 64 or fewer, of the box around those that match.
- A marker keeps its place when an overlapping one is merged into it, even if that has more homes.
- A higher byte limit keeps every marker's place, and adds more after them.
- Two markers overlap if they're less than a marker's size apart both across and down, in whole pixels. One that would overlap several is merged into the nearest.
- Homes that the tree keeps together, and that fit under one marker, are merged as one. So a home's cluster isn't always the one that's nearest to it, and even with status 0 it can be almost two markers' widths away.
- Homes at the same spot, such as a tower's apartments, are one cluster at any zoom.
- Homes beyond Web Mercator's 85.05° are counted, and drawn as if they were at that latitude.
- The map is Web Mercator with north up, and markers are squares of one size. A screen of any shape is answered, however stretched.
- A view whose west equals its east has no width, and nor does 180 to -180. For a full turn from 90°, send an east of 89.9999999°.
- Longitudes 180 and -180 are one meridian, so a view that ends at either has the homes listed at both. A marker gives its home's longitude as it's listed. A view of the whole world draws 180 at its right edge, and -180 at its left.
- A marker's box follows my view, and isn't the shortest way around the globe. In a view of the whole world, homes at 179 and -179 have a box from -179 to 179. In any other view, a box can begin at 180 or end at -180.
- A marker is known only by its 21 bytes. If a reload changes its homes and leaves those the same, its pages go on with the new homes, after the price and id that I send.
- A price is a whole number from 1 to 4,294,967,295, in one currency. Spaces and tabs around it are ignored, but a price of just a tab rejects the file. Unless it's zero, a price with a sign or an exponent is read as the CSV library reads it, so `4.5e+05` and `+450000.00` load, and `4.50E+05` and `+450000.000` don't. `0450.000` is rejected as `450.000` is. Bedrooms are a whole number up to 255, and every home needs them.
- The CSV has to be UTF-8, and can't repeat a column's name. Its columns may be in any order, and others are ignored. Its coordinates are rounded to seven decimal places. Stray quotes that make valid CSV are read as CSV, even if that puts several rows in one cell.
- A SIGHUP that arrives while the server is starting makes it read the listings again once it's listening.
- A reload fails if the file is changed or replaced while it's being read. Unless another SIGHUP has come, a second `reload: failed` line soon says that it won't be read again until the next one.
- A reload of a file of no bytes fails, and the old listings stay. The log may say either that it's empty or that it lacks its last line break.
- An accepted reload logs `reload: done` after its number of homes, and a warning if the file has shrunk to under half its size.
- A reply comes from the address that its request was sent to, unless nothing can be sent from there, as with a broadcast address.
- One reply never mixes the listings from before and after a reload.
- The server takes up requests as they arrive, up to 4,096 at once. One that isn't finished two seconds later is dropped, and gets no reply. Any more wait in the socket's buffer, for about two seconds at most, or are lost if that's full. The server never sees those that are lost, so the log doesn't count them.
- Each drop is counted in one line of the log within about a second, as `dropped 1873 requests: too busy to answer in time`, or `dropped a request: …` for just one. Those in the last second before a shutdown may go unlogged.
