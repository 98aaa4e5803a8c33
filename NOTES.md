# Notes

## Open questions about the spec
- **Where do the listings come from?** The spec doesn't say, so they're read from a CSV file. No request changes them.
- **How large is the screen?** The spec's request doesn't say, and overlap depends on it. So a request also has the map's size and a marker's size, in pixels. The map is taken to be Web Mercator with north up, and markers to be squares of one size.
- **What if the byte limit can't hold even one cluster?** No reply could then count every home, so the request is refused.

## Rules that must always hold
A *marker* is a pin or a cluster.
1. Every home in view that passes my filters is counted in exactly one marker, and no other home is counted.
2. A cluster's price range runs from its cheapest home to its dearest. A home that I filtered out never stretches it.
3. A reply is one datagram, and is never larger than the byte limit that I sent.
4. A smaller byte limit never changes the total, and never gives me more markers.
5. No two markers overlap on my screen.
6. If there's room in the reply, a home that overlaps no other gets its own pin.
