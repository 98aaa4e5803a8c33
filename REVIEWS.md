# Reviews

## 2027-01-08, of b76b050

One small bug, in reading the CSV. No wrong map or page was found for listings that were read whole.

### Bug
1. **Some ways of writing a price of 0 reject the whole file.**
   - **Input:** start the server on these listings.

         id,latitude,longitude,price,bedrooms
         1,47.6,-122.3,0.000,2

   - **Right answer:** it starts, and home 1's price is on request. NOTES.md says "Any way of writing 0, such as `0.0`, means that it's on request", and `0.00` and `0.0000` are read that way.
   - **What it did:** it exited with 2, saying `price: must be a whole number, on line 2`. So did `0.`, `0e0` and `0E-8`. The whole number `500000.000` is refused too, though `450000.00` isn't, so a feed that writes three decimal places can't be loaded.

### For the owner to decide
Each of these was seen, and could hurt a user, but may be what's wanted.
1. **A file that's cut short can be served with a false price, and no warning.** With the columns `id,latitude,longitude,bedrooms,price`, a file of three homes was cut inside the row `2,51.5,-0.1,4,450000`, and reloaded. Cut after `45`, home 2 was offered at 45. Cut after the last comma, it was on request. Both times home 3 was gone, and the log said only `reload: done`. It warns only when a file shrinks to under half its size. A CSV may end without a line break, so should this one have to end with one? That still wouldn't catch a cut between rows.
2. **A reload between two pages can hide a home that was listed all along.** A tower has homes at 100,000, 200,000 and 300,000, and one on request. Read a page of two, cheapest first, and then reload with the fourth priced at 150,000. The next page has just the home at 300,000, with status 0, so the fourth is never shown. The only sign is that the page says three homes come before it, not two. NOTES.md allows this. Should the web tier start again when that number isn't what it has read?
3. **A cluster's range doesn't show that some of its homes are on request,** and it's 0 to 0 if all are. This is the open question in NOTES.md.
4. **In a view of the whole world, zooming to a cluster on the 180th meridian shows every longitude again.** Two homes in Fiji, at 179.99 and -179.99, are one cluster at a byte limit of 36. They're 2 km apart, and their box is 359.98° wide. NOTES.md allows this.
5. **One odd screen can cost other house hunters their maps.** With a million homes, ten requests a second for 1 by 3,000 pixels with one-pixel markers left 15 of 100 ordinary requests unanswered, and took the server to 750 MB. README.md leaves it to the web tier to prevent this.

### What was tried
All of it was on the built server.
- **Maps and pages:** 2,400 random files, 300,000 maps and 1.1 million pages, against a separate model, and against a second server with the rows shuffled. They had towers, the poles, 180 and -180, views of no width, extreme prices and ids, and none to all of the homes on request. Totals, ranges, overlap, statuses, order and boxes were all right, and a higher limit kept every marker's place.
- **The CSV:** about 90 odd files, with signs, exponents, decimals, spaces, a byte-order mark, CRLF, similar column names, one file twice, and one inside another's cell.
- **Reloads:** a file that was renamed over, removed, emptied or replaced while being read, swapped links and folders, 100 SIGHUPs in a row, and a reload and a shutdown during a flood.
- **Senders:** a stranger, senders that had gone, and datagrams that were empty, oversized or replies.
- **A million homes:** all at one spot, all on request, all on the 180th meridian, spread evenly, and in towns. No request took much over 1.5 s, and twelve reloads leaked no memory. Loading takes more memory than README.md says when many homes share a spot: 400 MB with half of them at a city's center, and 1.5 GB for a contrived file. It's given back within seconds.
