# Reviews

## 2027-01-08, of b76b050

One small bug, in reading the CSV. No wrong map or page was found for listings that were read whole.

### Bug
1. **Some ways of writing a price of 0 reject the whole file.**
   - **Input:** start the server on these listings.

         id,latitude,longitude,price,bedrooms
         1,47.6,-122.3,0.000,2

   - **Right answer:** it starts, and home 1's price is on request. NOTES.md says "Any way of writing 0, such as `0.0`, means that it's on request", and `0.00` and `0.0000` are read that way.
   - **What it did:** it exited with 2, saying `price: must be a whole number, on line 2`. So did `0.`, `0e0` and `0E-8`. The whole number `500000.000` is refused too, though `450000.00` isn't, so a feed that writes three decimal places can't be loaded.

### For the owner to decide
Each of these was seen, and could hurt a user, but may be what's wanted.
1. **A file that's cut short can be served with a false price, and no warning.** With the columns `id,latitude,longitude,bedrooms,price`, a file of three homes was cut inside the row `2,51.5,-0.1,4,450000`, and reloaded. Cut after `45`, home 2 was offered at 45. Cut after the last comma, it was on request. Both times home 3 was gone, and the log said only `reload: done`. It warns only when a file shrinks to under half its size. A CSV may end without a line break, so should this one have to end with one? That still wouldn't catch a cut between rows.
2. **A reload between two pages can hide a home that was listed all along.** A tower has homes at 100,000, 200,000 and 300,000, and one on request. Read a page of two, cheapest first, and then reload with the fourth priced at 150,000. The next page has just the home at 300,000, with status 0, so the fourth is never shown. The only sign is that the page says three homes come before it, not two. NOTES.md allows this. Should the web tier start again when that number isn't what it has read?
3. **A cluster's range doesn't show that some of its homes are on request,** and it's 0 to 0 if all are. This is the open question in NOTES.md.
4. **In a view of the whole world, zooming to a cluster on the 180th meridian shows every longitude again.** Two homes in Fiji, at 179.99 and -179.99, are one cluster at a byte limit of 36. They're 2 km apart, and their box is 359.98° wide. NOTES.md allows this.
5. **One odd screen can cost other house hunters their maps.** With a million homes, ten requests a second for 1 by 3,000 pixels with one-pixel markers left 15 of 100 ordinary requests unanswered, and took the server to 750 MB. README.md leaves it to the web tier to prevent this.

### What was tried
All of it was on the built server.
- **Maps and pages:** 2,400 random files, 300,000 maps and 1.1 million pages, against a separate model, and against a second server with the rows shuffled. They had towers, the poles, 180 and -180, views of no width, extreme prices and ids, and none to all of the homes on request. Totals, ranges, overlap, statuses, order and boxes were all right, and a higher limit kept every marker's place.
- **The CSV:** about 90 odd files, with signs, exponents, decimals, spaces, a byte-order mark, CRLF, similar column names, one file twice, and one inside another's cell.
- **Reloads:** a file that was renamed over, removed, emptied or replaced while being read, swapped links and folders, 100 SIGHUPs in a row, and a reload and a shutdown during a flood.
- **Senders:** a stranger, senders that had gone, and datagrams that were empty, oversized or replies.
- **A million homes:** all at one spot, all on request, all on the 180th meridian, spread evenly, and in towns. No request took much over 1.5 s, and twelve reloads leaked no memory. Loading takes more memory than README.md says when many homes share a spot: 400 MB with half of them at a city's center, and 1.5 GB for a contrived file. It's given back within seconds.

## 2027-01-09, of d70601a

A second review of the same code, which looked where the first didn't. One new bug: a sender that isn't allowed can keep the web tier from being answered. The first review's bug, a price of `0.000`, is still there.

### Bug
1. **A stranger who sends about 1,000 small datagrams a second makes the server lose the web tier's requests, and nothing is logged.**
   - **Input:** start the server with `--listen 127.0.0.1:9000 --listings examples/homes.csv --allow 127.0.0.1/32`. Run this Python as the stranger, and straight after it, `python3 examples/ask.py 60`.

         import socket
         stranger = socket.socket(socket.AF_INET, socket.SOCK_DGRAM)
         stranger.bind(("127.0.0.2", 0))
         for _ in range(2000):
             stranger.sendto(b"x", ("127.0.0.1", 9000))

   - **Right answer:** the map comes at once. A sender outside `--allow` shouldn't be able to deny house hunters their maps with so little, and NOTES.md says that the server "takes up requests as they arrive", up to 4,096 at once. After 2,000 datagrams from the allowed address, even real requests, the map comes within 10 ms.
   - **What it did:** the map took 2.2 s. When the stranger kept sending 42-byte datagrams, and 127.0.0.1 asked for 100 maps a second for five seconds, many were never answered. The server used about 5% of one core, and logged nothing. A release build does the same.

     | The stranger's datagrams a second | Maps answered, of 500 | Median wait |
     |-|-|-|
     | 500 | 500 | under 1 ms |
     | 900 | 500 | 0.2 s |
     | 1,200 | 421 | 2.0 s |
     | 2,000 | 289 | 2.2 s |
     | 20,000 | 31 | 2.3 s |

     The same datagrams from the allowed address cost no map, and no delay, even at 200,000 a second. Empty datagrams and real requests from the stranger cause the delay too, but 200-byte ones don't. It recovers within three seconds of the stranger stopping.

### For the owner to decide
Each of these was seen, and could hurt a user, but may be what's wanted.
1. **A half-written file can be served, though no SIGHUP was sent for it.** During a reload of a million homes, the feed began to write its next file in place, and paused after 600,000 rows. The reload failed, as it should. But the server tried again by itself, served those 600,000 homes, and logged `reload: done`. It kept them after the file was finished, until the next SIGHUP. Should README.md tell the feed to rename a finished file into place?
2. **A file with only its header empties every map.** On a reload, the log warns that the file shrank, but the million homes are replaced, and every map has status 0 and a total of 0. A test says that a file may have no homes. Should a reload refuse one, in case an export failed after its first line?
3. **Two stray quotes in a column that's ignored can hide homes, with no warning.** Home 1's note was `"Sunny`, and home 3's was `tiles 12"`. That's valid CSV, with one long cell, so of four homes only 1 and 4 were served. It takes a feed that doesn't escape its quotes. Should a reload log how many homes it read?

### What was tried
All of it was on the built server.
- **Which homes share a marker, and where it's drawn:** 4,884 maps against a model of NOTES.md's rules for cutting, opening and merging, with each marker's homes read from its pages. All but 12 matched exactly, and those had a tie that the rules leave open. With status 0, no home was more than 1.94 markers' widths from its marker.
- **Lasting load, on a million homes:** 20,000 quick maps a second were all answered. With 150 to 3,000 slow ones a second, it kept answering over 100 a second, and the log's counts were exact until the socket's buffer overflowed. Reloads finished under load, and cost no request unless it was overloaded already.
- **Stretched views on ordinary screens:** none of 12,000 took over 50 ms.
- **Senders:** steady traffic from a stranger, junk from an allowed sender, 19 ways of writing `--allow`, and IPv6.
- **Reloads, starting and stopping:** a second file and SIGHUP at eight moments of a reload, a pipe as the file, SIGTERM and SIGINT during startup and a reload, a port that's in use, a log that nobody reads, and swapped links with a release build.
- **Files:** ten million homes, 1 GB of descriptions, 600 columns, ids that share their low bits, a million-home tower in six orders of price, and about 75 odd numbers and rows, such as a spreadsheet's `1.23457E+17`. No number was misread, and nothing was slow. Loading holds the whole file, so the 1 GB file took 1.2 GB.
