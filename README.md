# A Map in One Packet

This server tells a property site what to draw on its map. Each time a house hunter drags the map, the site's web tier sends one UDP datagram with the visible rectangle, the price and bedroom filters, and a byte limit. The server answers in one datagram that accounts for every matching home in view, in as much detail as the limit allows.

The answer is a set of *markers*, which don't overlap on screen. A marker is either a pin, for one home, or a cluster, with a count and a price range. When the house hunter opens one, the web tier can ask for its homes a page at a time, and for the box to zoom to.

The homes come from a CSV file, which the site's feed keeps up to date. Browsers never talk to the server themselves.

## Running it

Build the server, and start it on the sample listings:

    stet build
    tmp/main --listen 127.0.0.1:9000 --listings examples/homes.csv

In another terminal, examples/ask.py plays the web tier. It asks for Seattle's homes with two or more bedrooms, at up to 2,000,000. With a smaller byte limit, it gets the same six homes in fewer markers:

    $ python3 examples/ask.py 1200
    6 homes in 99 bytes
    47.6101, -122.3421: 2 homes from 810000 to 1250000
    47.5612, -122.3870: home 106 for 760000
    47.5480, -122.2750: home 108 for 615000
    47.6687, -122.3847: 2 homes from 689000 to 935000
    $ python3 examples/ask.py 60
    6 homes in 57 bytes
    47.6101, -122.3421: 4 homes from 689000 to 1250000
    47.5612, -122.3870: 2 homes from 615000 to 760000

Add a marker's number to open it:

    $ python3 examples/ask.py 60 2
    zoom to 47.5480, -122.3870, 47.5612, -122.2750
    47.5480, -122.2750: home 108 for 615000, with 3 bedrooms
    47.5612, -122.3870: home 106 for 760000, with 2 bedrooms

SIGTERM stops the server.

### The listings

The file has the columns `id`, `latitude`, `longitude` (in degrees), `price` and `bedrooms`. It's read as standard CSV, so the feed has to escape its quotes, or a stray pair can put several rows in one cell.

- **A bad row or a repeated id rejects the whole file.** At startup, the server then says why and exits with 2.
- **The file has to end with a line break,** LF or CRLF. Any other may be cut short, and is rejected too.
- **A price that's blank, only spaces or 0 means that the home is on request.** Zero may have any sign, point or exponent, as in `-0.000` or `0E-8`. A bad price, such as `POA` or `-1`, rejects the file, and so do blank bedrooms and a missing `price` column.
- **A price's digits may be followed by a point and zeros,** as in `450000.000` or `450000.`. The one exception is 1 to 999 with exactly three zeros, such as `450.000`. That's how much of Europe writes 450,000, so it rejects the file.

### Updating the listings

SIGHUP makes the server read the file again, while it keeps answering. **The feed should write each file under another name, rename it into place once it's finished, and only then send SIGHUP.** A file that's written in place can be read when it has only some of its rows. A cut between two rows can't be seen, so each accepted reload logs its number of homes, as in `reload: serving 2 homes`.

If the new file is rejected or missing, the server logs why, and keeps the old listings until the next SIGHUP. A reload that finds no homes fails too, though the server may start with none.

### Putting it behind a web tier

- **Only this machine is answered,** unless you name the web tier's networks, as in `--allow 10.1.0.0/16 --allow 127.0.0.0/8`. Replies are much larger than requests and UDP senders can be forged, so keep the port off the internet.
- **The web tier should choose the marker's size and the byte limit itself, and cap the width and height that a browser reports.** The server answers any sizes, and a stretched screen with tiny markers can take it a second (see Speed and memory).

## What's proved, and what's tested

What a reply says is proved, down to its bytes, for any request and any listings that have been loaded. Reading the CSV, which homes share a cluster, and whether a reply comes in time are only tested.

### Proved

**A map counts the right homes.** Each home that's in view and passes the filters is counted in exactly one marker, no other home is counted, and the total is the number of those homes. A home on request passes the price filter just when none is set.

**A marker tells the truth about its homes.** A pin gives its home's place, id and price. A cluster gives the place of one of its homes, their number, and the lowest and highest price of those that aren't on request. A price or a range is 0 just when its homes are all on request.

**A reply fits.** No map or page is larger than its byte limit, or than one datagram. A smaller limit, down to 36, gives a map the same total and never more markers.

**A map is readable.** No two markers overlap, in whole pixels, on the screen that the request describes. A map that has room for another marker has status 0, and with status 0, a home that overlaps no other has its own pin. Each marker begins as one group of homes, and is drawn at the spot that's reached by going to the half with more matching homes, again and again. Merging another group into it doesn't move it.

**A marker's pages list each of its homes once.** A page has only homes that its map counts in that marker. It starts where it was asked to, has as many of the next homes in order as fit, and rightly says how many come before and whether more follow. Homes on request come last in either order, with a price of 0. Going on after its last home starts just where it ended. Its box is the tightest around the marker's homes, and a map of that box with the same filters is answered and includes them all.

**A request is refused just when the protocol's tables say,** with the lowest status that applies, and every other is answered. A reply repeats the request's id, and holds as many markers or homes as it says.

**The server sends nothing but those replies.** Handling a request sends one at most, from one version of the listings, to its sender. It's sent from the address that the request came to, and the system only picks another if that fails. Handling a request never writes to the log, unless it panics.

**Junk and strangers are passed over.** Only a request from an allowed sender is taken up, so nothing else is answered or counted as a dropped request, and the server goes straight on to the next datagram. With no networks named, the check on senders lets in only 127.0.0.0/8 and ::1.

**Listings that are accepted** end with a line break and have no repeated id, and storing them loses or repeats no home. A reload can only put in listings that have at least one home.

### Where the proofs stop

- **What's proved of two replies holds only if both come from the same listings.** A marker is known only by its 21 bytes, and after a reload the same bytes can stand for other homes or prices. Its pages then go on with the new homes, so pages that are read across a reload can miss a home or repeat one.
- **Web Mercator's formula is only tested.** The two rules about overlap trust the server's own formula for how far up the map a latitude is. The one about pins also assumes that a place further north is never drawn lower. `stet run slow/every_latitude.stet` checks that at every latitude, and the tests check a sample.
- **What a page lists is proved for listings with no repeated id,** which are the only ones that the server accepts.
- **One step of picking a page is checked on every call.** A library function says where to cut a long shortlist of homes. If that would leave too few, the request panics, and no wrong page is sent.
- **The proofs say what a reply holds, and not that it's sent.** That a request ends, without a panic and in time, is only tested. Indexes and arithmetic that aren't proved safe are checked at run time, where a failure ends only that request.

### Only tested

**Reading the CSV.** Tests check that each row becomes a home with that row's values, how prices may be written and which are on request, and that a bad value rejects the file. A file that's cut anywhere has to be rejected or give its first homes unchanged, and the order of its rows must never change a map or a page.

**Which homes share a cluster.** Tests check that the most spread-out group opens first, that only overlapping markers are merged, and that full detail leaves no home far from a marker. The search for the nearest marker to merge into is proved, but not the use of its answer. How a group of more than 64 listings is cut into halves, and that a tie between those goes to the western or southern one, are compared with a plain model. It's also only tested that a higher limit keeps every marker's place, and that status 1 means there really are more markers.

**Who is answered.** Tests check that the server follows its `--allow` flags, and that each allowed request is handled just once, as it arrived. On the built server, they check that junk and strangers don't hold up maps, that long junk doesn't grow its memory, and that the runtime logs nothing of its own for them, which no claim can see.

**Overload.** The server takes up 4,096 requests at once and no more, which bounds its memory in a flood. It drops a request that takes two seconds, and leaves no backlog. Drops are logged in a line a second at most, and the lines add up.

**Reloading, starting and stopping.** The listings are reloaded only for a SIGHUP, and no SIGHUP is lost, even during startup. Random orders of writes and signals are compared with a plain model, and a script changes the file during a reload of a million homes. A shutdown is prompt, and exits with 0.

**A million homes.** The built server's maps and pages are compared with a plain scan, also when many of the homes are on request. A page of a million-home cluster has to take at most twice as long as a filtered map of them all.

## The protocol

A request is one datagram, of 42 bytes for a map or 79 for a page of a marker's homes, and anything else is ignored, whatever its size: it gets no reply, and isn't logged. Numbers are big-endian, coordinates are in ten-millionths of a degree, and every range includes both ends. Requests change nothing, so if a reply is lost, ask again.

### A map

| Offset | Type | Request field |
|-|-|-|
| 0 | 4 bytes | `MAP?` |
| 4 | u32 | An id, which the reply repeats. Replies can come out of order |
| 8 | 4 × i32 | The view's south, west, north and east. If west > east, it crosses the 180th meridian. The whole world is -180° to 180° |
| 24 | 2 × u32 | The lowest and highest price. 0 to 4,294,967,295 means no price filter |
| 32 | 2 × u8 | The fewest and most bedrooms |
| 34 | 3 × u16 | The map's width and height, and a marker's size, in pixels |
| 40 | u16 | The byte limit. 1,200 holds 56 markers, and crosses most networks in one piece |

| Offset | Type | Reply field |
|-|-|-|
| 0 | 4 bytes | `MAP!` |
| 4 | u32 | The request's id |
| 8 | u8 | The status. A refusal ends here |
| 9 | u32 | The total number of matching homes |
| 13 | u16 | The number of markers |
| 15 | 21 bytes each | A pin: u8 0, i32 latitude, i32 longitude, u64 id, u32 price. A cluster: u8 1, i32 latitude, i32 longitude, u32 count, u32 lowest price, u32 highest price |

| Status | Meaning |
|-|-|
| 0 | A higher byte limit would give no more markers |
| 1 | A higher byte limit would give more markers, up to UDP's own limit of 65,507 bytes |
| 2 | Refused: a coordinate is off the globe, or south > north |
| 3 | Refused: a filter's low end is above its high end |
| 4 | Refused: a size in pixels is 0 |
| 5 | Refused: the byte limit is under 36. Under 9, not even a refusal is sent |

### Opening a marker

The server keeps nothing between requests, so any server with the same listings can answer any page.

| Offset | Type | Request field |
|-|-|-|
| 0 | 4 bytes | `LST?` |
| 4 | u32 | An id, which the reply repeats |
| 8 | 34 bytes | Bytes 8 to 41 of the map's request, including its byte limit |
| 42 | 21 bytes | The pin or cluster, as the map's reply gave it |
| 63 | u8 | The order: 0 for cheapest first, 1 for dearest first. In both, homes on request come last, and equal prices go by lower id first |
| 64 | u8 | The start: 0 for the first page, 1 to go on after the price and id below |
| 65 | u32, u64 | That price and id, which a first page ignores. For the next page, send those of this page's last home. They needn't be a listing's |
| 77 | u16 | The page's byte limit. 1,200 holds 55 homes |

| Offset | Type | Reply field |
|-|-|-|
| 0 | 4 bytes | `LST!` |
| 4 | u32 | The request's id |
| 8 | u8 | The status. A refusal ends here |
| 9 | u32 | How many of the marker's homes come before this page |
| 13 | u16 | How many this page holds |
| 15 | 4 × i32 | The box: south, west, north and east |
| 31 | 21 bytes each | A home: i32 latitude, i32 longitude, u64 id, u32 price, u8 bedrooms |

| Status | Meaning |
|-|-|
| 0 | No homes follow this page |
| 1 | More homes follow this page |
| 2 to 4 | Refused, as the map would be |
| 5 | Refused: the map's byte limit is under 36, or the page's is under 52. If the page's is under 9, not even a refusal is sent |
| 6 | Refused: the order or the start is above 1 |
| 7 | Refused: on today's listings, the map has no marker with exactly those bytes. Fetch the map again |

- If several refusals apply, the one with the lowest status is sent.
- The homes are those that this map counts in the marker, including any that were merged into it. A page holds as many as fit its limit and one datagram, and past the last home it's empty.
- The box is the tightest around all the marker's homes, on every page, and can be sent as a map's view. Its west and east are the longitudes, as listed, of the first and last homes going east across the view. Where 180 and -180 are one place in that view, 180 comes first.

### Homes on request

A home is *on request* if the listings give it no price.

- A home on request passes the price filter only when none is set, which is sent as 0 to 4,294,967,295. Any narrower filter leaves it out, even one that starts at 0. The view and the bedroom filter apply to it as they do to any home.
- Its pin, and its entry on a page, give its price as 0. Show that as "price on request".
- A cluster counts it, but the cluster's lowest and highest price come only from the homes that aren't on request. If they all are, both are 0, so show that as "price on request" too.
- On a marker's pages, these homes come after all those that have a price, in both orders, and go by lower id first. So going on after a price of 0 goes on among them. To begin at the first home, send a start of 0.

## Speed and memory

These figures are for four cores and the million homes that the scripts in test/ use (`homes_in_towns`). Those are in 300 towns of very uneven size, and one in a hundred is in a tower at its town's center.

The server starts in under a second. A map takes under 0.2 ms with no filters, 2 ms for a filtered city of 70,000 homes, and 30 ms for a filtered view of them all. The worst request found, for a map one pixel wide with one-pixel markers, takes up to a second and 160 MB. A page lays out its map again, and then reads each of the marker's homes once. For a cluster of all million homes, that adds 3 to 15 ms to the map's time, wherever the page starts.

Requests share the cores, so about 100 filtered views of all million homes in a second are an overload, and so are 5 of the worst request. Quick requests then wait too, and any that take two seconds are dropped. The log says how many, once a second.

Loading takes much more memory than serving does, and gives it back within seconds. How much it takes depends on where the homes are:

| A million homes | While serving | The peak at startup | The peak in a reload |
|-|-|-|-|
| In those towns | 45 MB | 235 MB | 270 MB |
| With every other one moved to one spot, far from any town | 40 MB | 180 MB | 210 MB |
| With every other one moved to the center of the largest town | 40 MB | 540 MB | 550 MB |

These aren't upper bounds. Another file with half of its million homes at one spot took 275 MB to reload, and a contrived one took 1.5 GB to load. Loading also holds the whole file, including any columns that are ignored.

## The code

The server keeps the homes in a spatial tree. For a map, it selects those that match, starts with one marker for them all, and keeps opening the group that's most spread out on screen, merging any markers that would overlap.

| In src/ | What it does |
|-|-|
| main.stet | Reads the flags, and starts and stops the server |
| requests.stet | Receives requests and sends replies. senders.stet says who is allowed, and drops.stet logs the requests that ran out of time |
| reloads.stet | Holds the listings, and reloads them. listings.stet and prices.stet read the CSV |
| answer.stet | Takes a datagram to its reply. **The claims that a client relies on are in its parts answer_maps.stet and answer_pages.stet** |
| protocol.stet | Reads and writes the bytes, in its parts protocol_maps.stet and protocol_pages.stet |
| tree.stet | Selects the homes that match a search (search.stet), by each group's extent (extent.stet) |
| layout.stet | Chooses the markers (marker.stet), by where they're drawn (screen.stet) and which are in the way (grid.stet) |
| page.stet, bounds.stet | Pick a page of a marker's homes, and find their box |

The claims are written in the terms of wire.stet, wire_pages.stet, canvas.stet and anchor.stet. Those restate the protocol, the screen and a cluster's place apart from the code, so a change goes in both. protocol_terms.stet puts the code's values in those terms. map_bytes.stet, page_bytes.stet, pins.stet, limits.stet and page_order.stet hold just proofs.

A module's tests are in the .tests file of the same name. A *scene* is a test that runs the real server on a simulated network. The scenes are in main.tests, requests.tests, reloads.tests and the three files that end in _scenes.tests, and share the helpers in scenes.tests. The scripts in test/ run the built server, and share test/support/. Both have a client of their own, which uses none of the server's code.

To check a change, run `stet prove --thorough`, and then `stet test --thorough --scripts`. NOTES.md has the rules that must always hold.
