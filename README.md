# A Map in One Packet

A UDP server that summarizes the property listings in a map view as pins and clusters, with as much detail as one reply can hold. It descends a spatial tree, opens the groups that are most spread out on screen first, and merges markers that would overlap. (A *marker* is a pin or a cluster.) Any marker can be opened, to list its homes a page at a time and get the box to zoom to.

## Running it

    stet build
    tmp/main --listen 127.0.0.1:9000 --listings examples/homes.csv

Then, in another terminal, ask about the same view with two byte limits:

    $ python3 examples/ask.py 1200
    6 homes in 99 bytes
    47.6101, -122.3421: 2 homes from 810000 to 1250000
    47.5612, -122.3870: home 106 for 760000
    47.5480, -122.2750: home 108 for 615000
    47.6687, -122.3847: 2 homes from 689000 to 935000
    $ python3 examples/ask.py 60
    6 homes in 57 bytes
    47.6101, -122.3421: 4 homes from 689000 to 1250000
    47.5612, -122.3870: 2 homes from 615000 to 760000

Add a marker's number to open it:

    $ python3 examples/ask.py 60 2
    zoom to 47.5480, -122.3870, 47.5612, -122.2750
    47.5480, -122.2750: home 108 for 615000, with 3 bedrooms
    47.5612, -122.3870: home 106 for 760000, with 2 bedrooms

- **The listings** are a CSV file with the columns `id`, `latitude`, `longitude` (in degrees), `price` and `bedrooms`. SIGHUP reads it again while the server keeps answering. A bad row or a repeated id rejects the whole file: at startup the server exits with 2, and on a reload it logs why and keeps the old listings until the next SIGHUP. A reload that finds no homes fails too, though the server may start with none.
- **The file has to end with a line break,** LF or CRLF. Any other may be cut short, and is rejected in the same way. A cut between two rows can't be seen, so each accepted reload logs its number of homes, as in `reload: serving 2 homes`.
- **The feed should write each file under another name, rename it into place once it's finished, and only then send SIGHUP.** A file that's written in place can be read when it has only some of its rows.
- **A price that's blank, only spaces or 0 is on request** (see below). Any other bad price, such as `POA` or `-1`, rejects the file, and so do blank bedrooms and a missing `price` column. Zero may have any sign, point or exponent, as in `-0.000` or `0E-8`.
- **A price's digits may be followed by a point and zeros,** as in `450000.000` or `450000.`. The one exception is 1 to 999 with exactly three zeros, such as `450.000`. That's how much of Europe writes 450,000, so it rejects the file.
- **Only this machine is answered,** unless you name the web tier's networks, as in `--allow 10.1.0.0/16 --allow 127.0.0.0/8`. Replies are much larger than requests and UDP senders can be forged, so keep the port off the internet.
- **The web tier should choose the marker's size and the byte limit itself, and cap the width and height that a browser reports.** The server answers any sizes, and a stretched screen with tiny markers can take it a second (see Speed).

## The protocol

A request is one datagram, of 42 bytes for a map or 79 for a page of a marker's homes, and anything else is ignored, whatever its size: it gets no reply, and isn't logged. Numbers are big-endian, coordinates are in ten-millionths of a degree, and every range includes both ends. Requests change nothing, so if a reply is lost, ask again.

### A map

| Offset | Type | Request field |
|-|-|-|
| 0 | 4 bytes | `MAP?` |
| 4 | u32 | An id, which the reply repeats. Replies can come out of order |
| 8 | 4 × i32 | The view's south, west, north and east. If west > east, it crosses the 180th meridian. The whole world is -180° to 180° |
| 24 | 2 × u32 | The lowest and highest price. 0 to 4,294,967,295 means no price filter |
| 32 | 2 × u8 | The fewest and most bedrooms |
| 34 | 3 × u16 | The map's width and height, and a marker's size, in pixels |
| 40 | u16 | The byte limit. 1,200 holds 56 markers, and crosses most networks in one piece |

| Offset | Type | Reply field |
|-|-|-|
| 0 | 4 bytes | `MAP!` |
| 4 | u32 | The request's id |
| 8 | u8 | The status. A refusal ends here |
| 9 | u32 | The total number of matching homes |
| 13 | u16 | The number of markers |
| 15 | 21 bytes each | A pin: u8 0, i32 latitude, i32 longitude, u64 id, u32 price. A cluster: u8 1, i32 latitude, i32 longitude, u32 count, u32 lowest price, u32 highest price |

| Status | Meaning |
|-|-|
| 0 | A higher byte limit would give no more markers |
| 1 | A higher byte limit would give more markers, up to UDP's own limit of 65,507 bytes |
| 2 | Refused: a coordinate is off the globe, or south > north |
| 3 | Refused: a filter's low end is above its high end |
| 4 | Refused: a size in pixels is 0 |
| 5 | Refused: the byte limit is under 36. Under 9, not even a refusal is sent |

### Opening a marker

The server keeps nothing between requests, so any server with the same listings can answer any page.

| Offset | Type | Request field |
|-|-|-|
| 0 | 4 bytes | `LST?` |
| 4 | u32 | An id, which the reply repeats |
| 8 | 34 bytes | Bytes 8 to 41 of the map's request, including its byte limit |
| 42 | 21 bytes | The pin or cluster, as the map's reply gave it |
| 63 | u8 | The order: 0 for cheapest first, 1 for dearest first. In both, homes on request come last, and equal prices go by lower id first |
| 64 | u8 | The start: 0 for the first page, 1 to go on after the price and id below |
| 65 | u32, u64 | That price and id, which a first page ignores. For the next page, send those of this page's last home. They needn't be a listing's |
| 77 | u16 | The page's byte limit. 1,200 holds 55 homes |

| Offset | Type | Reply field |
|-|-|-|
| 0 | 4 bytes | `LST!` |
| 4 | u32 | The request's id |
| 8 | u8 | The status. A refusal ends here |
| 9 | u32 | How many of the marker's homes come before this page |
| 13 | u16 | How many this page holds |
| 15 | 4 × i32 | The box: south, west, north and east |
| 31 | 21 bytes each | A home: i32 latitude, i32 longitude, u64 id, u32 price, u8 bedrooms |

| Status | Meaning |
|-|-|
| 0 | No homes follow this page |
| 1 | More homes follow this page |
| 2 to 4 | Refused, as the map would be |
| 5 | Refused: the map's byte limit is under 36, or the page's is under 52. If the page's is under 9, not even a refusal is sent |
| 6 | Refused: the order or the start is above 1 |
| 7 | Refused: on today's listings, the map has no marker with exactly those bytes. Fetch the map again |

- If several refusals apply, the one with the lowest status is sent.
- The homes are those that this map counts in the marker, including any that were merged into it. A page holds as many as fit its limit and one datagram, and past the last home it's empty.
- The box is the tightest around all the marker's homes, on every page, and can be sent as a map's view. Its west and east are the longitudes, as listed, of the first and last homes going east across the view. Where 180 and -180 are one place in that view, 180 comes first.

### Prices on request

- A home on request passes the price filter only when none is set, which is sent as 0 to 4,294,967,295. Any narrower filter leaves it out, even one that starts at 0. The view and the bedroom filter apply to it as they do to any home.
- Its pin, and its entry on a page, give its price as 0. Show that as "price on request".
- A cluster counts it, but the cluster's lowest and highest price come only from the homes that have one. If none has, both are 0, so show that as "price on request" too.
- On a marker's pages, these homes come after all those that have a price, in both orders, and go by lower id first. So going on after a price of 0 goes on among them. To begin at the first home, send a start of 0.

## What's proved, and what's tested

These are proved of a map's bytes, for any request and any listings that have been loaded.
- Each home that's in view and passes the filters is counted in exactly one marker, and no other home is counted. The total is the number of those homes.
- A home on request is counted when no price filter is set, if its place and bedrooms match, and never when one is set.
- A pin gives its home's place, id and price, or 0 if it's on request. A cluster gives the place of one of its homes, their number, and the lowest and highest price of those that have one. Those are 0 just when none has.
- A reply is never larger than the request's byte limit, or than one datagram.
- A smaller byte limit, down to 36, gives the same total and never more markers.
- No two markers overlap, in whole pixels, on the screen that the request describes.
- A map that has room for another marker has status 0. In any map with status 0, a home that overlaps no other has its own pin.
- A request is refused just when the table above says, with that status, and every other is answered. A reply repeats the request's id, and holds as many markers as it says. A datagram that isn't a request gets nothing.

These are proved of a page's bytes, in the same way.
- A page is never larger than its own byte limit, or than one datagram.
- A request is refused just when its table says, with the lowest status that applies, and every other is answered.
- A page lists homes that its map counts in that marker, and no others. It starts where it was asked to, has as many of the next homes in order as fit, and rightly says how many come before and whether more follow.
- Homes on request are listed with a price of 0, after all the others in either order, by lower id first.
- Going on after a page's last home starts just where that page ended, so pages that are read in turn list each home once.
- The box is the tightest around the marker's homes, going east across the view. A map of it with the same filters is answered, and includes them all.

These are proved of the server.
- It sends nothing but those replies, each from one version of the listings. Handling a request sends one at most, to its sender. It's sent from the address that the request came to, and the system only picks another if that fails.
- With no networks named, the check on senders lets in only 127.0.0.0/8 and ::1. That the server follows its `--allow` flags is only tested.
- Only a request from an allowed sender is taken up, so nothing else can be counted as a dropped request.
- After junk, or a datagram from a sender who isn't allowed, it goes straight on to receive the next one. That maps are then answered in time is only tested, by test/strangers.py.
- Handling a request never writes to the log, unless it panics.
- A reload can only put in listings that have at least one home.
- Listings that are accepted end with a line break and have no repeated id, and building the tree loses or repeats none of them.

A marker's place is proved too. Each marker begins as one of the tree's groups of homes. It's drawn at the spot that's reached by going to the half of that group with more matching homes, again and again. Merging another group into the marker doesn't move it.

Where those proofs stop:
- **What's proved of two replies holds only if both come from the same listings.** After a reload, a marker with the same 21 bytes can have other homes or prices, so pages that are read across a reload can miss a home or repeat one.
- **Web Mercator's formula is only tested.** The two rules about overlap trust the server's own formula for how far up the map a latitude is. The one about pins also assumes that a place further north is never drawn lower. `stet run slow/every_latitude.stet` checks that at every latitude, and the tests check a sample.
- **What a page lists is proved for listings with no repeated id,** which are the only ones that the server accepts.
- **One step of picking a page is checked on every call.** A library function says where to cut a long shortlist of homes. If that would leave too few, the request panics, and no wrong page is sent.
- **The proofs say what a reply holds, and not that it's sent.** That a request ends, without a panic and in time, is only tested. Indexes and arithmetic that aren't proved safe are checked at run time, where a failure ends only that request.

The rest is only tested:
- Reading the CSV: that each row becomes a home with that row's values, how prices may be written and which are on request, that a bad value rejects the file, and that a file that's cut anywhere is rejected or gives its first homes unchanged.
- Which homes share a cluster: that the most spread-out group opens first, that only overlapping markers are merged, and that full detail leaves no home far from a marker. The search for the nearest marker to merge into is proved, but not the use of its answer.
- For a marker's place, how a group of more than 64 listings is cut into halves, and that a tie between those goes to the western or southern one. Both are compared with a plain model.
- That the order of the file's rows never changes a map or a page.
- That a page of a million-home cluster takes at most twice as long as a filtered map of them all.
- That a higher limit keeps every marker's place, and that status 1 means there really are more markers.
- That each allowed request is handled, just once and as it arrived.
- That the runtime logs nothing of its own for junk of any size, which no claim can see. test/strangers.py checks the built server's log.
- That a request is dropped after two seconds, both in a simulation and by freezing the built server, and that an overload leaves no backlog.
- That it takes up 4,096 requests at once and no more, which bounds its memory in a flood.
- That drops are logged in a line a second at most, and that the lines add up.
- That the listings are reloaded only for a SIGHUP, and that none is lost. Drawn orders of writes and signals are compared with a plain model, and test/reloads.py changes the file during a reload of a million homes.
- The socket, reloads (even during startup) and shutdown. test/maps.py and test/pages.py check the built server against a plain scan of a million homes, and test/overload.py floods it. test/prices_on_request.py checks them when many of the homes are on request.

## Speed

With a million homes on four cores, it starts in under a second and holds about 60 MB, or 240 MB during a reload. A map takes about 0.2 ms with no filters, 2 ms for a filtered city of 70,000 homes, and 30 ms for a filtered view of them all. The worst request found, for a map one pixel wide with one-pixel markers, takes a second and 160 MB.

A page lays out its map again, and then reads each of the marker's homes once. For a cluster of all million homes, that adds 3 to 15 ms to the map's time, wherever the page starts.

Requests share the cores, so about 100 filtered views of all million homes in a second are an overload, and so are 5 of the worst request. Quick requests then wait too, and any that take two seconds are dropped. The log says how many, once a second.

## The code

In src/, main.stet has the socket and the flags, and answer.stet takes a datagram to its reply. On the way, protocol.stet reads and writes the bytes, tree.stet selects the matching homes, and layout.stet chooses the markers. To open one, page.stet picks its homes and bounds.stet finds their box. drops.stet logs the requests that ran out of time.

The claims that a client relies on are in answer.stet. They're written in the terms of wire.stet, wire_pages.stet and canvas.stet, which restate the protocol and the screen apart from the code, so a change to the protocol goes in both. anchor.stet restates where a cluster is drawn. pins.stet, limits.stet, page_order.stet and page_bytes.stet hold just proofs.
