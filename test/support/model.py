"""What the server should answer, by a plain scan of the homes."""
from .client import ANY_PRICE, CHEAPEST_FIRST, DEAREST_FIRST, page_reply


def scan(homes, query):
    """Returns the homes that are in view and pass the filters."""
    south, west, north, east = query.view
    (cheapest, dearest), (fewest, most) = query.prices, query.bedrooms
    return [
        home for home in homes
        if south <= home.latitude <= north
        and (west <= home.longitude <= east if west <= east else not east < home.longitude < west)
        and (cheapest <= home.price <= dearest if home.price else query.prices == ANY_PRICE)
        and fewest <= home.bedrooms <= most
    ]


def box_around(homes, view):
    west = view[1]
    latitudes = [home.latitude for home in homes]
    going_east = sorted((home.longitude for home in homes), key=lambda x: (x < west, x))
    return min(latitudes), going_east[0], max(latitudes), going_east[-1]


def check_pages(client, query, matching, starts):
    """Opens the one cluster of all the matching homes, at each of these places in each order."""
    query = query._replace(byte_limit=36)
    cluster, box = client.ask_for_only_marker(query), box_around(matching, query.view)
    for order, sign in [(CHEAPEST_FIRST, 1), (DEAREST_FIRST, -1)]:
        ordered = sorted(matching, key=lambda home: (home.price == 0, sign * home.price, home.id))
        for before in starts:
            after = (ordered[before - 1].price, ordered[before - 1].id) if before else None
            for byte_limit, room in [(1200, 55), (65_535, 3117)]:
                has_more = before + room < len(ordered)
                expected = page_reply(has_more, before, box, ordered[before:before + room])
                request = query.page_request(cluster, order, after, byte_limit)
                assert client.exchange(request) == expected
