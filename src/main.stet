// map-server --listen HOST:PORT --listings FILE [--allow NETWORK]...
//
// A UDP server that summarizes the homes in a map view, in one datagram, and lists those of any
// marker a page at a time. SIGHUP makes it read the listings again.
import addr
import cli
import io
import net { Reload }
import serving
import sockets { Datagrams }
import tasks
import ./reloads { Listings, load, reload_on_sighup }
import ./requests { serve }

// Only `handle_request` sends anything, so its claims cover every datagram that leaves.
// `Udp.receive` is ruled out too. It logs a datagram that's over its limit, and with a limit that
// none can pass, it copies so much of a flood that requests are lost.
claim never uses Udp except [net.listen_udp, Datagrams.receive, requests.handle_request]

data Options {
  listen: net.Address,  // where requests arrive
  listings: cli.File,   // a CSV file of id, latitude, longitude, price and bedrooms
  // a network to answer, such as 10.1.0.0/16 (by default, only this machine)
  allow: List<addr.Net>,
}

Options is cli.Cli { allow as "--allow" }

fn main() -> u8 {
  // SIGHUP ends a process that hasn't yet asked for it, so that comes before the long wait to load.
  claim before load(_) { Reload.wait called }

  // This returns at once. A signal from here on is kept for `reload_on_sighup`.
  _ = Reload.wait(-1)
  options = cli.read<Options>("map-server") catch e { return cli.report(e) }
  file = options.listings.path()
  tree = load(file) catch e { return io.report(2, "map-server: {e}") }
  _serving = serving.begin()
  socket = net.listen_udp(options.listen.host, options.listen.port)
  Console.line("listening on {options.listen}")
  with Listings = reloads.Loaded(tree) {
    was_told_to_stop = tasks.cancel_when(
      () => tasks.cancel_when(() => serve(socket, options.allow), () => reload_on_sighup(file)),
      () => { _ = Signal.wait_for_term() },
    )
    if was_told_to_stop { 0 } else { io.report(1, "map-server: the socket failed") }
  }
}
