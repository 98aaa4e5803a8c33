// These are scenes, of how the server starts and stops.
import server/scenarios { checkpoint, send_sigterm }
import ./scenes { expect_no_start, expect_three_homes, three_homes, with_server }

with scenarios

test "a file may have CRLF line endings, or a blank line at its end" {
  with_server(
    each(three_homes.replace("\n", "\r\n"), "{three_homes}\n"),
    () => expect_three_homes(),
  )
}

test "a file may have a byte order mark, or a column that's ignored" {
  with_notes = three_homes.lines().map(line => {
    if line.starts_with("id,") { "note,{line}\n" } else { `"Quiet, ""as new""",` + "{line}\n" }
  })

  with_server(each("\u{feff}{three_homes}", with_notes.join("")), () => expect_three_homes())
}

test "the server doesn't start with a misspelled or repeated column, or a repeated id" {
  (listings, reason): (Text, Str) = each(
    (three_homes.replace("id,", "ID,"), "there's no column named id"),
    (
      three_homes.replace("price\n", "price,price\n").replace("000\n", "000,1\n"),
      "two columns have the same name",
    ),
    (three_homes.replace("\n3,", "\n01,"), "line 4: an earlier home has the same id"),
  )
  expect_no_start(listings, reason)
}

test "the server doesn't start without good listings" {
  (file, reason) = each(("homes.csv", "line 5"), ("missing.csv", "missing.csv"))
  expect_no_start("{three_homes}oops\n", reason, "--listen 127.0.0.1:8090 --listings {file}")
}

test "the server doesn't start with an --allow that isn't a network" {
  expect_no_start(three_homes, "--allow must be a network", "{scenes.usual_flags} --allow nonsense")
}

test "a shutdown is prompt and clean" {
  with_server(three_homes, () => {
    since = checkpoint()
    send_sigterm()
    expect since.exit_codes() == [0] and checkpoint().at - since.at < 1000
  })
}
