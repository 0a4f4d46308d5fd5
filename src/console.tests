import ./desk as desks { Desk, desk_after }

test "ads are booked with a size, a promised position and color" {
  var desk = desk_after("new friday 8")
  expect desk.send("book Sofas ACME 3x250") == "ok booked sofas (acme 3x250 any)"
  expect desk.send("book beds acme 2x90 color") == "ok booked beds (acme 2x90 any color)"
  expect desk.send("book pies mo's 1x40 2-5 color") == "ok booked pies (mo's 1x40 2-5 color)"
  expect desk.send("book sofas other 1x10") == "error there's already an ad sofas"
  expect desk.send("list").lines().size == 4
}

test "a name has up to 40 characters" {
  var desk = desk_after("new f 4")
  longest = "a".repeat(40)
  expect desk.send("book {longest} x 1x50") == "ok booked {longest} (x 1x50 any)"
  expect desk.send("book {longest}a x 1x50")
    == "error expected a name of up to 40 characters from a-z 0-9 - _ . & '"
}

test "a booking has one position, which may come after its color" {
  var desk = desk_after("new f 4")
  expect desk.send("book z x 1x50 color 2-2") == "ok booked z (x 1x50 2 color)"
  expect desk.send("book y x 1x50 2 left")
    == "error usage: book AD ADVERTISER SIZE [POSITION] [color]"
}

test "a bad value is refused where it comes in" {
  var desk = desk_after("new friday 8")
  line = each(
    "new odd 7",
    "new thick 130",
    "new flat 8 6x0",
    "book a b 0x10",
    "book a b 17x10",
    "book a b 1x1001",
    "book a b 1x99999999999999999999",
    "book a b 3",
    "book a b 1x1 0",
    "book a b 1x1 5-2",
    "book a b 1x1 middle",
    "book café b 1x1",
  )
  expect desk.send(line).starts_with("error expected ")
}

test "a booking needs an open edition that still exists" {
  var desk = Desk {}
  expect desk.send("book a b 1x1") == "error open an edition first"
  desk = desk_after("new friday 8; delete friday")
  expect desk.send("book a b 1x1") == "error there's no edition friday"
}

test "there's room for 1,000 editions, and deleting one makes more" {
  var desk = Desk {}
  for number in 0..1_000 { desk.accepts("new paper{number} 2") }

  expect desk.send("new extra 2") == "error there can't be more than 1000 editions"
  expect desk.send("delete extra") == "error there's no edition extra"
  desk.accepts("delete paper0")
  desk.accepts("new extra 2")
}

test "any line gets a reply or a refusal" (bytes: List<u8>) {
  verb = each(
    "",
    "new a ",
    "book a b ",
    "book a b 1x1 ",
    "advertiser a ",
    "color ",
    "news ",
    "page ",
    "pin a ",
    "pages ",
    "release ",
  )
  var desk = desk_after("new friday 4")
  line = "{verb}{bytes.utf8_lossy()}"
  if line.trim().lower_ascii() == "quit" { return }
  last = desk.send(line).lines().last() else panic("no reply")
  expect last.starts_with("ok ") or last.starts_with("error ")
}
