// Pages that are released to the news desk, and the dummy that lists them.
import bytes
import codec
import ./desk as desks { Desk, desk_after }
import ./editions { Edition }

fn sofas_and_roses() -> Desk {
  desk_after([
    "new a 4",
    "color 3",
    "book sofas acme 3x200 2",
    "book roses flora 2x130 3 color",
    "stack",
  ])
}

test "dummy gives each page's room for news" {
  var desk = sofas_and_roses()
  expect desk.send("dummy") == """
      page 1: draft, no color, 0 ads, 100% news, depths 520 520 520 520 520 520
      page 2: draft, no color, 1 ad, 80% news, depths 320 320 320 520 520 520
      page 3: draft, color, 1 ad, 91% news, depths 520 520 520 520 390 390
      page 4: draft, no color, 0 ads, 100% news, depths 520 520 520 520 520 520
    ok 0 of 4 pages released
    """
}

test "release and recall print the lines of their pages, and can be repeated" {
  var desk = sofas_and_roses()
  for _ in 0..2 {
    expect desk.send("release 2") == """
        page 2: released, no color, 1 ad, 80% news, depths 320 320 320 520 520 520
      ok 1 of 4 pages released
      """
  }

  expect desk.send("dummy") == """
      page 1: draft, no color, 0 ads, 100% news, depths 520 520 520 520 520 520
      page 2: released, no color, 1 ad, 80% news, depths 320 320 320 520 520 520
      page 3: draft, color, 1 ad, 91% news, depths 520 520 520 520 390 390
      page 4: draft, no color, 0 ads, 100% news, depths 520 520 520 520 520 520
    ok 1 of 4 pages released
    """
  for _ in 0..2 {
    expect desk.send("recall left") == """
        page 2: draft, no color, 1 ad, 80% news, depths 320 320 320 520 520 520
        page 4: draft, no color, 0 ads, 100% news, depths 520 520 520 520 520 520
      ok 0 of 4 pages released
      """
  }
}

test "plan and page mode say which pages are released" {
  var desk = desk_after(["new a 6", "book ad x 1x1", "rivals x y", "release back", "release 2-3"])
  expect desk.send("plan").ends_with("y)\n  released: pages 2-3, 6\nok 6 pages of 6x520")
  expect desk.send("page 3").ends_with("ok page 3 of 6: right, no color, 100% news, released")
  expect desk.send("next").ends_with("ok page 4 of 6: left, no color, 100% news")
  desk.accepts("recall any")
  expect not desk.send("plan").contains("released")
}

test "a release belongs to the page numbers that existed, so new pages are drafts" {
  var desk = desk_after(["new a 4", each("release back", "release 4-9"), "pages 6"])
  expect desk.send("page 4").ends_with("100% news, released (trial)")
  desk.accepts("accept")
  expect desk.send("plan").contains("released: page 4\n")
  expect desk.send(each("release 7", "recall 7-9")) == "error the edition has no such page"
}

test "help lists the commands for releases" {
  var desk = Desk {}
  expect desk.send("help").contains(each("  dummy ", "  release POSITION ", "  recall POSITION "))
}

// The last build without releases wrote this.
const old_edition: List<Text> = [
  "g6REPrb414MsN3lk2XCiBa4D3zCxa1XL/PpBeENiaWcBwBZ6gv9umPsYyAZBeURoZWxkAMA0W4L/bpj7GDICogJ8u3jV",
  "ha4D3zCxa1XL/PpBeURoZWxkAMA0W4L/bpj7GDICg40l3ycrewADAoWuA98wsWtVy/z6QXhDYmlnAcAWeoL/bpj7GMgG",
  "g40l3ycrewABBIUmXyt7cIRemYH3YcAWeoL/bpj7GQgCBmFiQXhBeQShAvFVRd0Uwi8+AgKDLDd5ZNlwogWuA98wsWtV",
  "y/z6QXhDYmlnAcAWeoL/bpj7GMgGQXlEaGVsZADANFuC/26Y+xgyAqICfLt41YWuA98wsWtVy/z6QXlEaGVsZADANFuC",
  "/26Y+xgyAoONJd8nK3sAAwKFrgPfMLFrVcv8+kF4Q2JpZwHAFnqC/26Y+xjIBoONJd8nK3sAAQaFJl8re3CEXpmB92HA",
  "FnqC/26Y+xkIAgZhYkF4QXkGoQLxVUXdFMIvPgICoQJ8u3jVha4D3zCxa1XL/PpBeURoZWxkAMA0W4L/bpj7GDICg40l",
  "3ycrewADAg==",
]

test "an edition and a trial that were saved before releases open unchanged, as drafts" {
  saved = codec.from_base64(old_edition.join("")) else panic("it isn't base64")
  var desk = Desk {}
  desk.state.add("a", bytes.try_decode<Edition>(saved) else panic("it's unreadable"))
  expect desk.send("open a") == "ok opened a: 6 pages of 6x520, with a trial waiting"
  expect desk.send("list") == """
      big (x 6x200 back color): page 6, column 1, at the bottom
      held (y 2x50 any): page 2, column 3, at the bottom, pinned
    ok 2 of 2 placed
    """
  expect desk.send("dummy") == """
      page 1: draft, no color, 0 ads, 100% news, depths 520 520 520 520 520 520
      page 2: draft, no color, 1 ad, 96% news, depths 520 520 470 470 520 520
      page 3: draft, no color, 0 ads, 100% news, depths 520 520 520 520 520 520
      page 4: draft, color, 1 ad, 61% news, depths 320 320 320 320 320 320
    ok 0 of 4 pages released (trial)
    """
  for line in ["trial", "accept"] { desk.accepts(line) }
}
