// These tests run the real main on a simulated network, disk and clock.
import tasks
import server/scenarios {
  checkpoint, power_loss, send_sigterm, set_disk_fault, start, wait, write_bytes,
}

with scenarios

const greeting = "ok ad stacker; type help\n"

fn with_server(scenario: fn()) {
  scenarios.run(main, settings: ["--listen", "127.0.0.1:8090"], scenario)
}

// Sends a line on the named connection, which stays open, and returns the reply.
fn send(connection: Str, line: Str) -> Text {
  reply = write_bytes(connection, "{line}\n", 10s).bytes().utf8_lossy()
  reply.trim_prefix(greeting).trim_end()
}

test "editions are shared, and survive a power failure" {
  with_server(() => {
    expect send("ann", "NEW Friday 8") == "ok opened friday: 8 pages of 6x520"
    expect send("ann", "new monday 4 5x340") == "ok opened monday: 4 pages of 5x340"
    expect send("bo", "delete friday") == "ok deleted friday"

    power_loss()
    start([])
    expect send("cy", "editions") == "  monday\nok 1 edition"
    expect send("cy", "open friday") == "error there's no edition friday"
    expect send("cy", "open monday\r") == "ok opened monday: 4 pages of 5x340"
  })
}

test "a connection follows its edition's name, even to a new edition of that name" {
  with_server(() => {
    _ = send("ann", "new c 4\nbook x y 1x50")
    expect send("bo", "delete c") == "ok deleted c"
    expect send("ann", "list") == "error there's no edition c"

    _ = send("bo", "new c 8\nbook z y 2x50")
    expect send("ann", "list") == "  z (y 2x50 any): waiting to be stacked\nok 0 of 1 placed"
  })
}

test "settings, pins and a waiting trial survive a power failure" {
  with_server(() => {
    _ = send(
      "ann",
      "new friday 8\nrivals acme zed\ncolor 2 back\nnews 10 2\nbook a acme 2x50 color",
    )
    expect send("ann", "page 2\npin a 3\ndone\npages 4").contains("0 displaced")

    power_loss()
    start([])
    expect send("bo", "open friday\ntrial\naccept").ends_with("ok 1 of 1 placed")
    expect send("bo", "plan\nlist") == """
        color: pages 2, 4
        news: at least 40% of pages 1, 3-4
        news: at least 10% of page 2
        rivals: acme and zed (no bookings: zed)
      ok 4 pages of 6x520
        a (acme 2x50 any color): page 2, column 3, at the bottom, pinned
      ok 1 of 1 placed
      """
  })
}

test "a release is shared, and survives a power failure" {
  with_server(() => {
    _ = send("ann", "new b 8\nbook x acme 3x200\npage 5\npin x 1\nunpin x\ndone\nrelease 5\nstack")
    expect send("ann", "pages 6\npages 4\naccept").ends_with("ok 1 of 1 placed")

    power_loss()
    start([])
    expect send("bo", "open b\nplan").ends_with("  released: page 5\nok 6 pages of 6x520")
    expect send("bo", "release 7") == "error the edition has no such page"
    expect send("bo", "release 5-9") == """
        page 5: released, no color, 1 ad, 80% news, depths 320 320 320 520 520 520
        page 6: released, no color, 0 ads, 100% news, depths 520 520 520 520 520 520
      ok 2 of 6 pages released
      """
  })
}

test "a correction is shared, and survives a power failure with its ad's pin" {
  with_server(() => {
    _ = send("ann", "new a 4\nbook sofas acmee 3x200 2\nbook lamps acmee 3x100 2")
    _ = send("ann", "book roses agency 2x130 3 color\nstack")
    _ = send("ann", "advertiser sofas acme\nadvertiser ROSES Flora")
    _ = send("ann", "page 2\npin lamps\nadvertiser lamps lux\ndone")
    _ = send("ann", "book late mo 2x100\nadvertiser late acme")
    listed = """
        sofas (acme 3x200 2): page 2, column 1, at the bottom
        lamps (lux 3x100 2): page 2, column 1, 200 mm up, pinned
        roses (flora 2x130 3 color): BLOCKED: no color (page 3)
        late (acme 2x100 any): waiting to be stacked
      ok 2 of 4 placed
      """
    expect send("bo", "advertiser sofas acme") == "error open an edition first"
    expect send("bo", "open a\nlist") == "ok opened a: 4 pages of 6x520\n{listed}"

    _ = send("ann", "pages 6")
    expect send("ann", "advertiser sofas otto")
      == "error there's a trial layout; accept or discard it first"
    expect send("ann", "discard") == "ok discarded the trial"

    power_loss()
    start([])
    expect send("cy", "open a\nlist") == "ok opened a: 4 pages of 6x520\n{listed}"
    expect send("cy", "unpin lamps") == "ok unpinned lamps"
  })
}

test "a stranger's first line closes the connection, but a designer's typing mistake doesn't" {
  with_server(() => {
    reply = write_bytes("stranger", "EHLO there\nnew friday 8\n", 1s)
    expect reply.bytes() == "{greeting}error unknown command; try help\n"
    expect reply.is_closed()

    expect send("ann", "\neditions") == "ok 0 editions"
    expect send("ann", "edtions") == "error unknown command; try help"
    expect send("ann", "new friday") == "error usage: new EDITION PAGES [SIZE]"
    expect write_bytes("ann", "quit\n", 1s).is_closed()
  })
}

test "a line that's too long closes the connection" {
  with_server(() => {
    reply = write_bytes("ann", "open {"a".repeat(2_000)}\n", 1s)
    expect reply.bytes() == "{greeting}error that line is too long\n"
    expect reply.is_closed()
  })
}

test "when two designers start the same edition at once, one is refused" {
  with_server(() => {
    replies = simulate(only: [], () => tasks.map(["ann", "bo"], who => send(who, "new friday 8")))
    expect replies.sorted()
      == ["error there's already an edition friday", "ok opened friday: 8 pages of 6x520"]
  })
}

test "a shutdown doesn't wait for an idle designer" {
  with_server(() => {
    expect send("ann", "editions") == "ok 0 editions"
    since = checkpoint()
    send_sigterm()
    expect since.exit_codes() == [0]
    elapsed_ms = checkpoint().at - since.at
    expect elapsed_ms < 1000
  })
}

test "a designer can't accept a trial that someone else has replaced" {
  with_server(() => {
    _ = send("ann", "new friday 8\nbook sofas acme 2x100 5\nstack")
    expect send("ann", "pages 6").contains("0 displaced")
    expect send("bo", "open friday").ends_with("with a trial waiting")
    unseen = "error you haven't seen what this trial displaces; type trial"
    expect send("bo", "accept") == unseen
    expect send("bo", "pages 4").contains("1 displaced")

    expect send("ann", "accept") == unseen
    expect send("ann", "trial").contains("sofas: page 5")
    expect send("ann", "accept").ends_with("ok 0 of 1 placed")
  })
}

test "a designer can't accept the loss of a pin that was made since they saw the trial" {
  with_server(() => {
    _ = send("ann", "new friday 8\nbook sofas acme 2x100 5\nstack\npages 4")
    _ = send("bo", "open friday\ndiscard\npage 5\npin sofas")
    expect send("bo", "pages 4").contains("loses its pin")
    expect send("ann", "accept") == "error you haven't seen what this trial displaces; type trial"
  })
}

test "when two designers pin rivals to facing pages at once, one is refused" {
  with_server(() => {
    _ = send("p2", "new friday 4\nrivals acme zed\nbook p2 acme 1x50\nbook p3 zed 1x50\npage 2")
    _ = send("p3", "open friday\npage 3")
    replies = simulate(only: [], () => tasks.map(["p2", "p3"], who => send(who, "pin {who}")))
    expect replies.count(reply => reply.contains("ok pinned")) == 1
    expect replies.count(reply => reply.contains("is on the spread")) == 1
  })
}

test "when two designers correct facing ads to rivals at once, one is refused" {
  with_server(() => {
    _ = send("acme", "new friday 4\nrivals acme zed\nbook acme x 1x50 2\nbook zed x 1x50 3\nstack")
    _ = send("zed", "open friday")
    replies = simulate(
      only: [],
      () => tasks.map(["acme", "zed"], who => send(who, "advertiser {who} {who}")),
    )
    expect replies.count(reply => reply.starts_with("ok corrected")) == 1
    expect replies.count(reply => reply.contains("on a spread with rival")) == 1
    expect send("zed", "list").count("(x 1x50") == 1
  })
}

test "when a page is released as a colleague changes it, it keeps the ads that it was released with" {
  change = each("pin late", "cancel sofas", "stack", "pages 2\naccept")
  with_server(() => {
    _ = send("ann", "new friday 4\nbook sofas acme 3x200 3\nstack\nbook late mo 2x100 3")
    _ = send("bo", "open friday\npage 3")
    requests = [("ann", "release 3"), ("bo", change)]
    replies = simulate(only: [], () => tasks.map(requests, ((who, line)) => send(who, line)))
    dummy = send("ann", "dummy")
    if replies[0].starts_with("error") {
      expect dummy.ends_with("ok 0 of 2 pages released")
    } else {
      expect dummy.lines()[2] == replies[0].lines()[0]
    }
  })
}

test "a change that can't be saved is refused, and can be repeated" {
  with_server(() => {
    _ = send("ann", "new friday 8\npages 4")
    set_disk_fault(:full)
    expect send("ann", "accept") == "error not saved; try later"
    set_disk_fault(:ok)
    expect send("ann", "accept") == "ok 0 of 0 placed"
  })
}

fn check_accepted_whole_or_not(accept: fn() -> Text) {
  with_server(() => {
    _ = send("ann", "new friday 8\nbook a x 1x50 back\nbook b x 1x50\npage 2\npin b 3\ndone\nstack")
    expect send("ann", "pages 4").contains("1 displaced")
    reply = accept()
    wait(30s)  // A save can outlive its connection, and mustn't land between the two reads below.

    opened = send("bo", "open friday")
    was_saved = opened == "ok opened friday: 4 pages of 6x520"
    was_dropped = opened == "ok opened friday: 8 pages of 6x520, with a trial waiting"
    expect was_saved or (was_dropped and not reply.starts_with("ok"))
    expect send("bo", "list") == """
        a (x 1x50 back): page {if was_saved { 4 } else { 8 }}, column 1, at the bottom
        b (x 1x50 any): page 2, column 3, at the bottom, pinned
      ok 2 of 2 placed
      """
  })
}

test "whatever fails, a trial is accepted whole or not at all, and pins are kept" {
  check_accepted_whole_or_not(() => simulate(() => send("ann", "accept")))
}

test "a trial is accepted whole if the connection is reset during a slow save" {
  check_accepted_whole_or_not(
    () => simulate(
      replay: "random_fault(step, 1), random_fault(step, 2), random_fault(step, 5), order(3800711648), dice(413307)",
      () => send("ann", "accept"),
    )
  )
}
