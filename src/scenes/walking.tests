// NEXT: what each role is told, and which requests are refused.
import tasks
import time
import server/scenarios {
  checkpoint, kill, move_clock, start, udp_connect_to, write_bytes, write_file,
}
import ./harness { ask, manager, manager_key, scorer, scorer_key, with_server }
import ./trial_files { sown_tiny, tiny_fingerprint }

with scenarios

test "a scorer is told the next plot and its label, and when the walk is over" {
  with_server(() => {
    expect ask("NEXT 1 wheat start forward {scorer}")
      == "PLOT 1 plot=1,1 label=B1-001 stage= due=\n"
    expect ask("NEXT 2 wheat 1,2 forward {scorer}") == "PLOT 2 plot=2,3 label=B2-003 stage= due=\n"
    expect ask("NEXT 3 wheat 2,2 forward {scorer}") == "END 3\n"
    expect ask("NEXT 4 wheat start backward {scorer}")
      == "PLOT 4 plot=2,2 label=B2-004 stage= due=\n"
  })
}

test "a manager is told the variety too" {
  with_server(() => {
    expect ask("NEXT 1 wheat start forward {manager}")
      == "PLOT 1 plot=1,1 label=B1-001 stage= due= variety=Birch Gold\n"
    expect ask("NEXT 2 wheat 1,1 forward {manager}")
      == "PLOT 2 plot=1,2 label=B1-002 stage= due= variety=Alder\n"
  })
}

test "the measurements follow the calendar, unless the handheld names a stage" {
  with_server(() => {
    request = "NEXT 1 wheat start forward {scorer}"
    expect ask("{request} heading").ends_with(" stage=heading due=height,rust\n")

    heading = time.parse("2100-05-31T22:00:00Z") else panic("a valid time")
    move_clock(heading - Clock.now() - 1m)
    expect ask(request).ends_with(" stage= due=\n")
    move_clock(1m)
    expect ask(request).ends_with(" stage=heading due=height,rust\n")
    move_clock(24h * 61 + 2h)
    expect ask(request).ends_with(" stage=harvested due=\n")
    expect ask("{request} heading").ends_with(" stage=heading due=height,rust\n")
  })
}

test "a role needs its own key, and a stranger doesn't learn which trials there are" {
  with_server(() => {
    expect ask("NEXT 1 wheat start forward manager {scorer_key}") == "ERROR 1 denied\n"
    expect ask("NEXT 2 wheat start forward scorer {manager_key}") == "ERROR 2 denied\n"
    expect ask("NEXT 3 wheat start forward {manager}7") == "ERROR 3 denied\n"
    expect ask("NEXT 4 barley start forward scorer guess") == "ERROR 4 denied\n"
  })
}

test "handhelds that ask at once each get their own answer" {
  with_server(() => {
    for number in 0..4 { udp_connect_to("handheld-{number}", 8090) }

    replies = simulate(only: [], () => tasks.map_index(4, number => {
      role = if number == 2 { manager } else { scorer }
      ask("NEXT {number} wheat start forward {role}", "handheld-{number}")
    }))

    for number, reply in replies {
      variety = if number == 2 { " variety=Birch Gold" } else { "" }
      expect reply == "PLOT {number} plot=1,1 label=B1-001 stage= due={variety}\n"
    }
  })
}

test "a request that can't be answered is told why" {
  with_server(() => {
    expect ask("NEXT 1 wheat start north {scorer}") == "ERROR 1 bad-request\n"
    expect ask("NEXT 2 barley start forward {scorer}") == "ERROR 2 unknown-trial\n"
    expect ask("NEXT 3 wheat 1,3 forward {scorer}") == "ERROR 3 not-planted\n"
    expect ask("NEXT 4 wheat 2,1 forward {scorer}") == "ERROR 4 not-planted\n"
    expect ask("NEXT 5 wheat start forward {scorer} ripe") == "ERROR 5 unknown-stage\n"
  })
}

test "a request with several faults is told of the first, in a fixed order" {
  with_server(() => {
    expect ask("NEXT 1 barley 9,9 north scorer guess ripe") == "ERROR 1 bad-request\n"
    expect ask("NEXT 2 barley 9,9 forward scorer guess ripe") == "ERROR 2 denied\n"
    expect ask("NEXT 3 barley 9,9 forward {scorer} ripe") == "ERROR 3 unknown-trial\n"
    expect ask("NEXT 4 wheat 9,9 forward {scorer} ripe") == "ERROR 4 unknown-stage\n"
    expect ask("NEXT 5 wheat 9,9 forward {scorer} heading") == "ERROR 5 not-planted\n"
  })
}

test "a request that isn't UTF-8 is refused, and not ignored" {
  with_server(() => {
    in_latin_1 = concat(["NEXT 1 wheat start forward {scorer} ", [u8(0xe9)], "piaison"])
    expect write_bytes("handheld", in_latin_1, 1s).bytes().utf8_lossy() == "ERROR 1 bad-request\n"
  })
}

test "a datagram that isn't a request gets no reply" {
  with_server(() => {
    expect ask("ERROR 1 bad-request\n") == ""
    expect ask("NEXT 2 {"x".repeat(512)}") == ""
    expect ask("NEXT 3") == "ERROR 3 bad-request\n"
  })
}

test "a walk carries on after a crash, and after an edit to the calendar of a sown trial" {
  with_server(() => {
    request = "NEXT 1 wheat 1,2 forward {manager}"
    before = ask(request)
    kill()
    sown = sown_tiny()
    write_file("trial.json", sown.replace("rust", "mildew"))
    since = checkpoint()
    start([])
    expect since.output()
      .starts_with("trial wheat: blocks=2 plots=4 fingerprint={tiny_fingerprint}\n")
    expect ask(request) == before
    expect ask("{request} heading").contains(" due=height,mildew ")
  })
}
