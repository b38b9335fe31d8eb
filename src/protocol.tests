test "a request is read with or without a line ending" {
  ending = each("", "\n", "\r\n")
  step = Step { from: Plot { row: 2, column: 13 }, direction: :backward }
  request = Request { trial: "wheat", role: :scorer, key: "k", action: :next(step) }
  expect parse("NEXT 7 wheat 2,13 backward scorer k{ending}") == Envelope { id: 7, request }
}

test "a malformed request keeps its id" {
  rest = each(
    "",
    "wheat start",
    "wheat start north scorer k",
    "wheat start forward scorer",
    "wheat start forward owner k",
    "wheat start forward scorer k heading more",
    "wheat 1 forward scorer k",
    "wheat 1, forward scorer k",
    "wheat 1,2,3 forward scorer k",
    "wheat -1,2 forward scorer k",
    "wheat 1,99999999999999999999 forward scorer k",
  )
  expect parse("{each("NEXT", "MISSED")} 7 {rest}") == Envelope { id: 7, request: none }
}

test "a datagram with no id isn't a request" {
  expect parse(
    each("", "NEXT", "NEXT x", "NEXT 4294967296", "END 7", "next 7", "MISSED", "SCORE x")
  ) is none
}

test "no reply is taken for a request" (reply: Reply, id: u32) {
  expect parse(reply.line(id)) is none
}

test "the plot in a reply can be copied into the next request" (stop: Stop, id: u32) {
  line = Reply.plot(stop).line(id)
  copied = line.words().list()[2].strip_prefix("plot=") else panic("the plot comes after the id")
  expect parse("NEXT 7 wheat {copied} forward scorer k")?.request?.action
    == :next(Step { from: stop.plot, direction: :forward })
}

test "no datagram makes the parser panic" (bytes: List<u8>) {
  _ = parse(bytes)
  _ = parse(concat(["NEXT 1 wheat ", bytes]))
  _ = parse(concat(["SCORE 1 wheat 1,2 scorer k heading rust 1 ", bytes]))
}

test "a score is read with its value as it was written" {
  mark = Mark {
    plot: Plot { row: 2, column: 13 },
    stage: "heading",
    measurement: "rust",
    score: Score { revision: 4_294_967_295, value: "-03.50" },
  }

  expect parse("SCORE 7 wheat 2,13 scorer k heading rust 4294967295 -03.50\r\n")?.request
    == Request { trial: "wheat", role: :scorer, key: "k", action: :score(mark) }
}

test "a malformed score keeps its id" {
  rest = each(
    "",
    "wheat 1,2 scorer k heading rust 1",
    "wheat 1,2 scorer k heading rust 1 3 4",
    "wheat 1,2 owner k heading rust 1 3",
    "wheat 1,2 scorer k heading rust -1 3",
    "wheat 1,2 scorer k heading rust +1 3",
    "wheat 1,2 scorer k heading rust 4294967296 3",
    "wheat 1,2 scorer k heading rust 18446744073709551617 3",
  )
  expect parse("SCORE 7 {rest}") == Envelope { id: 7, request: none }
}
