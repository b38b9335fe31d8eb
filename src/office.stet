// The trials that an office runs, and what it decides about each datagram. Nothing here changes
// once the server has started.
import ./access { RoleKeys }
import ./protocol { Envelope, Reply, Request }
import ./score { Book, Record, Sheet }
import ./trial { Trial }

pub data Office { trials: Map<Text, Trial>, keys: RoleKeys }

// The reply to a score that's in order depends on what the ledger makes of it.
pub type Decision = reply(Reply) | submit(Record)

pub data Response { id: u32, decision: Decision }

// `book` is none if the server isn't recording.
pub fn Office.respond(self, book: read Book?, datagram: [u8], now: Moment) -> Response? {
  claim never panics

  // Every datagram with an id gets a reply with that id, and no other gets any.
  claim result?.id == protocol.id_of(datagram)
  claim match protocol.parse(datagram) {
    some(Envelope { request: some(request), .. }) => result?.decision == @decide(book, request, now)
    some(Envelope { request: none, .. }) => result?.decision is some(:reply(:refused(:bad_request)))
    none => result is none
  }

  Envelope { id, request } = try protocol.parse(datagram)
  decision = if request is some(sound) { @decide(book, sound, now) } else { refused(:bad_request) }
  Response { id, decision }
}

fn refused(refusal: protocol.Refusal) -> Decision { :reply(:refused(refusal)) }

// A sender's address can be forged, so only a key gets more than a short error.
fn Office.decide(self, book: read Book?, request: Request, now: Moment) -> Decision {
  spec is_entitled = match request.action {
    :next(_) | :missed(_) => @keys.admits(request.role, request.key)
    :score(_) => request.role is :scorer and @keys.admits(:scorer, request.key)
  }

  claim if not is_entitled { result is :reply(:refused(:denied)) }
  claim if is_entitled and not @trials.has(request.trial) {
    result is :reply(:refused(:unknown_trial))
  }

  claim if is_entitled and @trials.get(request.trial) is some(found) {
    match request.action {
      :next(step) => result == :reply(found.next(step, request.role, now))
      _ if book is none or found.layout.design.sown is none =>
        result is :reply(:refused(:not_recording))
      :missed(step) => book is some(kept)
        and result == :reply(found.missed(step, request.role, kept.sheet(found.id), now))
      :score(mark) => if found.cell_for(mark) returns cell {
        result == :submit(Record { cell, score: mark.score })
      } else {
        result is :reply(:refused(refusal)) and found.cell_for(mark) fails why and why == refusal
      }
    }
  }

  // Nobody who has the manager's key, and so knows the varieties, can give a score with it.
  claim if result is :submit(_) {
    @keys.admits(:scorer, request.key) and not @keys.admits(:manager, request.key)
  }

  if not @allows(request) { return refused(:denied) }
  found = @trials.get(request.trial) else return refused(:unknown_trial)
  match request.action {
    :next(step) => :reply(found.next(step, request.role, now))
    :missed(step) => {
      sheet = sheet_for(found, book) else return refused(:not_recording)
      :reply(found.missed(step, request.role, sheet, now))
    }
    :score(mark) => {
      if sheet_for(found, book) is none { return refused(:not_recording) }
      cell = found.cell_for(mark) catch refusal { return refused(refusal) }
      :submit(Record { cell, score: mark.score })
    }
  }
}

// Returns none if the trial isn't being recorded. Until it's sown, its layout may still change.
fn sheet_for(given: Trial, book: read Book?) -> read Sheet? {
  if given.layout.design.sown is none { none } else { book?.sheet(given.id) }
}

fn Office.allows(self, request: Request) -> Bool {
  is_managers_score = request.role is :manager and request.action is :score(_)
  @keys.admits(request.role, request.key) and not is_managers_score
}

// Says that two decisions lead to the same reply. Scores may be for trials that differ, so long as
// the same score stands in each.
spec fn sound_alike(a: Decision, a_book: read Book?, b: Decision, b_book: read Book?) -> Bool {
  match (a, b) {
    (:reply(one), :reply(other)) => identical(one, other)
    (:submit(one), :submit(other)) =>
      one.score == other.score and a_book?.standing(one.cell) == b_book?.standing(other.cell)
    else => false
  }
}

// Says that two offices have the same keys, and trials that look alike and have the same scores.
spec fn look_alike(a: Office, a_book: read Book?, b: Office, b_book: read Book?) -> Bool {
  a.keys == b.keys and every name: Text {
    match (a.trials.get(name), b.trials.get(name)) {
      (some(one), some(other)) =>
        trial.look_alike(one, other) and identical(sheet_for(one, a_book), sheet_for(other, b_book))
      (none, none) => true
      else => false
    }
  }
}

// Whatever is sent without the manager's key, not one byte of the reply depends on the varieties.
pub proof fn only_a_manager_sees_varieties(
  a: Office,
  a_book: read Book?,
  b: Office,
  b_book: read Book?,
  datagram: [u8],
  now: Moment,
) {
  require look_alike(a, a_book, b, b_book)

  claim (protocol.parse(datagram)?.request is some(request)
      and a.keys.admits(:manager, request.key))
    or match (a.respond(a_book, datagram, now), b.respond(b_book, datagram, now)) {
      (some(one), some(other)) =>
        one.id == other.id and sound_alike(one.decision, a_book, other.decision, b_book)
      (none, none) => true
      else => false
    }

  if protocol.parse(datagram)?.request is some(request)
      and not a.keys.admits(:manager, request.key) {
    decided_alike(a, a_book, b, b_book, request, now)
  }
}

proof fn decided_alike(
  a: Office,
  a_book: read Book?,
  b: Office,
  b_book: read Book?,
  request: Request,
  now: Moment,
) {
  require look_alike(a, a_book, b, b_book), not a.keys.admits(:manager, request.key)
  claim sound_alike(a.decide(a_book, request, now), a_book, b.decide(b_book, request, now), b_book)

  if a.trials.get(request.trial) is some(one) and b.trials.get(request.trial) is some(other) {
    if request.action is :next(step) { trial.scorer_is_blind(one, other, step, now) }
    if request.action is :missed(step) and sheet_for(one, a_book) is some(sheet) {
      trial.missed_is_blind(one, other, step, sheet, now)
    }
  }
}
