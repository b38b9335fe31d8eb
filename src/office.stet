// The trials that an office runs, and its answer to each datagram. Nothing here changes once the
// server has started, so a request that's lost or repeated does no harm.
import ./access { RoleKeys }
import ./protocol { Envelope, Reply, Request }
import ./trial { Trial }

pub data Office { trials: Map<Text, Trial>, keys: RoleKeys }

pub fn Office.respond(self, datagram: [u8], now: Moment) -> Text? {
  claim never panics

  // Every datagram with an id gets a reply with that id, and no other gets any.
  claim (result is none) == (protocol.id_of(datagram) is none)
  claim match protocol.parse(datagram) {
    some(Envelope { id, request: some(request) }) => result == @answer(request, now).line(id)
    some(Envelope { id, request: none }) => result == Reply.refused(:bad_request).line(id)
    none => result is none
  }

  envelope = try protocol.parse(datagram)
  reply: Reply = if envelope.request is some(request) {
    @answer(request, now)
  } else {
    :refused(:bad_request)
  }

  reply.line(envelope.id)
}

// A sender's address can be forged, so only a key gets more than a short error.
fn Office.answer(self, request: Request, now: Moment) -> Reply {
  claim if not @keys.admits(request.role, request.key) { result == :refused(:denied) }
  claim if @keys.admits(request.role, request.key) and not @trials.has(request.trial) {
    result == :refused(:unknown_trial)
  }

  claim if @keys.admits(request.role, request.key) and @trials.get(request.trial) is some(found) {
    match request.action {
      :next(step) => result == found.next(step, request.role, now)
    }
  }

  if not @keys.admits(request.role, request.key) { return :refused(:denied) }
  found = @trials.get(request.trial) else return :refused(:unknown_trial)
  match request.action {
    :next(step) => found.next(step, request.role, now)
  }
}

// Whatever is sent without the manager's key, not one byte of the reply depends on the varieties.
pub proof fn only_a_manager_sees_varieties(a: Office, b: Office, datagram: [u8], now: Moment) {
  require a.keys == b.keys
  require every name: Text {
    match (a.trials.get(name), b.trials.get(name)) {
      (some(one), some(other)) => trial.look_alike(one, other)
      (none, none) => true
      else => false
    }
  }

  claim (protocol.parse(datagram)?.request is some(request)
      and a.keys.admits(:manager, request.key))
    or a.respond(datagram, now) == b.respond(datagram, now)
}
