// The trials that an office runs, and its answer to each datagram. Nothing here changes once the
// server has started, so a request that's lost or repeated does no harm.
import ./access { RoleKeys }
import ./protocol { Reply, Request }
import ./trial { Trial }

pub data Office { trials: Map<Text, Trial>, keys: RoleKeys }

pub fn Office.respond(self, datagram: [u8], now: Moment) -> Text? {
  envelope = try protocol.parse(datagram)
  reply: Reply = if envelope.request is some(request) {
    @answer(request, now)
  } else {
    :refused(:bad_request)
  }

  reply.line(envelope.id)
}

// A sender's address can be forged, so only a key gets more than a short error.
fn Office.answer(self, request: Request, now: Moment) -> Reply {
  if not @keys.admits(request.role, request.key) { return :refused(:denied) }
  (@trials.get(request.trial) else return :refused(:unknown_trial)).answer(request, now)
}
