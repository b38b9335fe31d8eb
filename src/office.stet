// The trials that an office runs, and its answer to each datagram. Nothing here changes once the
// server has started, so a request that's lost or repeated does no harm.
import ./protocol { Reply, Request }
import ./route { Route }

pub data Office { trials: Map<Text, Route> }

pub fn Office.respond(self, datagram: [u8]) -> Text? {
  envelope = try protocol.parse(datagram)
  reply: Reply = if envelope.request is some(request) {
    @answer(request)
  } else {
    :refused(:bad_request)
  }

  reply.line(envelope.id)
}

fn Office.answer(self, request: Request) -> Reply {
  trial = @trials.get(request.trial) else return :refused(:unknown_trial)
  next = trial.next(request.from, request.direction) catch _ { return :refused(:not_planted) }
  :plot(trial.plots[next else return :end])
}
