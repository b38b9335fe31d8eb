// Answers each datagram, by joining the office's decision to the saved scores.
import ./ledger { Ledger, Outcome }
import ./office { Office, Response }
import ./protocol { Reply }

pub shared port Front = Desk { answer, repair, take_ledger }

// There's no ledger if the server isn't recording.
pub type Desk { pub office: Office, pub ledger: Ledger? }

pub fn Desk.answer(edit self, datagram: [u8], now: Moment) -> Text? {
  spec response = (old @office).respond((old @ledger)?.book, datagram, now)

  // The reply is the office's, or for a score, tells what the ledger made of it.
  claim match response {
    none => result is none
    some(Response { id, decision: :reply(decided) }) => result == decided.line(id)
    some(Response { id, decision: :submit(record) }) => any Ledger.submit(
      _, submitted,
    ) returned outcome {
      submitted == record and result == reply_for(outcome).line(id)
    }
  }

  // Nothing else changes a score.
  claim if response?.decision is not some(:submit(_)) {
    identical(@ledger?.book, (old @ledger)?.book)
  }

  Response { id, decision } = try @office.respond(@ledger?.book, datagram, now)
  reply = match decision {
    :reply(decided) => decided
    :submit(record) => {
      edit kept = @ledger else panic("the office takes scores only if there's a book")
      reply_for(kept.submit(record))
    }
  }

  reply.line(id)
}

fn reply_for(outcome: Outcome) -> Reply {
  claim (result is :saved) == (outcome is :saved)

  match outcome {
    :saved => :saved
    :conflict(standing) => :conflict(standing)
    :try_again => :refused(:try_again)
  }
}

pub fn Desk.repair(edit self) {
  if edit @ledger is some(kept) { kept.repair() }
}

// No more scores are recorded after this.
pub fn Desk.take_ledger(edit self) -> Ledger? { @ledger.take() }
