// Answers each datagram, by joining the office's decision to the saved scores.
import ./ledger { Ledger }
import ./office { Office, Response }
import ./protocol { Reply }
import ./score { Record }

pub shared port Front = Desk { answer, repair }

// There's no ledger if the server isn't recording.
pub type Desk { pub office: Office, pub ledger: Ledger? }

pub fn Desk.answer(edit self, datagram: [u8], now: Moment) -> Text? {
  Response { id, decision } = try @office.respond(@ledger?.book, datagram, now)
  reply = match decision {
    :reply(decided) => decided
    :submit(record) => @submit(record)
  }

  reply.line(id)
}

fn Desk.submit(edit self, record: Record) -> Reply {
  edit kept = @ledger else panic("the office takes scores only if there's a book")
  match kept.submit(record) {
    :saved => :saved
    :conflict(standing) => :conflict(standing)
    :try_again => :refused(:try_again)
  }
}

pub fn Desk.repair(edit self) {
  if edit @ledger is some(kept) { kept.repair() }
}
