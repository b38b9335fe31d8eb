// The UDP loop, which takes each datagram to the desk and sends back its answer.
import net
import serving
import tasks
import server/config
import ./desk { Desk, Front }

const max_request_size = 512

data Datagram { sender: net.Peer, bytes: List<u8> }

// Answers handhelds until it's told to stop, and then closes the desk's ledger.
pub fn run(address: net.Address, take opened: Desk) {
  _serving = serving.begin()
  socket = net.listen_udp(address.host, address.port)
  Console.line("listening on {address}")
  with Front = take opened {
    was_told_to_stop = tasks.cancel_when(() => serve(socket), repair_until_told_to_stop)
    if not was_told_to_stop { fail config.exit_error(1, "the socket failed") }
    if Front.take_ledger() is some(finished) { finished.close() }
  }
}

fn next_datagram(socket: net.Socket) -> tasks.Next<Datagram> {
  var bytes = List<u8>()
  match Udp.receive(socket, edit bytes, max_request_size) {
    :ok(_, sender) => :ok(Datagram { sender, bytes })
    :refused | :timed_out => :not_yet
    :closed | :canceled | :malformed => :done
  }
}

// Returns true if it was canceled, and false if the socket failed.
fn serve(socket: net.Socket) -> Bool {
  tasks.workers<Datagram>(
    limits: tasks.request_limits,
    () => next_datagram(socket),
    datagram => {
      // A handheld is sent only the desk's answer to its own datagram, at the clock's time.
      claim before Udp.reply(_, to, bytes) {
        identical(to, datagram.sender)
          and any Front.answer(asked, now) returned some(line) {
            asked == datagram.bytes
              and bytes == line.bytes
              and any Clock.now() returned read_at { now == read_at }
          }
      }

      reply = Front.answer(datagram.bytes, Clock.now()) else return

      // A handheld asks again if its reply is lost.
      _ = Udp.reply(socket, datagram.sender, reply)
    },
  )
  tasks.is_canceled()
}

fn repair_until_told_to_stop() {
  tasks.cancel_when(
    () => while tasks.sleep(1s) is :woke { Front.repair() },
    () => { _ = Signal.wait_for_term() },
  )
}
