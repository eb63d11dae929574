// The lane timing server. It listens for UDP on 127.0.0.1 at PORT, and keeps the meet in DATA.
import error
import net
import serving
import settings
import system
import tasks
import server/saved_state
import ./commands
import ./data_folder
import ./doubts { DoubtfulRuns, Doubts }
import ./meet { database }
import ./protocol
import ./queries
import ./refusal { Refusal }

// No datagram is larger, so even one that's far too long is received and refused.
const max_datagram_size = 65_536

// The server sends nothing unasked.
claim never uses Udp.send
claim never uses Udp.reply except [answer]

// It reads no variable but PORT, DATA and DATA_THERE, and nor do the libraries that it calls.
claim never uses settings except [read_settings]

data Datagram { sender: net.Peer, bytes: List<u8> }

// Returns the reply that follows the tag, once any change is safely on disk.
fn carry_out(datagram: [u8]) -> Text {
  // R1. The reply to a command either needs no change, or is the one that the store returned once
  // it had saved the change.
  claim if succeeds and protocol.parse(datagram) returns :command(_) {
    (last commands.reply_without_change returned some(known) and result == known)
      or (last saved_state.Database<meet.Meet>.change<Text> returned reply and result == reply)
  }

  // Only a command that changes the meet depends on the disk, or a repeated STOP that's in doubt.
  claim before saved_state.Database.change {
    last commands.reply_without_change returned none or last doubts.is_doubtful_repeat returned true
  }

  match protocol.parse(datagram) {
    :query(query) => queries.run_query(database.state(), query)
    :command(command) => {
      doubts.settle_before(command)
      if commands.reply_without_change(database.state(), command) is some(reply) { return reply }
      doubts.save(command, state => commands.run_command(edit state, command))
    }
  }
}

fn answer(socket: net.Socket, datagram: Datagram) {
  // There's one reply at most. It goes to the sender, once the request is done or refused.
  claim Udp.reply.calls.size <= 1
  claim before Udp.reply(_, peer, _) {
    peer == datagram.sender and (carry_out returned _ or carry_out failed Refusal)
  }

  // Only a failure of the store leaves a request unanswered.
  claim Udp.reply called or carry_out failed error.Error

  reply = carry_out(datagram.bytes) catch e {
    match e {
      Refusal(refusal) => "ERR {refusal.word}"

      // The change may or may not be on disk, so no reply would be true. The client asks again.
      error.Error(failure) => return Log.line("can't save a change: {failure}")
    }
  }

  // A reply that can't be sent is like one that the network lost.
  _ = Udp.reply(socket, datagram.sender, "{protocol.reply_tag(datagram.bytes)} {reply}\n")
}

fn next_datagram(socket: net.Socket) -> tasks.Next<Datagram> {
  var bytes = List<u8>()
  match Udp.receive(socket, edit bytes, max_datagram_size) {
    :ok(_, sender) => :ok(Datagram { sender, bytes })
    :refused | :timed_out => :not_yet
    :closed | :canceled | :malformed => :done
  }
}

// Answers requests one at a time (R1), until it's canceled or the socket fails. A request that has
// begun is finished, however slow the disk is, and a panic ends only the request that it's in.
fn serve(socket: net.Socket) {
  tasks.workers<Datagram>(
    max_tasks: 1,
    limits: tasks.request_limits,
    () => next_datagram(socket),
    datagram => tasks.uncanceled(forever, () => answer(socket, datagram)),
  )
  if not tasks.is_canceled() { fail error.other("the socket failed") }
}

fn serve_until_stopped(port: net.Port) {
  _serving = serving.begin()
  socket = net.listen_udp("127.0.0.1", port)
  Log.line("listening on 127.0.0.1:{port}")
  tasks.cancel_when(() => serve(socket), () => { _ = Signal.wait_for_term() })
}

data Config { port: net.Port, folder: system.Path, must_hold_meet: Bool }

fn read_settings() -> Config {
  Config {
    port: settings.port("PORT") else fail settings.invalid("PORT", "isn't set"),
    folder: settings.path("DATA") else fail settings.invalid("DATA", "isn't set"),
    must_hold_meet: settings.bool("DATA_THERE") else false,
  }
}

// The store has settings of its own, which the spec doesn't allow. It's given this in place of the
// environment, so that it uses its defaults and looks for no backup.
shared type FixedSettings {}

FixedSettings is Env {
  fn get(self, name: Literal) -> system.Setting? {
    if name == "BACKUP_SENT" { "none" } else { none }
  }

  fn get_hidden(self, name: Literal) -> system.HiddenSetting? {
    system.HiddenSetting.of(try @get(name))
  }

  fn get_any(self, _name: Str) -> system.Setting? { none }

  fn args(self) -> List<system.Setting> { [] }

  fn names(self) -> List<Text> { [] }
}

// The exit code is 2 for a bad setting, 3 if the data is in use, 4 if it's damaged, and 1 for any
// other failure.
fn main() {
  system.private_file_modes()
  config = read_settings()
  data_folder.prepare(config.folder, config.must_hold_meet)
  with Env = FixedSettings {} {
    with saved_state.Store = database.open_in(config.folder), Doubts = DoubtfulRuns() {
      database.upkeep().run(() => serve_until_stopped(config.port))
    }
  }
}
