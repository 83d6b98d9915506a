// What the scripts share: running the built server, and reading what it sends.
import exec
import net
import settings
import tasks
import unix

pub type Server { process: exec.Child, port: net.Port }

// Returns once the server is listening.
pub fn start_server() -> Server {
  program = Env.get("PROGRAM") else panic("PROGRAM isn't set")
  port = settings.port("PORT") else panic("PORT isn't set")
  command = exec.any_program(program, ["--listen", "127.0.0.1:{port}"])
  :started(process) = exec.start(command, exec.Start { output: :pipe, error: :inherit })
    else panic("the server didn't start")
  if Exec.stream(process, :output)?.next() is none { panic("the server didn't start") }
  Server { process, port }
}

pub fn Server.connect(self) -> net.Conn { net.connect("127.0.0.1", @port) }

pub fn Server.stop(self) {
  // On Windows, :term is a kill.
  stopped = exec.stop(@process, :term, 10s)
  if stopped is not :exited(0) and Process.system() is not :windows {
    panic("the server didn't stop cleanly")
  }
}

// Reads until the server has sent `wanted`, and returns all that arrived.
pub fn read_until(client: net.Conn, wanted: Str) -> List<u8> {
  var received = List<u8>()
  while not received.contains(wanted) {
    bytes = tasks.limit_waits(20s, () => client.next()) else panic("the server hung up too soon")
    received.extend(bytes)
  }

  received
}
