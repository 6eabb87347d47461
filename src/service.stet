// Keeps the worker running. Three tasks share a queue: one reads standard input, one ticks, and one
// owns the worker. Input that comes during a round piles up, and the next round saves it together.
import io
import queue
import streams
import system
import tasks
import zone { Zone }
import ./units { Day }
import ./worker { InputLine, Worker }

type Message = input(List<u8>) | end_of_input | tick

// A tick starts a round, which is how new files, a new catalog and a new day are noticed. It goes
// on working through a change of the clock, and on network disks that report no changes.
const tick_interval = 1s

// A sender has to wait once this many chunks are queued.
const queue_size = 256

shared port Messages = queue.Queue<Message> { handle }

fn messages(take request: queue.Request<Message>) -> queue.Response<Message> {
  Messages.handle(request)
}

pub fn today_in(local: Zone) -> Day { local.to_local(Clock.now()).date.day_number() }

// Runs until it's canceled, and then saves the whole lines that it has already read.
pub fn run(edit owner: Worker, local: Zone, reads_input: Bool) {
  with Messages = queue.Queue<Message>.new(queue_size) {
    _ = tasks.all(
      () => {
        tasks.uncanceled(forever, () => work(edit owner, local)) catch e {
          queue.close(messages)  // The reader may be waiting for room.
          fail e
        }
      },
      () => {
        _ = tasks.all(() => if reads_input { read_input() }, () => tick()) catch e {
          queue.close(messages)
          fail e
        }

        queue.close(messages)
      },
    )
  }
}

fn tick() {
  loop {
    // If the queue is full, a round is coming anyway.
    _ = queue.try_put(messages, :tick)
    if tasks.sleep(tick_interval) is not :woke { return }
  }
}

fn read_input() {
  loop {
    chunk = io.read_stdin_chunk() catch io.Error { reason: :canceled, .. } { return }
    message: Message = if chunk is some(bytes) { :input(bytes) } else { :end_of_input }
    is_last = message is :end_of_input

    // What has been read can't be read again, so it's queued even during a shutdown.
    if not tasks.uncanceled(forever, () => queue.put(messages, message)) or is_last { return }
  }
}

fn work(edit owner: Worker, local: Zone) {
  var lines = streams.LineReader.new(system.no_limit)
  while queue.pop_many(messages, queue_size) is :ok(waiting) {
    var input = List<InputLine>()
    for message in take waiting {
      match take message {
        :input(chunk) => add_lines(edit input, edit lines, chunk, false)
        :end_of_input => add_lines(edit input, edit lines, [], true)
        :tick => {}
      }
    }

    owner.reload_catalog()
    owner.run_round(today_in(local), input)
  }
}

fn add_lines(
  edit input: List<InputLine>,
  edit lines: streams.LineReader,
  take chunk: List<u8>,
  is_last: Bool,
) {
  while lines.next_from_buffer(edit chunk, is_last) catch _ { panic("lines have no limit") } {
    input.push(InputLine { number: lines.number, contents: lines.line() })
  }
}
