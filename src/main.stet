// reorder COMMAND FOLDER
//
// Exits with 1 if a file can't be used, state/ has been lost, another worker has the folder or it
// has been replaced, and with 2 for a mistake in the command line, the catalog or the time zone.
import cli
import io
import sockets
import system
import time
import zone
import ./catalog { Part }
import ./books
import ./intake
import ./locked
import ./orders
import ./service
import ./storage
import ./units { Day }
import ./views
import ./worker

// Events and orders have one way each into the books, so the claims there cover the whole program.
claim never uses books.Books.apply except [intake.Batch.take_event]
claim never uses orders.place_ready except [worker.Worker.settle]
claim never uses storage.Store.commit except [worker.Worker.settle]

// Turns stock movements into supplier orders.
type Command =
  | run(folder: cli.File, Run)  // keep handling events, until it is stopped
  | once(folder: cli.File, AsOf)  // handle what's in the inbox, and exit
  | status(folder: cli.File, AsOf)  // show the baskets, the open orders and the problems
  | project(folder: cli.File, part: Text, AsOf)  // show a part's stock by day

Command is cli.Cli

data Run {
  stdin: Bool,  // read events from standard input too
}

Run is cli.Cli

data AsOf {
  today: Today?,  // act as if it were this date
}

AsOf is cli.Cli { today as "--today DATE" }

// A lead time has to fit after it.
type Today = time.Date where it.year <= 9980, "is too far in the future"

fn AsOf.day(self) -> Day {
  if @today is some(date) { date.day_number() } else { service.today_in(local_zone()) }
}

fn local_zone() -> zone.Zone { zone.local(system.time_zone()) }

// How long the last round may take after a signal. Cutting it short is as safe as any crash.
const shutdown_grace = 30s

data UnknownPart { name: Text }

fn perform(command: Command) {
  match command {
    :run(folder, options) => {
      local = local_zone()
      worker.with_worker(folder.path(), (edit each) => {
        _ = sockets.until_signal(
          [:int, :term, :hup],
          shutdown_grace,
          () => service.run(edit each, local, options.stdin),
        )
      })
    }
    :once(folder, as_of) => {
      today = as_of.day()
      worker.with_worker(folder.path(), (edit each) => each.run_round(today))
    }
    :status(folder, as_of) => {
      catalog = worker.read_catalog(folder.path())
      io.write_stdout(views.status(storage.read_books(folder.path()), catalog, as_of.day()))
    }
    :project(folder, name, as_of) => {
      catalog = worker.read_catalog(folder.path())
      books = storage.read_books(folder.path())
      stock = books.stocks.get(name) else fail UnknownPart { name }
      part = catalog.parts.get(name) else Part {}
      io.write_stdout(views.stock_by_day(stock, part, as_of.day()))
    }
  }
}

fn main() -> u8 {
  command = cli.read<Command>("reorder") catch e { return cli.report(e) }
  perform(command) catch e {
    return match e {
      catalog.InvalidCatalog(invalid) => report(2, "catalog.json: {invalid.why}")
      zone.UnknownZone(unknown) => report(2, "{unknown}")
      UnknownPart(unknown) => report(2, "no event has named the part {unknown.name}")
      locked.AlreadyRunning(_) => report(1, "another worker is using that folder")
      locked.Replaced(_) => report(1, "the folder was moved or replaced while it was in use")
      storage.Damaged(damaged) => report(1, "{damaged.file} is missing or damaged")
      storage.StateLost(lost) =>
        report(1, "state/ is missing, and starting afresh could replace {lost.waiting}")
      io.Error(failure) => report(1, "{failure}")
    }
  }

  0
}

fn report(exit_code: u8, message: Str) -> u8 {
  io.report(exit_code, "reorder: {system.unquoted_line(message)}")
}
