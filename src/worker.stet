// Owns the state, and takes it through rounds: read what has come, order, report and save.
import io
import json
import printf
import ./catalog { Catalog }
import ./inbox
import ./intake { Batch, Seen }
import ./locked
import ./notices { Notice }
import ./orders { Order }
import ./problems
import ./storage { Outgoing, Store }
import ./units { Day }

pub type Worker {
  catalog: Catalog,
  catalog_file: CatalogFile,
  store: Store,
  seen: Seen,
  batch: Batch = Batch {},
  unreadable: List<Text> = [],  // the files that the last round had to leave in the inbox
  // The day that orders were last worked out for, unless the catalog is new or a notice is waiting.
  settled_on: Day? = none,
}

// What the last read of the catalog gave. Its size and time can stay the same through a change.
type CatalogFile = contents(List<u8>) | unreadable(why: Text)

fn catalog_path(top: Path) -> Path { "{top}/catalog.json" }

pub fn read_catalog(top: Path) -> Catalog { catalog.parse(io.read(catalog_path(top))) }

// Calls `work` with the folder's only worker.
pub fn with_worker<E>(top: Path, work: fn(edit Worker) fails E) {
  contents = io.read(catalog_path(top))
  parsed = catalog.parse(contents)
  (store, seen) = storage.open(locked.lock(top))
  inbox.prepare(store.top)
  var worker = Worker { catalog: parsed, catalog_file: :contents(contents), store, seen }
  work(edit worker)
}

// A mistake in a new catalog mustn't hold up the baskets, so the old one then stays in use.
pub fn Worker.reload_catalog(edit self) {
  // Nothing about the file stops the worker, and only what's in it can show that it's unchanged.
  claim succeeds and io.read called

  // A good catalog is used, and gets a round.
  claim every catalog.parse(_) returned parsed {
    identical(@catalog, parsed) and @settled_on is none
  }

  file = CatalogFile.contents(io.read(catalog_path(@store.top.path))) catch e {
    :unreadable(why: "{e}")
  }

  if file == @catalog_file { return }
  @catalog_file = file
  match file {
    :unreadable(why) => @report(:bad_catalog(why: why))
    :contents(contents) => {
      @catalog = catalog.parse(contents) catch e { return @report(:bad_catalog(why: e.why)) }
      @settled_on = none
    }
  }
}

fn Worker.report(edit self, take notice: Notice) {
  @batch.notices.push(notice)
  @settled_on = none  // Otherwise the round that reports it could be skipped.
}

fn Worker.take_line(edit self, line: [u8], origin: Str, number: Int) {
  @batch.take_line(edit @store.books(), edit @seen, line, origin, number)
}

pub data InputLine { number: Int, contents: List<u8> }

// Reads all that's in the inbox before it orders, so a backlog is judged as a whole. `input` comes
// last, since a line starts a round at once, while a file waits for one.
pub fn Worker.run_round(edit self, today: Day, input: [InputLine] = []) {
  // A file is only put away once it has been read, and its events have been saved.
  claim before inbox.finish(_, finished) { Worker.read_file(name: finished) returned _ }
  claim before inbox.finish(_, _) { last Worker.settle returned _ }

  // A round is only skipped if the day has had one, and no line is waiting.
  claim if succeeds and (old @settled_on != today or not input.is_empty()) {
    Worker.settle(today: today) returned _
  }

  loop {
    // A later pass only returns early once an earlier one has had the round.
    invariant @settled_on == old @settled_on or Worker.settle(today: today) returned _

    taken = inbox.take_files(@store.top)
    @report_unreadable(taken.unreadable, today)
    if taken.names.is_empty() and input.is_empty() and @settled_on == today { return }
    for at, name in taken.names {
      invariant every earlier in taken.names[..at] { Worker.read_file(name: earlier) returned _ }

      @read_file(name)
    }

    if not taken.has_more {
      for line in input { @take_line(line.contents, "standard input", line.number) }
    }

    @settle(today)
    for name in taken.names { inbox.finish(@store.top, name) }
    if not taken.has_more { return }
  }
}

// They're reported when they change, and again each day.
fn Worker.report_unreadable(edit self, names: [Text], today: Day) {
  // It can call for a round, but can't make one be skipped.
  claim @settled_on == old @settled_on or @settled_on is none

  if names == @unreadable and @settled_on == today { return }
  @unreadable = names
  for name in names { @report(:unreadable(file: name)) }
}

fn Worker.read_file(edit self, name: Str) {
  claim if succeeds { io.Reader.each_line returned _ }

  file = inbox.open_taken(@store.top, name).into_reader()
  var number = 0
  file.each_line(line => {
    number += 1
    @take_line(line, name, number)
  })
}

fn Worker.settle(edit self, today: Day) {
  claim if succeeds { Store.commit returned _ and @settled_on == today }

  // The outbox gets a file for each order that went in the books, and no other.
  claim orders.place_ready.calls.size <= 1 and Store.commit.calls.size <= 1
  claim before orders.place_ready(_, used, day) { identical(used, old @catalog) and day == today }
  claim before Store.commit(_, records, outgoing) {
    records == old @batch.records
      and last orders.place_ready returned sent
      and outgoing.size >= sent.size
      and every i, file in outgoing {
        if i < sent.size { file == order_file(sent[i]) } else { file.tray == :reports }
      }
  }

  // Refusals that lapse are looked for before the orders are placed, and problems afterward. Both
  // are reported with the batch's news.
  claim before orders.place_ready(_, _, _) { problems.asked_again(today: today) returned _ }
  claim before problems.take_unreported(_, used, day) {
    orders.place_ready returned _ and identical(used, old @catalog) and day == today
  }

  claim before Store.commit(_, _, outgoing) {
    last problems.asked_again returned lapsing
      and last problems.take_unreported returned found
      and ((old @batch.notices + lapsing + found).is_empty()
        or (last report_file(_, told, _) returned report
          and told == old @batch.notices + lapsing + found
          and outgoing.has(report)))
  }

  // A sender is only told "saved" once that's so.
  claim before Console.print(_) { Store.commit returned _ }

  batch = replace(edit @batch, Batch {})
  edit books = @store.books()
  asked_again = problems.asked_again(books, @catalog, today)
  placed = orders.place_ready(edit books, @catalog, today)
  news = batch.notices + asked_again + problems.take_unreported(edit books, @catalog, today)

  var files = placed.map(order => order_file(order))
  if not news.is_empty() {
    files.push(report_file(books.next_report_number(), news, today))
  }

  @store.commit(batch.records, files)
  @settled_on = today

  if batch.line_count() > 0 { Console.print(printf.replace_control_chars(batch.summary())) }
  for order in placed { Console.print(printf.replace_control_chars(order.summary())) }
  for notice in news { Console.print(notice.message()) }
}

fn order_file(order: Order) -> Outgoing {
  Outgoing {
    tray: :outbox,
    name: "{order.order}.json",
    contents: json.pretty(json.encode(order)) + "\n",
  }
}

fn report_file(number: Int, news: [Notice], today: Day) -> Outgoing {
  date = units.format_day(today)
  contents = news.map(notice => "{date} {notice.message()}\n").join("")
  Outgoing { tray: :reports, name: "{number.zero_pad(6)}.txt", contents }
}
