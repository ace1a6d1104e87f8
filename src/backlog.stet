// Saves a connection's edits. While they keep the same base, as a queue of offline work does, it
// keeps the news since then, so that each edit only reads what's new.
import semaphore
import server/rules
import ./ids { Author, RevisionNumber }
import ./news/news { News }
import ./session { Answer, database, Edit }

// An edit that has much news holds this until it's saved, which shuts other edits out. Its news is
// only of use if no revision comes between the reading and the edit.
pub shared port Door = semaphore.Semaphore

// Less than this takes about as long to read again as an edit takes to save.
const much_news = 1_000

pub type Backlog { last_base: RevisionNumber? = none, news: News = News.new() }

pub fn Backlog.new() -> Backlog { Backlog {} }

pub fn Backlog.is_empty(self) -> Bool { @news.size == 0 }

pub fn Backlog.submit(edit self, author: Author, request: Edit, history_capacity: Size) -> Answer {
  // Most bases are only used once, and then nothing is kept.
  if request.base == @last_base { @read_on() } else { @news = News(author, request.base) }
  @last_base = request.base
  if @news.size < much_news {
    wait_at_door()
    return @save(author, request, history_capacity)
  }

  // A change can only use the news as it is, so that has to be up to date beforehand.
  semaphore.with_permit(Door, () => {
    wait_for_earlier_edits()
    @read_on()
    @save(author, request, history_capacity)
  })
}

// Waits for any edit that has shut the others out. This one doesn't hold the door while it's saved,
// so that ordinary edits can share a write to the disk.
fn wait_at_door() {
  semaphore.with_permit(Door, () => {})
}

// Edits that have passed the door may still be on their way to the disk, and `database.state()`
// doesn't show them yet. Changes are saved in order, so an empty one returns once they've arrived.
fn wait_for_earlier_edits() {
  database.change(rules.no_caller(), (_, _) => {})
}

fn Backlog.read_on(edit self) {
  state = database.state()
  if state.history.oldest_base <= @news.base <= state.history.latest {
    @news.read_on(state.history, state.pattern)
  } else {
    @news = News(@news.reader, @news.base)  // The edit is rejected for its base.
  }
}

fn Backlog.save(self, author: Author, request: Edit, history_capacity: Size) -> Answer {
  database.change(
    rules.no_caller(),
    (state, _) => state.submit(author, request, history_capacity, @news),
  )
}
