// A poster is decided by its rows, its taboo, its paper and its pace, so the page's address can
// hold all of it.
import router
import ./pace { Pace }
import ./paper { Paper }
import ./taboo { Breadth, Direction, Taboo }

// Whatever the address leaves out or gets wrong is as it would be on a first visit.
pub fn linked_words() -> Text { recall("words") else "BACK IN FIVE MINUTES" }

pub fn linked_taboo() -> Taboo {
  usual = Taboo {}
  Taboo {
    direction: Direction.from_name(recall("unlucky") else "") else usual.direction,
    breadth: Breadth.from_name(recall("width") else "") else usual.breadth,
  }
}

pub fn linked_paper() -> Paper { Paper.from_name(recall("paper") else "") else :wide }
pub fn linked_pace() -> Pace { Pace.from_name(recall("pace") else "") else :stately }

pub fn put_in_address(words: Str, taboo: Taboo, paper: Paper, pace: Pace) {
  router.replace(
    "?words={words}&unlucky={taboo.direction.name}&width={taboo.breadth.name}&paper={paper.name}&pace={pace.name}"
  )
}

// The address lags behind the controls, and has only the words that he can walk. So the tab keeps a
// draft for a reload, along with the address that it belongs to.
pub fn keep_draft(typed: Str, taboo: Taboo, paper: Paper, pace: Pace) {
  is_whole = Storage.set(:session, "words", typed)
    and Storage.set(:session, "unlucky", taboo.direction.name)
    and Storage.set(:session, "width", taboo.breadth.name)
    and Storage.set(:session, "paper", paper.name)
    and Storage.set(:session, "pace", pace.name)
  _ = Storage.set(:session, "address", if is_whole { Window.address() } else { none })
}

fn recall(name: Str) -> Text? {
  has_draft = Storage.get(:session, "address") == Window.address()
  if has_draft { Storage.get(:session, name) } else { router.query(name) }
}
