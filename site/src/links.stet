// A journey is decided by its words and its taboo, so the page's address can hold all of it.
import router
import ./taboo { Breadth, Direction, Taboo }

// Whatever the address leaves out or gets wrong is as it would be on a first visit.
pub fn linked_words() -> Text { router.query("words") else "BACK IN FIVE MINUTES" }

pub fn linked_taboo() -> Taboo {
  usual = Taboo {}
  Taboo {
    direction: Direction.from_name(router.query("unlucky") else "") else usual.direction,
    breadth: Breadth.from_name(router.query("width") else "") else usual.breadth,
  }
}

pub fn put_in_address(words: Str, taboo: Taboo) {
  router.replace("?words={words}&unlucky={taboo.direction.name}&width={taboo.breadth.name}")
}
