// Keeps the user's choices in the page's address, and in a draft for a reload.
import router
import ./choices { Choices, Field }

// Whatever the address leaves out or gets wrong is as it would be on a first visit.
pub fn linked_choices() -> Choices {
  has_draft = Storage.get(:session, "address") == Window.address()
  var linked = Choices {}
  for field in Field.all {
    found = if has_draft { Storage.get(:session, field.name) } else { router.query(field.name) }
    if found is some(text) { linked.read(field, text) }
  }

  linked
}

pub fn put_in_address(chosen: Choices) {
  pairs = Field.all.map(field => "{field.name}={chosen.text_of(field).percent_encode()}")
  router.replace(safe_href("?{pairs.join("&")}") else panic("an encoded query is a safe link"))
}

// The address lags behind the controls, and has only the words that he can walk. So the tab keeps a
// draft for a reload, along with the address that it belongs to.
pub fn keep_draft(chosen: Choices) {
  is_whole = Field.all.all(field => Storage.set(:session, field.name, chosen.text_of(field)))
  _ = Storage.set(:session, "address", if is_whole { Window.address() } else { none })
}
