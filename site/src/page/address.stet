// The page's address. Only what follows its `#` is read or changed.
import router
import ../history/places { Place }

// This is none for the plain address, and for any that counts as it.
pub fn linked_place() -> Place? { Place.read(router.fragment()) }

// Waits for Back, Forward or a pasted address, even one that's the same as the last.
pub fn next_arrival() { await Window.wait_for(["popstate"]) }

pub fn replace(place: Place) { router.replace(link_to(place)) }

pub fn add_step(place: Place) { router.step(link_to(place)) }

// An empty link leads to this same page, with no `#`.
fn link_to(place: Place) -> Href {
  fragment = place.fragment()
  safe_href(if fragment.is_empty() { "" } else { "#{fragment}" }) else panic("a fragment is safe")
}
