// The page's address. Only what follows its `#` is read or changed.
import router
import ../history/places { Place }

// This is none for the plain address, and for any that counts as it.
pub fn linked_place() -> Place? { Place.read(router.fragment()) }
