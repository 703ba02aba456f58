// A URL that the engine has resolved. It's bytes, since text that isn't UTF-8 would stop a call
// from C++, and a server chooses where it redirects to.
pub type Address = List<u8>

// Whether a link from `current` to `target` only jumps to a fragment. One without a fragment loads,
// even if it's otherwise the same.
pub fn is_fragment_link(current: [u8], target: [u8]) -> Bool {
  (resource, fragment) = target.cut('#')
  fragment is not none and resource == current.cut('#').0
}

expect is_fragment_link("a", "a#top")
expect is_fragment_link("a#top", "a#")
expect is_fragment_link("a#x#y", "a#x#z")
expect not is_fragment_link("a#top", "a")
expect not is_fragment_link("a?1", "a?2#top")
