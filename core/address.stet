// A URL that the engine has resolved. It's bytes, since text that isn't UTF-8 would stop a call
// from C++, and a server chooses where it redirects to.
pub type Address = List<u8>

// Whether two addresses differ in no more than their fragments, so that one response serves both.
pub fn is_same_resource(a: [u8], b: [u8]) -> Bool { a.cut('#').0 == b.cut('#').0 }

expect is_same_resource("a", "a#top")
expect is_same_resource("a#x#y", "a#z")
expect not is_same_resource("a?1#top", "a?2#top")

// Whether a link from `current` to `target` only jumps to a fragment. One without a fragment loads,
// even if it's otherwise the same.
pub fn is_fragment_link(current: [u8], target: [u8]) -> Bool {
  target.has('#') and is_same_resource(current, target)
}

expect is_fragment_link("a", "a#top")
expect is_fragment_link("a#top", "a#")
expect is_fragment_link("a#x#y", "a#x#z")
expect not is_fragment_link("a#top", "a")
expect not is_fragment_link("a?1", "a?2#top")
