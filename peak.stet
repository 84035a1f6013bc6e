// Decides when a collection should give back its spare memory, which removing its items doesn't do.

// The most items that a collection has been seen to hold since it last shrank.
pub type Peak { size: Size = 0 }

pub fn Peak.new() -> Peak { Peak {} }

// Call this after each removal, with the size that's left, and shrink the collection if it says to.
//
// It waits until three quarters of the items have gone, so that those removals pay for the copying,
// and a size that goes up and down doesn't shrink and grow each time.
pub fn Peak.should_shrink(edit self, size: Size) -> Bool {
  @size = max(@size, size)
  if size > @size / 4 { return false }
  @size = size
  true
}
