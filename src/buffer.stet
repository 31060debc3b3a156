// Output for code that stores a word or a vector at a time. A store may spill past `size`, and the
// next one writes over that. The bytes past `size` are kept, so they needn't be zeroed again.
pub data Buffer { bytes: List<u8> = [], size: Size = 0 }

pub const widest_store = 64

pub fn Buffer.contents(self) -> [u8] { @bytes[..@size] }

pub spec fn Buffer.is_whole(self) -> Bool { @size <= @bytes.size }

// The contents, for claims.
pub spec fn Buffer.text(self) -> [u8] { @bytes[..min(@size, @bytes.size)] }

// Sets aside memory, which isn't touched until it's used, so that growing needn't move the bytes.
pub fn Buffer.reserve(edit self, size: Size) {
  @bytes.reserve_exact(max(size + widest_store - @bytes.size, 0))
}

pub fn Buffer.make_room(edit self, more: Size) { @bytes.grow_to(@size + more + widest_store, 0) }

pub fn Buffer.extend(edit self, more: [u8]) {
  claim @is_whole() and if (old self).is_whole() { @text() == (old self).text() + more }

  @make_room(more.size)
  @bytes[@size..@size + more.size].copy_from(more)
  @size += more.size
}
