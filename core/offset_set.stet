// A set of offsets whose cost goes by how many it holds, and not by how large they are.

const page_size = 64

// Neighbors share a page, so a long run of offsets is several times quicker than in a plain Set.
pub type OffsetSet { pages: Map<Size, [Bool; page_size]> }

pub fn OffsetSet.new() -> OffsetSet {
  claim every offset: Size { not result.has(offset) }

  OffsetSet { pages: Map() }
}

pub fn OffsetSet.has(self, offset: Size) -> Bool {
  @pages.get(offset / page_size) is some(page) and page[offset % page_size]
}

pub fn OffsetSet.add(edit self, offset: Size) {
  claim every other: Size { @has(other) == (other == offset or (old self).has(other)) }

  edit page = @pages.get_or_insert(offset / page_size, [false; page_size])
  page[offset % page_size] = true
}
