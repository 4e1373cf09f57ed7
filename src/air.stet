// The space outside the body, as tiles that are grouped by what they're sure to be joined to. A
// group is open air once it's joined to the space beyond the body's grid. A closed hollow never is.

import ./cut { Cut }
import ./grid { Block }
import ./joints
import ./passage
import ./solid { Solid }
import ./tiling { Tile }

// The open air as it really is. It has the blocks whose part that's sure to be outside the body can
// be reached from far away, without passing through the body.
pub spec data OpenAir { blocks: List<Block> }

// True if the geometry is right about which tiles are joined, and the grid covers the body.
pub spec fn OpenAir.is_of(self, body: Solid, grid: Block) -> Bool {
  (every tile: Tile {
    if is_found(tile, body) and leads_beyond(tile, grid) { @blocks.has(tile.block) }
  })
    and every a: Tile, b: Tile {
      if is_found(a, body) and is_found(b, body) and passage.are_joined(a, b) {
        @blocks.has(a.block) == @blocks.has(b.block)
      }
    }
}

// There's open air on each face of the body's grid, and beyond.
pub spec fn OpenAir.reaches(self, block: Block, grid: Block) -> Bool {
  not block.is_inside(grid) or @blocks.has(block)
}

// True if this is what the geometry says of the space outside the body.
spec fn is_found(tile: Tile, body: Solid) -> Bool {
  opaque

  tile_of(body, tile.block) returns _
    and if tile_of(body, tile.block) returns found { found == tile }
}

fn tile_of(body: Solid, block: Block) -> Tile {
  Tile { block, cut: Cut.of(joints.field(body, cut.region_of(block)).negated(), block) }
}

fn leads_beyond(tile: Tile, grid: Block) -> Bool {
  grid.surroundings().any(layer => passage.are_joined(tile, tiling.whole(layer)))
}

// Following `leader` ends at the first member of a group, whose `is_open` speaks for them all.
type GroupedTile { tile: Tile, leader: Size, is_open: Bool }

pub type Air {
  pub readonly body: Solid,
  pub readonly grid: Block,
  members: List<GroupedTile> = [],
  places: Map<Block, Size> = Map(),
}
  claim every at, member in @members { member.leader <= at and is_found(member.tile, @body) }
  claim every block, at in @places { at < @members.size and @members[at].tile.block == block }

  // A group is all open or all closed, and none that's closed is ever taken to be open.
  claim every open: OpenAir {
    if open.is_of(@body, @grid) { agree(@members, open) }
  }

spec fn agree(members: [GroupedTile], open: OpenAir) -> Bool {
  every member in members {
    member.leader < members.size
      and open.blocks.has(member.tile.block) == open.blocks.has(members[member.leader].tile.block)
      and if member.is_open { open.blocks.has(member.tile.block) }
  }
}

// The grid has to cover the body.
pub fn Air.new(take body: Solid, grid: Block) -> Air { Air { body, grid } }

// True if it's around the same body, and each tile still has its position.
pub spec fn Air.extends(self, earlier: Air) -> Bool {
  identical(@body, earlier.body) and @grid == earlier.grid and @size() >= earlier.size()
}

pub fn Air.size(self) -> Size { @members.size }

pub fn Air.find(self, block: Block) -> Size? {
  claim if result is some(at) { at < @size() }

  @places.get(block)
}

pub fn Air.tile(self, at: Size) -> Tile {
  proved require at < @size()

  @members[at].tile
}

// Returns the position of a block's tile. A new one starts in a group of its own.
pub fn Air.place(edit self, block: Block) -> Size {
  claim result < @size() and @extends(old self)

  if @places.get(block) is some(known) { return known }

  (at, tile) = (@members.size, tile_of(@body, block))
  prove is_found(tile, @body)
  @members.push(GroupedTile { tile, leader: at, is_open: leads_beyond(tile, @grid) })
  @places[block] = at
  at
}

// If two tiles are sure to be joined, it merges their groups and returns true.
pub fn Air.join(edit self, a: Size, b: Size) -> Bool {
  proved require a < @size(), b < @size()

  claim @extends(old self)

  if not passage.are_joined(@tile(a), @tile(b)) { return false }

  (first, second) = (@first_of(a), @first_of(b))
  (older, newer) = (min(first, second), max(first, second))
  @members[older].is_open = @members[older].is_open or @members[newer].is_open
  @members[newer].leader = older
  true
}

fn Air.first_of(self, start: Size) -> Size {
  proved require start < @size()

  claim result <= start
  claim every open: OpenAir {
    if open.is_of(@body, @grid) {
      open.blocks.has(@members[result].tile.block) == open.blocks.has(@members[start].tile.block)
    }
  }

  var at = start
  while @members[at].leader < at { at = @members[at].leader }
  at
}

pub fn Air.is_open(self, at: Size) -> Bool {
  proved require at < @size()

  @members[@first_of(at)].is_open
}

// True if the open air is sure to get to the block.
pub fn Air.reaches(self, block: Block) -> Bool {
  claim every open: OpenAir {
    if result and open.is_of(@body, @grid) { open.reaches(block, @grid) }
  }

  not block.is_inside(@grid) or (@places.get(block) is some(at) and @is_open(at))
}
