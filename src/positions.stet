// A set of positions on the table.
//
// A line reveals cards that lie together, so neighbors share an entry, with a bit for each. With an
// entry for each card, revealing a long row took about 20% longer.
import ./packets { Packet }

pub type Positions { blocks: Map<(Packet, Size), u64> = Map() }

pub fn Positions.new() -> Positions {
  claim every packet: Packet {
    every depth: Size { not result.has(packet, depth) }
  }

  Positions {}
}

pub fn Positions.has(self, packet: Packet, depth: Size) -> Bool {
  @blocks.get((packet, depth / 64)) is some(block) and (block & bit(depth)) != 0
}

pub fn Positions.add(edit self, packet: Packet, depth: Size) {
  claim every other: Packet {
    every other_depth: Size {
      @has(other, other_depth)
        == ((old self).has(other, other_depth) or (other == packet and other_depth == depth))
    }
  }

  @blocks.get_or_insert((packet, depth / 64), 0) |= bit(depth)
}

fn bit(depth: Size) -> u64 { u64(1) << (depth % 64) }

test "it has just what was added, on either side of a block's edge" {
  depths: List<Size> = [0, 1, 63, 64, 65, 128, (1 << 56) - 1]
  first = each(depths)
  second = each(depths)
  var positions = Positions.new()
  positions.add(2, first)
  positions.add(2, second)
  for depth in depths {
    expect positions.has(2, depth) == (depth == first or depth == second)
    expect not positions.has(0, depth)
  }
}
