// Which partial recall has stopped the code at each position of a batch.
//
// A partial recall has to be saved even when memory is full, from a small reserve. So this takes
// only a few bytes for each code, however the codes were named and in however many requests.
import server/store

// Stored rows depend on this, so it can't be changed.
pub const block_size = 250

// For each of its positions, the number of a partial recall, or 0.
pub type Block = [u32; block_size]

pub type Stops {
  pub readonly blocks: store.Table<(Text, Int), Block> = store.Table(),  // by batch and index
}

pub Stops is store.Tables

pub fn Stops.new() -> Stops { Stops {} }

// Returns the number of the batch's partial recall that stopped the code there, if one did.
pub fn Stops.at(self, batch_id: Str, position: Size) -> Int? {
  number =
    try @blocks.read((batch_id, position / block_size), block => block[position % block_size])
  if number == 0 { none } else { Int(number) }
}

pub fn Stops.add(edit self, batch_id: Str, positions: Set<Size>, number: Int) {
  require number > 0

  for index in Set.of(positions.map(position => position / block_size)) {
    var block: Block = @blocks.get((batch_id, index)) else [0; block_size]
    for offset in 0..block_size {
      if positions.has(index * block_size + offset) { block[offset] = u32(number) }
    }

    @blocks.put((batch_id, index), block)
  }
}
