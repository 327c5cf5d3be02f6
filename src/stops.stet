// Which partial recall has stopped the code at each position of a batch.
//
// A partial recall has to be saved even when memory is full, from a small reserve. So this takes
// only a few bytes for each code, however the codes were named and in however many requests.
import server/store

// Stored rows depend on this, so it can't be changed.
pub const block_size = 250

// For each of its positions, the number of a partial recall, or 0.
pub type Block = [u32; block_size]

pub type Stops {
  pub readonly blocks: store.Table<(Text, Int), Block> = store.Table(),  // by batch and index
}

pub Stops is store.Tables

pub fn Stops.new() -> Stops { Stops {} }

// Returns the number of the batch's partial recall that stopped the code there, if one did.
pub fn Stops.at(self, batch_id: Str, position: Size) -> Int? {
  number =
    try @blocks.read((batch_id, position / block_size), block => block[position % block_size])
  if number == 0 { none } else { Int(number) }
}

// How many of the batch's codes this partial recall has stopped.
pub fn Stops.count(self, batch_id: Str, number: Int) -> Int {
  var total = 0
  for row in @blocks.all().under(batch_id) {
    total += row.read(block => block.count(stopper => stopper == number))
  }

  total
}

// Whether the only difference is that some of the batch's free positions now have this number.
pub spec fn Stops.only_gained(self, before: Stops, batch_id: Text, number: Int) -> Bool {
  every key: (Text, Int) {
    @blocks.row(key) == before.blocks.row(key)
      or (key.0 == batch_id and @blocks.row(key) is some(new) and every offset in 0..block_size {
        was = if before.blocks.row(key) is some(block) { block[offset] } else { 0 }
        new[offset] == was or (was == 0 and new[offset] == number)
      })
  }
}

pub fn Stops.add(edit self, batch_id: Str, positions: Set<Size>, number: Int) {
  require number > 0
  claim every id: Text {
    every position: Size {
      is_added = id == batch_id and positions.has(position)
      @at(id, position) == if is_added { some(number) } else { (old self).at(id, position) }
    }
  }

  claim if every position in positions { (old self).at(batch_id, position) is none } {
    @only_gained(old self, batch_id, number)
  }

  indexes = Set.of(positions.map(position => position / block_size)).keys()
  for done, index in indexes {
    invariant every id: Text {
      every position: Size {
        is_added =
          id == batch_id and positions.has(position) and indexes[..done].has(position / block_size)
        @at(id, position) == if is_added { some(number) } else { (old self).at(id, position) }
      }
    }

    var block: Block = @blocks.get((batch_id, index)) else [0; block_size]
    spec was = block
    for offset in 0..block_size {
      invariant every at in 0..block_size {
        block[at]
          == if at < offset and positions.has(index * block_size + at) {
            number
          } else {
            Int(was[at])
          }
      }

      if positions.has(index * block_size + offset) { block[offset] = u32(number) }
    }

    @blocks.put((batch_id, index), block)
  }
}
