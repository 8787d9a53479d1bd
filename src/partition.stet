// Sorts a machine's states into blocks that behave identically.
//
// States with the same tags start in one block. A block is split whenever its states differ, for
// some event and some answers of the guards, in their actions or in the block that they go to. Only
// the states that lead to a moved one are looked at again, and a block's largest part never moves,
// so a state moves at most log2(n) times.
import ./diagram
import ./machine { Machine, Outcome }
import ./numbering

type Partition { block_of: List<Size>, members: List<Set<Size>> }

// Returns each state's block. Blocks are numbered in the order of their first states.
pub fn equivalent_states(flat: Machine) -> List<Size> {
  var suspects = Set.of(List.filled_by(flat.reactions.size, state => Size(state)))
  var partition = Partition { block_of: List.filled(suspects.size, 0), members: [suspects] }

  // A chart without tags doesn't pay for grouping by them.
  if flat.tags.any(tags => not tags.is_empty()) {
    by_tags = suspects.keys().group_by(state => flat.tags[state]).values()
    _ = partition.split(0, by_tags, suspects)
  }

  sources = sources_of(flat)
  while not suspects.is_empty() {
    var next_suspects = Set<Size>()
    for block, groups in partition.grouped(flat, suspects) {
      for moved in partition.split(block, groups, suspects) { next_suspects.extend(sources[moved]) }
    }

    suspects = next_suspects
  }

  var blocks = numbering.new<Size>()
  blocks.number_each(partition.block_of)
}

// For each state, the states that can go to it.
fn sources_of(flat: Machine) -> List<List<Size>> {
  var sources = List.filled(flat.reactions.size, List<Size>())
  for state, row in flat.reactions {
    for top in row {
      for node in flat.diagrams.nodes_of(top) {
        :leaf(outcome) = flat.diagrams.nodes[node] else continue
        if sources[outcome.next].last() != state { sources[outcome.next].push(state) }
      }
    }
  }

  sources
}

// Groups each block's suspects by how they react, as far as the present blocks can tell.
fn Partition.grouped(self, flat: Machine, suspects: Set<Size>) -> Map<Size, List<List<Size>>> {
  var diagrams = diagram.new<Outcome>(), groups = Map<(Size, List<Size>), List<Size>>()
  for state in suspects {
    block = @block_of[state]
    if @members[block].size == 1 { continue }

    row = flat.reactions[state].map(top => {
      diagrams.add_changed(flat.diagrams, top, outcome => outcome.renumbered(@block_of))
    })

    groups.get_or_insert((block, row), []).push(state)
  }

  var by_block = Map<Size, List<List<Size>>>()
  for (block, _), group in groups { by_block.get_or_insert(block, []).push(group) }
  by_block
}

// Gives every part of a block but the largest a new block, and returns the states that moved.
// The block's other states are one more part. They still agree with each other, and they differ
// from every suspect, since only a suspect leads to a block that the last round made.
fn Partition.split(
  edit self,
  block: Size,
  groups: [List<Size>],
  suspects: Set<Size>,
) -> List<Size> {
  var parts = copy groups
  others = @members[block].size - groups.sum(group => group.size)
  largest = groups.find_max_by(group => group.size) else panic("a block with suspects has a group")
  if groups[largest].size > others {
    parts[largest] = @members[block].keys().filter(state => not suspects.has(state))
  }

  for part in parts {
    if part.is_empty() { continue }

    for state in part {
      _ = @members[block].swap_remove(state)
      @block_of[state] = @members.size
    }

    @members.push(Set.of(part))
  }

  parts.flat_map(part => part)
}
