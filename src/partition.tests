import random

// Few states do anything, so it takes many rounds to tell the others apart.
fn random_machine(seed: Int, has_tags: Bool) -> Machine {
  var rng = random.new(seed), diagrams = diagram.new<Outcome>(), reactions = List<List<Size>>()
  states = 1 + rng.below(60)
  events = rng.below(3)
  for _ in 0..states {
    var row = List<Size>()
    for _ in 0..events {
      sequence = if rng.below(8) == 0 { 1 } else { 0 }
      row.push(diagrams.leaf(Outcome { sequence, next: rng.below(states) }))
    }

    reactions.push(row)
  }

  var tags = List.filled(states, List<Size>())
  for edit listed in tags {
    if has_tags and rng.below(4) == 0 { listed.push(rng.below(2)) }
  }

  Machine { start_actions: [], sequences: [[], [0]], diagrams, reactions, tags }
}

// Looks at every state in every round, and names each block by its first state.
fn plain_blocks(flat: Machine) -> List<Int> {
  var blocks = List.filled(flat.reactions.size, 0)
  for _ in 0..flat.reactions.size {
    rows = flat.reactions.map(row => row.map(top => {
      :leaf(outcome) = flat.diagrams.nodes[top] else panic("there are no guards")
      (outcome.sequence, blocks[outcome.next])
    }))

    traits = List.filled_by(rows.size, state => (flat.tags[state], rows[state]))
    blocks = traits.map(own => Int(traits.find(own) else panic("it's there")))
  }

  blocks
}

test "the blocks are those of the plain method, numbered in order" (seed: u32) {
  flat = random_machine(seed, has_tags: each(false, true))
  plain = plain_blocks(flat)
  firsts = Set.of(plain).keys()
  expect equivalent_states(flat)
    == plain.map(first => Size(firsts.find(first) else panic("listed")))
}
