// Why the stopping samples' counts add up.

part of stop_rule

proof fn hits_add_up(stopping: StoppingSets, picks: [Pick], next: Pick) {
  spec end = stopping.sample_count.round_up(block_size)
  claim stopping.hits(picks + [next])
    == stopping.hits(picks) + greedy.gain(next.node, stopping.samples_of, end, picks)
}
