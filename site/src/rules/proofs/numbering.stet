// How `Graph.new` keeps track of a junction until it has its index.
part of graph

// A junction's position among those of its stage.
spec fn rank_of(stages: [Stage], junction: Junction) -> Int? {
  (try stages.get(junction.stage)).position(junction.held)
}

spec fn are_ranked(stages: [Stage], edges: [Edge]) -> Bool {
  every edge in edges { rank_of(stages, edge.end) == edge.to }
}

spec fn are_numbered(stages: [Stage], stage_starts: [Size], junctions: [Junction]) -> Bool {
  every junction: Junction {
    if stage_starts.get(junction.stage) is some(first) and rank_of(stages, junction) is some(rank) {
      junctions.get(first + rank) == junction
    }
  }
}

// No junction has moved, and the only new ones are in later stages.
spec fn has_grown_after(stage: Int, before: [Stage], after: [Stage]) -> Bool {
  after.size == before.size and every junction: Junction {
    if junction.stage <= stage or rank_of(before, junction) is not none {
      rank_of(after, junction) == rank_of(before, junction)
    }
  }
}
