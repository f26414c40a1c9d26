part of pieces

// Spans with no negative weights leave a positive one to each activity that's running.
pub proof fn weights_are_positive(changes: [Change], nodes: [Node], spans: [Span]) {
  require follows(changes, spans, nodes), is_sorted_by_path(nodes)
  require every span in spans { span.weight >= 0 }
  claim can_always_share(changes, nodes)
}

pub proof fn running_can_share(piece: Piece, changes: [Change], nodes: [Node]) {
  require piece.is_steady(changes), can_always_share(changes, nodes)
  claim can_share(piece.running, nodes)
}
