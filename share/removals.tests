// The server limits a request's size, and nothing limits a play's.
test "asking to remove a play takes no more bytes for all that's in it" (board: Board) {
  empty = Board { ..board, sections: [], moments: [] }
  expect json.encode(PlayRemoval(board)).size == json.encode(PlayRemoval(empty)).size
}
