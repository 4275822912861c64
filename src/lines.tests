type Piece = a | b | newline

test "lines come out the same however the bytes arrive" (chunks: List<List<Piece>>) {
  var splitter = Splitter {}, lines = List<Line>(), all = List<u8>()
  for chunk in chunks {
    bytes = chunk.map(piece => "ab\n"[Int(piece)])
    lines += splitter.add(bytes)
    all += bytes
  }

  expected = all.split('\n').map(line => Line.whole(copy line))
  expect lines == expected[..expected.size - 1]
}

test "a line that's too long is dropped whole, and the next one is read" {
  var splitter = Splitter {}
  expect splitter.add(" ".repeat(max_line_bytes + 1)).is_empty()
  expect splitter.add("leave\nok\n") == [:too_long, :whole("ok".bytes)]
}
