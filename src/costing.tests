import ./amounts { Precise }
import ./bill { Span }
import ./helpers { nodes_for, pieces_for, reading, span }

fn pieces(readings: [Reading], spans: [Span]) -> List<Text> {
  nodes = nodes_for(spans)
  pieces_for(readings, spans).map(piece => {
    names = piece.running.map(each => nodes[each.activity].path.join("/")).join(" ")
    usage = Precise { billionths: piece.usage }
    "{piece.start.seconds()}..{piece.end.seconds()} #{piece.reading} {usage} [{names}]"
  })
}

test "time is cut at the ends of spans and of readings" {
  expect pieces([reading(10, 20, 50), reading(0, 10, 10)], [span("a", 2, 14), span("b", 10, 20)])
    == ["0..2 #1 2 []", "2..10 #1 8 [a]", "10..14 #0 20 [a b]", "14..20 #0 30 [b]"]
}

test "time that wasn't metered is left out" {
  spans = [span("a", -5, 25), span("b", 12, 18), span("c", 15, 99)]
  expect pieces([reading(0, 10, 1), reading(20, 30, 1)], spans)
    == ["0..10 #0 1 [a]", "20..25 #1 0.5 [a c]", "25..30 #1 0.5 [c]"]
}

test "a reading's pieces add up to it, even if it doesn't divide" {
  expect pieces([reading(0, 3, -1)], [span("a", 1, 2)])
    == ["0..1 #0 -0.333333333 []", "1..2 #0 -0.333333333 [a]", "2..3 #0 -0.333333334 []"]
}
