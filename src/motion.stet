// SVG's animation elements. The markup library won't fill in their attributes, so they're written
// unescaped. That's safe only because this module takes no text.
import markup

// A film of this many seconds either loops by itself, or stays still for player.js to move.
pub data Timeline { seconds: Size, loops: Bool }

// Moves its parent to each of the places in turn, for an equal time each, and then starts again.
// It runs a millisecond early, since a browser that's paused at a frame's start may round that time
// down into the frame before.
pub fn through(places: [(Int, Int)], timeline: Timeline) -> Html {
  begin = if timeline.loops { "-0.001s" } else { "indefinite" }
  values = places.map(((x, y)) => "{x} {y}").join(";")
  markup.any_html("""
    <animateTransform attributeName="transform" type="translate" calcMode="discrete"
      begin="{begin}" dur="{timeline.seconds}s" repeatCount="indefinite" values="{values}"/>
    """)
}
