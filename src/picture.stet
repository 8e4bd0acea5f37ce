// Draws a film as an SVG. One with no controls plays by itself, with no script.
import markup
import ./art
import ./captions
import ./controls
import ./expression { Eyes }
import ./film { Actor, Film, Pose }
import ./lettering
import ./motion { Timeline }
import ./sounds { Shape }

const face_width = 280
const name_gap = 12  // Two names are at least this far apart.
const height = 500
const cell_height = 100

// Moves `content` to a new place on each frame. The SVG has a value for every frame, so a player
// shows the same frames as the sheet lists.
fn moving<T>(content: Html, poses: [T], timeline: Timeline, place: fn(T) -> (Int, Int)) -> Html {
  places = poses.map(pose => place(pose))
  (x, y) = places[0]  // A viewer that can't animate shows the first frame.
  """
    <g transform="translate({x} {y})">{motion.through(places, timeline)}{content}</g>
    """
}

// Shows one of the named drawings on each frame. They're stacked in a strip that slides behind a
// window one cell high, so two of them can never show at once.
fn one_of<T>(
  drawings: [(Text, Html)],
  poses: [T],
  timeline: Timeline,
  choose: fn(T) -> Int,
) -> Html {
  var cells = List<Html>()
  for at, (name, drawing) in drawings {
    cells.push("<g class='{name}' transform='translate(0 {at * cell_height})'>{drawing}</g>\n")
  }

  strip = moving(Html.join(cells), poses, timeline, pose => (0, -choose(pose) * cell_height))
  "<g clip-path='url(#window)'>{strip}</g>"
}

fn features(poses: [Pose], skin: Str, timeline: Timeline) -> Html {
  all_mouths = Shape.all.map(shape => ("{shape.name}", art.mouth(shape)))
  all_lids = Eyes.all.map(eyes => ("{eyes.name}", art.lids(eyes)))
  mouth = one_of(all_mouths, poses, timeline, pose => Int(pose.mouth))
  lids = one_of(all_lids, poses, timeline, pose => Int(pose.eyes))
  pupils = moving(art.pupils(), poses, timeline, pose => (8 * pose.gaze.direction, 0))
  brows =
    moving(art.brows(), poses, timeline, pose => (0, if pose.brows == :raised { -12 } else { 0 }))
  """
    {art.nose_and_cheeks()}
    <g class="gaze" transform="translate(0 -14)">{art.eye_whites()}{pupils}</g>
    <g class="eyes" transform="translate(0 -14)" fill="{skin}">{lids}</g>
    <g class="brows" transform="translate(0 -44)">{brows}</g>
    <g class="mouth" transform="translate(0 54)">{mouth}</g>
    """
}

fn balloons(actor: Actor, shown: Film, timeline: Timeline) -> Html {
  all = captions.group(actor.face.words)
  var drawings = List<(Text, Html)>()
  for caption in all { drawings.push(("balloon", art.balloon(caption.text))) }

  drawings.push(("silent", ""))
  showing = captions.showing(all, shown.fps, shown.frames())
  one_of(drawings, showing, timeline, caption => caption else all.size)
}

fn draw_actor(shown: Film, place: Size, timeline: Timeline, has_captions: Bool) -> Html {
  actor = shown.actors[place]
  words: Html = if has_captions { balloons(actor, shown, timeline) } else { "" }
  look = art.look(place)
  face = features(actor.poses, look.skin, timeline)

  // Sliding all the features sideways makes the head seem to turn.
  turning = moving(face, actor.poses, timeline, pose => (9 * pose.gaze.direction, 0))
  """
    <g class="face" transform="translate({place * face_width + face_width / 2} 250)">
    {art.head(look)}
    {turning}
    <g class="words" transform="translate(0 -185)">{words}</g>
    {lettering.draw(actor.face.name, :bold, room: face_width - name_gap, y: 233, color: "#fff")}
    </g>
    """
}

pub fn draw(shown: Film, has_captions: Bool, has_controls: Bool) -> Text {
  width = shown.actors.size * face_width
  timeline = Timeline { seconds: shown.seconds, loops: not has_controls }
  actors =
    List.filled_by(shown.actors.size, place => draw_actor(shown, place, timeline, has_captions))
  panel: Html = if has_controls {
    controls.draw(width, top: height, seconds: shown.seconds)
  } else {
    ""
  }

  full_height = if has_controls { height + controls.height(width) } else { height }
  svg: Html = """
    <svg xmlns="http://www.w3.org/2000/svg" viewBox="0 0 {width} {full_height}"
      font-family="sans-serif" text-anchor="middle">
    <clipPath id="window">
      <rect x="{-face_width / 2}" y="{-cell_height / 2}" width="{face_width}" height="{cell_height}"/>
    </clipPath>
    <rect width="{width}" height="{height}" fill="#d8eef5"/>
    <rect y="450" width="{width}" height="50" fill="#3b5568"/>
    <g stroke="#33262b" stroke-width="4" stroke-linecap="round" stroke-linejoin="round">
    {actors}
    </g>{panel}
    </svg>

    """
  svg.xml()
}
