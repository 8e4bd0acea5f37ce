// Draws the controls of a film that has sound. player.js finds them by their classes.
import markup

const panel_height = 112

// A wide film is shrunk to fit the screen, so past this width its controls grow to make up for it.
const widest_panel = 1120

pub fn height(film_width: Size) -> Size {
  panel_height * max(film_width, widest_panel) / widest_panel
}

// player.js writes the time that has been reached in the same way.
fn clock(seconds: Size) -> Text {
  minutes = seconds / 60
  start = if minutes < 60 { "{minutes}" } else { "{minutes / 60}:{(minutes % 60).zero_pad(2)}" }
  "{start}:{(seconds % 60).zero_pad(2)}"
}

expect [7, 60, 3599, 3607].map(seconds => clock(seconds)) == ["0:07", "1:00", "59:59", "1:00:07"]

pub fn draw(film_width: Size, top: Size, seconds: Size) -> Html {
  width = min(film_width, widest_panel)
  bar_length = width - 40

  // Under a single face, a long film's times need smaller figures.
  length = clock(seconds)
  font_size = min(32, (width - 92) * 8 / 5 / "{length} / {length}".size)
  """
    <svg class="controls" y="{top}" width="{film_width}" height="{height(film_width)}"
      viewBox="0 0 {width} {panel_height}">
    <rect width="{width}" height="{panel_height}" fill="#1d2b36"/>
    <g class="bar" transform="translate(20 23)" cursor="pointer">
      <rect x="-20" y="-23" width="{width}" height="46" fill="transparent"/>
      <rect class="track" y="-7" width="{bar_length}" height="14" rx="7" fill="#8499a8"/>
      <rect class="played" y="-7" width="0" height="14" rx="7" fill="#f2b632"/>
      <circle class="knob" r="14" fill="#fff"/>
    </g>
    <g class="button" transform="translate(42 76)" cursor="pointer" role="button"
      aria-label="Play or pause">
      <circle r="28" fill="#f2b632"/>
      <path class="play" d="M-9-15L16 0L-9 15Z" fill="#1d2b36"/>
      <path class="pause" d="M-12-14H-4V14H-12ZM4-14H12V14H4Z" fill="#1d2b36" display="none"/>
    </g>
    <text class="clock" x="84" y="{76 + font_size / 3}" font-size="{font_size}" fill="#fff"
      font-weight="bold" text-anchor="start"><tspan class="time">0:00</tspan> / {length}</text>
    </svg>
    """
}
