// Draws the controls of a film that has sound. player.js finds them by their classes.
import markup

const panel_height = 112

// A wide film is shrunk to fit the screen, so past this width its controls grow to make up for it.
const widest_panel = 1120

pub fn height(film_width: Size) -> Size {
  panel_height * max(film_width, widest_panel) / widest_panel
}

pub fn draw(film_width: Size, top: Size) -> Html {
  width = min(film_width, widest_panel)
  """
    <svg class="controls" y="{top}" width="{film_width}" height="{height(film_width)}"
      viewBox="0 0 {width} {panel_height}">
    <rect width="{width}" height="{panel_height}" fill="#1d2b36"/>
    <g class="button" transform="translate(42 76)" cursor="pointer" role="button"
      aria-label="Play or pause">
      <circle r="28" fill="#f2b632"/>
      <path class="play" d="M-9-15L16 0L-9 15Z" fill="#1d2b36"/>
      <path class="pause" d="M-12-14H-4V14H-12ZM4-14H12V14H4Z" fill="#1d2b36" display="none"/>
    </g>
    </svg>
    """
}
