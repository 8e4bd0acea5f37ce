// Draws the key to the mouth shapes, with the sounds that each one shows.
import markup
import ./art
import ./sounds { Shape, Sound }

const columns = 5
const cell_width = 190
const row_height = 380

fn draw_shape(shape: Shape) -> Html {
  var labels = List<Html>()
  for at, sound in Sound.all.filter(sound => sound.shape == shape) {
    labels.push(
      "<text y='{112 + 22 * at}'><tspan font-weight='bold'>{sound}</tspan> as in {sound.example}</text>"
    )
  }

  x = Int(shape) % columns * cell_width + cell_width / 2
  y = Int(shape) / columns * row_height + 75
  """
    <g transform="translate({x} {y})">
    <rect x="-70" y="-50" width="140" height="105" rx="30" fill="#f6c9a0"/>
    <g stroke="#33262b" stroke-width="4" stroke-linecap="round" stroke-linejoin="round">
    {art.mouth(shape)}
    </g>
    <text y="84" font-size="22" font-weight="bold">{shape.name}</text>
    {labels}
    </g>
    """
}

pub fn draw() -> Text {
  width = columns * cell_width
  height = Shape.all.size.ceil_div(columns) * row_height
  svg: Html = """
    <svg xmlns="http://www.w3.org/2000/svg" viewBox="0 0 {width} {height}"
      font-family="sans-serif" font-size="16" text-anchor="middle" fill="#33262b">
    <rect width="{width}" height="{height}" fill="#fff"/>
    {Shape.all.map(shape => draw_shape(shape))}
    </svg>
    """
  svg.xml()
}
