// Lays out the printed pages. A page is 190 by 256 mm, so it fits both A4 and Letter at full size,
// and one unit is 0.4 mm. The gap that `legibility` asks for depends on that scale.
import markup
import ./liters
import ./picture { ink }
import ./plumbing { front_to_back }
import ./puzzle { Puzzle }
import ./story

const title = "Which rain barrel fills first?"

pub fn question(puzzle: Puzzle) -> Text {
  below: Html = """
    <g font-size="9">
    <text x="18" y="543">Every tank starts empty. The rain is a slow trickle, and only the funnel catches it.</text>
    <text x="18" y="558">The pipes are so thin that they hold no water. Water gets into a pipe at its lower edge.</text>
    <text x="18" y="573">Each line on the wall is level, so use the lines to compare heights.</text>
    {picture.plug("legend", 24, 587)}<text x="35" y="590">This is a plug. No water gets past it.</text>
    </g>
    <text x="18" y="622" font-size="13" font-weight="bold">The first tank to overflow is</text>
    <line x1="218" y1="624" x2="278" y2="624" stroke="{ink}"/>

    """
  page(puzzle, "Follow the water. Which tank overflows first?", picture.empty(puzzle), below)
}

pub fn key(puzzle: Puzzle) -> Text {
  below: Html = """
    <g font-size="7.5">
    <text x="18" y="533" font-weight="bold">What happens, and the rain so far</text>
    {steps(puzzle)}<text x="18" y="622"><tspan font-weight="bold">Held:</tspan> {story.water_held(puzzle)} L</text>
    <text x="18" y="632"><tspan font-weight="bold">Poured in:</tspan> {liters.text(puzzle.outcome.water.poured)} L</text>
    <text x="458" y="632" text-anchor="end">Heights are in cm. Every tank is {front_to_back} cm from front to back.</text>
    </g>

    """
  page(puzzle, "Key: tank {puzzle.answer()} overflows first.", picture.filled(puzzle), below)
}

// Lists the steps in two columns. There's room for 16. Each wet tank adds at most two, and at most
// 8 tanks are wet, since the largest puzzle has three plugs and a false trail.
fn steps(puzzle: Puzzle) -> Html {
  told = story.steps(puzzle)
  rows = told.size.ceil_div(2)
  spacing = min(72 / rows, 13)
  var parts = List<Html>()
  for index, step in told {
    (x, y) = (18 + 228 * (index / rows), 546 + spacing * (index % rows))
    parts.push("""
      <text x="{x}" y="{y}">{index + 1}. {step.sentence} <tspan fill="#1565a8">({step.poured} L)</tspan></text>

      """)
  }

  Html.join(parts)
}

fn page(puzzle: Puzzle, subtitle: Str, scene: Html, below: Html) -> Text {
  svg: Html = """
    <svg xmlns="http://www.w3.org/2000/svg" width="190mm" height="256mm" viewBox="0 0 475 640" font-family="Helvetica, Arial, sans-serif" fill="{ink}">
    <title>{title}</title>
    <rect width="475" height="640" fill="#fff"/>
    <text x="18" y="22" font-size="19" font-weight="bold">{title}</text>
    <text x="18" y="38" font-size="10">{subtitle}</text>
    <text x="458" y="38" font-size="7.5" text-anchor="end">Puzzle {puzzle.number}, with {puzzle.layout.size} tanks</text>
    <g transform="translate(18 108)">
    {scene}</g>
    {below}</svg>

    """
  svg.xml()
}
