// The two baskets on a pair of scales, weighed by what the chart knows.
import ../art/heap { Heap }
import ../cast { Person }
import ../rules/chart { Chart }
import ../rules/fruit { Basket }
import ../rules/reading
import ../rules/values { Swap }

pub view Scales(chart: Chart, swap: Swap, person: Person) {
  <svg
    class="scales lean-{reading.lean(chart, swap).name}"
    viewBox="-230 -18 460 150"
    role="group"
    aria-label="Scales"
  >
    <path class="stand" d="M-4 0H4L7 104Q34 106 36 116H-36Q-34 106-7 104Z"/>
    <g class="beam">
      <g transform="translate(-135 0)"><Pan basket={swap.give} chart={chart} person={person}/></g>
      <g transform="translate(135 0)"><Pan basket={swap.get} chart={chart} person={person}/></g>
      <path class="pole" d="M-137 0Q0-10 137 0"/>
    </g>
    <circle class="pivot" cy="-4" r="7"/>
    <text class="doubt" y="30" aria-hidden="true">"?"</text>
  </svg>
}

view Pan(basket: Basket, chart: Chart, person: Person) {
  <g class="pan">
    <path class="cords" d="M-58 70 0 0 58 70"/>
    <g transform="translate(0 72)"><Heap basket={basket} width={104.0}/></g>
    <path class="wicker" d="M-60 70Q-54 92-32 92H32Q54 92 60 70Z"/>
    <path class="weave" d="M-52 78H52M-44 85H46"/>
    if not basket.is_empty() and chart.worth(basket) is some(worth) {
      <text y="111">"worth " <tspan>{worth.in_words()}</tspan> " to {person.title}"</text>
    }
  </g>
}
