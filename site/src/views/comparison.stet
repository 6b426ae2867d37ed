// Every trader's chart at once, grouped by fruit, to show where to buy each and where to sell it.
import ../cast { Person }
import ../rules/chart { Chart, scale }
import ../rules/fruit { Fruit }
import ../rules/reading
import ./value_chart { Axis, axis_height, column_x }

pub view Comparison(charts: List<Chart>, people: List<Person>, fruits: List<Fruit>) {
  live line_height = (260 / (people.size * fruits.size)).clamp(13, 24)
  live group_height = @line_height * people.size + 10
  live height = axis_height + @group_height * fruits.size

  <svg viewBox="-30 0 392 {@height + 1}" role="group" aria-label="Everyone's possible values">
    <Axis height={@height}/>
    for i, fruit in fruits key i {
      <g class="compared {fruit.name}" transform="translate(0 {axis_height + i * @group_height})">
        <use href="#shape-{fruit.name}" transform="translate(-15 {@group_height / 2}) scale(0.75)"/>
        for trader, person in people key trader {
          <Strip
            person={person}
            fruit={fruit}
            chart={charts[trader]}
            y={@line_height * trader + @line_height / 2 + 1}
          />
        }
        <path d="M-30 {@group_height}H362"/>
      </g>
    }
  </svg>
}

view Strip(person: Person, fruit: Fruit, chart: Chart, y: Int) {
  live runs = reading.runs(chart, fruit)

  <g
    class={person.name}
    role="img"
    aria-label="{fruit.one} to {person.title}: {reading.in_words(@runs)}"
  >
    <text x="45" y={y + 8}>{person.title}</text>
    for run in @runs key run.low {
      (left, right) = (column_x(run.low) - 10, column_x(run.high) + 10)
      <rect
        class.unknown={run.high - run.low + 1 == scale.size}
        x={left}
        y={y}
        width={right - left}
        height="9"
        rx="4.5"
        fill={person.shirt}
      />
    }
  </g>
}
