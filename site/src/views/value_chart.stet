// One trader's chart, with a row of bars for each fruit.
import ../rules/chart { Answer, Chart, scale }
import ../rules/fruit { Fruit }
import ../rules/reading
import ../rules/values { Swap, Values, pineapple_value }

pub const axis_height = 40
const rows_height = 168
const tallest_row = 60

// The middle of a value's column.
pub fn column_x(value: Int) -> Int { 36 + 26 * value }

// If a swap is being weighed, each bar is split by how the trader would answer it. What a plan's
// earlier steps would rule out is only faded, since no real answer has. `supposed` has the rest.
pub view ValueChart(
  chart: Chart,
  supposed: Chart?,
  fruits: List<Fruit>,
  weighed: Swap?,
  truth: Values?,
) {
  live row_height = min(tallest_row, rows_height / fruits.size)
  live height = axis_height + @row_height * fruits.size
  live willing = weighed.map(swap => (supposed else chart).after(Answer { swap, is_yes: true }))

  <svg viewBox="0 0 362 {@height}" role="group" aria-label="Possible values">
    <Axis height={@height}/>
    for i, fruit in fruits key i {
      <g transform="translate(0 {axis_height + (i + 1) * @row_height - 2})">
        <Row
          fruit={fruit}
          chart={chart}
          supposed={supposed}
          willing={@willing}
          height={@row_height - 10}
        />
        if truth is some(values) {
          <circle
            class="truth {fruit.name}"
            role="img"
            aria-label="really {values.of(fruit)}"
            cx={column_x(values.of(fruit))}
            cy="-9"
            r="6"
          />
        }
      </g>
    }
  </svg>
}

pub view Axis(height: Int) {
  <g aria-hidden="true">
    <rect class="yardstick" x={column_x(pineapple_value) - 13} width="26" height={height} rx="6"/>
    <use href="#shape-pineapple" transform="translate({column_x(pineapple_value)} 13) scale(0.5)"/>
    <text class="aside" x={column_x(3)} y="17">"less than a pineapple"</text>
    <text class="aside" x={column_x(9) + 13} y="17">"more than a pineapple"</text>
    for value in scale { <text x={column_x(value)} y="37">"{value}"</text> }
  </g>
}

view Row(fruit: Fruit, chart: Chart, supposed: Chart?, willing: Chart?, height: Int) {
  live counts = chart.row(fruit)
  live kept_counts = supposed?.row(fruit) else @counts
  live yes_counts = willing?.row(fruit)
  live most = @counts.max() else 1

  <g
    class="chart-row {fruit.name}"
    role="img"
    aria-label="{fruit.one}: {reading.in_words(reading.runs(chart, fruit))}"
  >
    <use href="#shape-{fruit.name}" transform="translate(22 -16) scale(0.8)"/>
    <path class="baseline" d="M48 0H362"/>
    for value in scale {
      count = @counts[value - 1]
      <g data-value="{value}" transform="translate({column_x(value)} 0)">
        if count == 0 {
          <path class="cross" d="M-4-13 4-5M4-13-4-5"/>
        } else {
          <Bar
            height={max(5.0, F64(height * count) / F64(@most))}
            kept_share={F64(@kept_counts[value - 1]) / F64(count)}
            yes_share={@yes_counts.map(yes => F64(yes[value - 1]) / F64(count))}
          />
        }
      </g>
    }
  </g>
}

view Bar(height: F64, kept_share: F64, yes_share: F64?) {
  if kept_share < 1.0 {
    <rect class="faded" x="-10" y={-height} width="20" height={height} rx="2"/>
  }
  <rect
    class={if yes_share is none { "open" } else { "no" }}
    x="-10"
    y={-height * kept_share}
    width="20"
    height={height * kept_share}
    rx="2"
  />
  if yes_share is some(share) and share > 0.0 {
    <rect class="yes" x="-10" y={-height * share} width="20" height={height * share} rx="2"/>
  }
}
