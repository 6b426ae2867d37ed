import widgets/dialog
import ../rules/plan { most_steps }

pub view Help(on.close) {
  <dialog.Dialog class="help" aria-label="How to play" on.close={on.close()}>
    <h2 tabindex="-1" autofocus>"How to play"</h2>
    <dl>
      <dt>"Fill your list."</dt>
      <dd>
        "You need everything on it in your boat at once. Ten pineapples won't buy it all, so find a fruit that one trader sells cheaply and another loves."
      </dd>
      <dt>"Every trader has secret values."</dt>
      <dd>
        "Call a pineapple 6. Then each other fruit is worth a whole number from 1 to 12, which differs from boat to boat and never changes."
      </dd>
      <dt>"A yes is binding."</dt>
      <dd>
        "A trader says yes if your basket is worth at least as much to them as theirs, and gives no change. A no costs only daylight, so start greedy."
      </dd>
      <dt>"The chart keeps track."</dt>
      <dd>
        "It crosses off each value that the answers contradict. A taller bar fits more of the combinations that are left. The percentage for an offer counts the combinations left, and isn't the trader's real chance of saying yes."
      </dd>
      <dt>"Each offer moves the sun."</dt>
      <dd>"Finish by noon for three stars, by sunset for two, or any time after for one."</dd>
      <dt>"Planning is free."</dt>
      <dd>
        "Switch the baskets to “Plan” to line up as many as {most_steps} swaps without offering any. Each step is judged as if the earlier ones had been accepted, and is blocked if it's a sure no or its fruit wouldn't be there. To reorder steps, drag one, or press its handle and then tap its new place or use the arrow keys. “Offer step 1” makes a real offer, and a yes takes that step off the plan."
      </dd>
      <dt>"You can get stuck."</dt>
      <dd>
        "Every market can be solved from the start of a day, but overpaying can put the list out of reach without the page noticing. “Start over” is the way out."
      </dd>
    </dl>
    <footer><button class="primary" on.click={on.close()}>"Back to the boats"</button></footer>
  </dialog.Dialog>
}
