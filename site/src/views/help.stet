import widgets/dialog

pub view Help(on.close) {
  <dialog.Dialog class="help" aria-label="How to play" on.close={on.close()}>
    <h2 tabindex="-1" autofocus>"How to play"</h2>
    <dl>
      <dt>"Fill your list."</dt>
      <dd>
        "You need everything on it in your boat at once. Ten pineapples won't buy it all, so find a fruit that one trader sells cheaply and another loves."
      </dd>
      <dt>"Every trader has secret values."</dt>
      <dd>
        "Call a pineapple 6. Then each other fruit is worth a whole number from 1 to 12, which differs from boat to boat and never changes."
      </dd>
      <dt>"A yes is binding."</dt>
      <dd>
        "A trader says yes if your basket is worth at least as much to them as theirs, and gives no change. A no costs only daylight, so start greedy."
      </dd>
      <dt>"The chart keeps track."</dt>
      <dd>
        "It crosses off each value that the answers contradict. A taller bar fits more of the combinations that are left. The percentage for an offer counts the combinations left, and isn't the trader's real chance of saying yes."
      </dd>
      <dt>"Each offer moves the sun."</dt>
      <dd>"Finish by noon for three stars, by sunset for two, or any time after for one."</dd>
      <dt>"You can get stuck."</dt>
      <dd>
        "Every market can be solved from the start of a day, but overpaying can put the list out of reach without the page noticing. “Start over” is the way out."
      </dd>
    </dl>
    <footer><button class="primary" on.click={on.close()}>"Back to the boats"</button></footer>
  </dialog.Dialog>
}
