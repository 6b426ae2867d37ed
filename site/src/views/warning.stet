// A box that warns of work that's lost, or may be. A screen reader reads it out when it appears.
pub view Warning(children: view()) {
  <div class="alert warning" role="alert">children()</div>
}
