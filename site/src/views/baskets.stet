// What's in the two baskets, which boat they're at, and all that the player can do with them.
import ../open_market
import ../plans
import ../progress
import ../rules/boats { Offer }
import ../rules/draft
import ../rules/fruit { Basket }
import ../rules/plan { Change, Step, has_both_baskets }
import ../rules/values { Swap }
import ../rules/verdict { Setting }

// What the baskets are for.
type Purpose = real_offer | new_step | change(Step)

// A step that's being picked. `earlier` is the number of steps before it.
pub data Sketch { replaces: Step?, earlier: Int, setting: Setting }

pub helper two_baskets() {
  pub var chosen = 0
  var picked = Swap {}
  var wanted = Purpose.real_offer

  live sight = open_market.sight
  live steps = plans.plan.steps

  // Another tab may end the day, or remove the step that's being changed.
  live purpose: Purpose = match @wanted {
    _ if @sight.stage != :haggling => :real_offer
    :change(step) if not @steps.has(step) => :new_step
    else => @wanted
  }

  pub live sketch: Sketch? = match @purpose {
    :real_offer => none
    :new_step => sketch_in_place_of(none)
    :change(step) => sketch_in_place_of(step)
  }

  // A real offer is fitted to the boats, but a step is never trimmed.
  pub live offer = Offer {
    to: @chosen,
    swap: if @purpose == :real_offer {
      draft.within(@picked, @sight.cargo.hold, @sight.cargo.stocks[@chosen])
    } else {
      @picked
    },
  }

  // The chart only looks ahead once there's fruit in both baskets.
  live can_be_weighed = if @purpose == :real_offer {
    @sight.obstacle(@offer) is none
  } else {
    has_both_baskets(@offer.swap)
  }

  pub live weighed: Swap? = if @can_be_weighed { @offer.swap } else { none }

  fn sketch_in_place_of(replaces: Step?) -> Sketch {
    earlier = @steps.find_where(step => step == replaces) else @steps.size
    Sketch { replaces, earlier, setting: plans.walk.setting(earlier, @chosen) }
  }

  pub fn pick(swap: Swap) { @picked = swap }

  // The player's basket comes along to the next boat, but the trader's stays behind.
  pub fn row_to(trader: Int) {
    if trader != @chosen { @picked.get = Basket {} }
    @chosen = trader
  }

  // A refused offer stays in the baskets, to be sweetened.
  pub fn make_offer(made: Offer) {
    progress.record(open_market.bookmark, :offer(made))
    if @purpose == :real_offer and @sight.log.last()?.is_yes == true { @picked = Swap {} }
  }

  // While the player is planning, their baskets and their boat are left alone.
  pub fn offer_step(step: Step) {
    if @purpose == :real_offer { row_to(step.offer.to) }
    make_offer(step.offer)
    if @sight.stage == :haggling { close_step_if_gone() } else { put_away() }
  }

  // Fruit that was picked for a step is never left ready to offer.
  pub fn put_away() { empty_for(:real_offer) }

  // An offer that's in the baskets becomes a step.
  pub fn switch_to_plan() {
    if @purpose != :real_offer { return }
    @picked = @offer.swap
    @wanted = :new_step
  }

  pub fn switch_to_real_offer() {
    if @purpose != :real_offer { put_away() }
  }

  pub fn begin_step() {
    if @wanted is :change(_) { close_step() } else { switch_to_plan() }
    Window.focus("baskets")
  }

  pub fn open_step(step: Step) {
    @wanted = :change(step)
    @chosen = step.offer.to
    @picked = step.offer.swap
    Window.focus("baskets")
  }

  pub fn keep_step() {
    plans.change(if @purpose is :change(step) { :rewrite(step, @offer) } else { :add(@offer) })
    close_step()
  }

  pub fn close_step() { empty_for(:new_step) }

  pub fn change_plan(change: Change) {
    plans.change(change)
    close_step_if_gone()
  }

  fn close_step_if_gone() {
    if @wanted is :change(step) and not @steps.has(step) { close_step() }
  }

  fn empty_for(next: Purpose) {
    @picked = Swap {}
    @wanted = next
  }
}
