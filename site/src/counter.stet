// The Stand's order, how her day is going, and the buttons that deal with a customer.
import icons { Icon }
import ./keys
import ./picture/paint { color_of }
import ./play
import ./rules/day { Day, Merit, Visit }
import ./rules/orders { Order }
import ./rules/tint { Tint }
import ./scorecard

table praise(merit: Merit) -> Str {
  :right_drink  => "Right drink"
  :close_amount => "Within 5 drops"
  :true_mix     => "True to the recipe"
}

pub view Counter(today: Day) {
  <section class="counter" aria-label="The stand">
    <ul class="figures">
      <li>"Day {today.number}"</li>
      <li><Coin/>{today.coins().with_noun("coin", "coins")}</li>
      <li>"{today.waiting()} more waiting"</li>
      <li>"Best day: {scorecard.best_day}"</li>
    </ul>
    <div class="order" aria-live="polite">
      if today.order() is some(order) {
        <OrderSlip order={order}/>
      } else {
        <b class="takings">"Takings: {today.coins().with_noun("coin", "coins")}"</b>
        <button class="primary" on.click={next_day()}>"Next day"</button>
      }
    </div>
    <div class="receipt" role="status">
      if today.visits.last() is some(visit) { <Receipt visit={visit}/> }
    </div>
    <div class="buttons">
      <PressOnce id="serve" class="primary" aria-disabled={today.is_over()} on.click={play.serve()}>
        <Icon name={icons.hand_platter}/>"Serve"
      </PressOnce>
      <PressOnce on.click={play.tip_out()}><Icon name={icons.paint_bucket}/>"Tip out"</PressOnce>
      <PressOnce aria-disabled={today.is_over()} on.click={play.sell_out()}>
        <Icon name={icons.ban}/>"Sold out"
      </PressOnce>
    </div>
  </section>
}

// The button goes, and the toy's keys work only while the focus is somewhere in the page.
fn next_day() {
  play.next_day()
  Window.focus("serve")
}

view OrderSlip(order: Order) {
  live dyes = order.hue.dyes()

  <Swatch color={order.hue.recipe()}/>
  <div>
    <b>"{order.amount} {order.hue.name}"</b>
    <p class="recipe">
      if @dyes.size == 1 { "Only " } else { "Equal parts " }
      for i, dye in @dyes key i {
        if i > 0 { " + " }
        <span><Swatch color={dye.tint()}/>{dye.name}</span>
      }
    </p>
  </div>
}

view Receipt(visit: Visit) {
  if visit.drink is none { <span>"Sold out, so no coins."</span> }
  for merit in visit.merits() {
    <span><Coin/><span class="sr-only">"A coin: "</span>{praise(merit)}</span>
  }
}

view Swatch(color: Tint) {
  (r, g, b) = color_of(color)

  <svg class="swatch" viewBox="0 0 2 2" aria-hidden="true">
    <circle cx="1" cy="1" r="1" fill="rgb({r} {g} {b})"/>
  </svg>
}

view Coin() { <span class="coin"></span> }

// A held Enter would otherwise send the whole line away.
view PressOnce(children: view(), ...button) {
  <button on.keydown={keys.ignore_held_enter(event)} ...>children()</button>
}
