// Draws what's behind the Stand's table: the customer, and a shelf with the served drinks and the
// bucket. No glass can be lifted as high as the shelf, so those stay in sight.
import ../rules/day { Day }
import ../rules/room
import ../rules/tint { Drink }
import ./customer_art { Animal, Head, animal_at }
import ./paint { color_of }

const shelf_top = 88.0
const shelf_spacing = 160.0

// A served glass is this deep, in pixels, for each drop.
const served_depth = 0.28

// While `is_thanking` is true, the customer who has just been served stays at the table.
pub view Stall(today: Day, bucket: Drink, is_thanking: Bool) {
  live next_turn = today.visits.size
  live just_served = if is_thanking { today.visits.last()?.drink } else { none }

  <rect class="shelf" y={shelf_top} width={room.width} height="12"/>
  for turn, visit in today.visits key turn {
    drink = visit.drink else continue
    <g class="served" transform="translate({60.0 + F64(turn) * shelf_spacing} {shelf_top})">
      <g transform="translate(0 -30) scale(0.54)">
        <Head animal={animal_at(today.number, turn)} is_pleased={true}/>
      </g>
      <g transform="translate(66 0)"><Tumbler drink={drink}/></g>
    </g>
  }
  <g transform="translate(1110 {shelf_top})"><Bucket contents={bucket}/></g>
  if @just_served is some(drink) {
    <Customer animal={animal_at(today.number, @next_turn - 1)} drink={drink} is_pleased={true}/>
  } else if today.order() is some(order) {
    <Customer
      key={@next_turn}
      animal={animal_at(today.number, @next_turn)}
      drink={Drink { amount: order.amount, tint: order.hue.recipe() }}
      is_pleased={false}
    />
  }
}

// One who's waiting asks for the drink, and one who's pleased holds it.
view Customer(animal: Animal, drink: Drink, is_pleased: Bool) {
  <g class="customer" transform="translate(1050 500)">
    <g class={if is_pleased { "hops" } else { "walks-up" }}>
      <path d="M-78 152Q-78 44 0 44T78 152Z" fill={animal.shirt}/>
      <g transform="scale(1.15)"><Head animal={animal} is_pleased={is_pleased}/></g>
      <path
        class="speech"
        d="M-94 -266h188q24 0 24 24v84q0 24 -24 24h-156l-6 48l-22 -48h-4q-24 0 -24 -24v-84q0 -24 24 -24z"
      />
      if is_pleased {
        <text y="-184">"Thanks!"</text>
        <g transform="translate(-70 140) scale(1.3)"><Tumbler drink={drink}/></g>
        <circle cx="-40" cy="112" r="17" fill={animal.fur}/>
      } else {
        <g transform="translate(-62 -152) scale(1.4)"><Tumbler drink={drink}/></g>
        <text x="44" y="-184">"{drink.amount}"</text>
      }
    </g>
  </g>
}

view Tumbler(drink: Drink) {
  (r, g, b) = color_of(drink.tint)
  depth = (F64(drink.amount) * served_depth).round()

  <rect x="-22" y="-68" width="44" height="68" fill="#ffffffb0"/>
  <rect class="poured" x="-22" y={-depth} width="44" height={depth} fill="rgb({r} {g} {b})"/>
  <path class="outline" d="M-22 -68V0H22V-68"/>
}

view Bucket(contents: Drink) {
  (r, g, b) = color_of(contents.tint)

  <g class="bucket">
    <path class="outline" d="M-46 -54C-46 -92 46 -92 46 -54"/>
    <path class="tin" d="M-46 -54L-36 0H36L46 -54"/>
    <ellipse class="tin" cy="-54" rx="46" ry="11"/>
    if contents.amount > 0 {
      <ellipse class="slops" cy="-53" rx="40" ry="8" fill="rgb({r} {g} {b})"/>
    }
  </g>
}
