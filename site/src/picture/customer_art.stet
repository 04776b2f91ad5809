// Draws a customer's head, which is about 120 across and centered on the origin.

pub table Animal | fur: Literal | shirt: Literal {
  cat            | "#f2a65a"    | "#5f8fa8"
  bear           | "#a9744f"    | "#7fa885"
  rabbit         | "#f4efe8"    | "#d9836a"
  frog           | "#8cc269"    | "#8d7fab"
  pig            | "#f6b8bd"    | "#e3bd72"
}

// All five come every day, and a different one is first.
pub fn animal_at(day: Int, turn: Int) -> Animal {
  Animal.all[(2 * (day - 1) + turn).floor_mod(Animal.all.size)]
}

pub view Head(animal: Animal, is_pleased: Bool) {
  live eye_height = if animal == :frog { -62 } else { -10 }

  <g class="head {animal.name}" class.pleased={is_pleased} fill={animal.fur}>
    <Ears animal={animal}/>
    <ellipse class="fur" rx="62" ry="54"/>
    <Nose animal={animal}/>
    if is_pleased {
      <path class="feature" d="M-36 {@eye_height + 4}q10 -18 20 0m32 0q10 -18 20 0"/>
      <path class="cheeks" d="M-44 14h0M44 14h0"/>
      <path class="grin" d="M-22 24h44a22 22 0 0 1 -44 0z"/>
    } else {
      <path class="eyes" d="M-26 {@eye_height - 2}v4m52 0v-4"/>
      <path class="feature" d="M-9 31q9 5 18 0"/>
    }
  </g>
}

view Ears(animal: Animal) {
  for side in [-1, 1] {
    <g class="fur" transform="scale({side} 1)">
      match animal {
        :cat => <path d="M56 -20L54 -76L12 -50Z"/>
        :bear => <circle cx="44" cy="-46" r="22"/>
        :rabbit => <ellipse cx="26" cy="-66" rx="15" ry="40"/>
        :frog => <circle cx="26" cy="-56" r="24"/>
        :pig => <path d="M20 -50Q56 -78 74 -34L52 -24Z"/>
      }
    </g>
  }
}

view Nose(animal: Animal) {
  match animal {
    :cat => <path
      class="feature"
      d="M-5 8h10l-5 6zM-48 6l-28 -6M-48 18l-26 6M48 6l28 -6M48 18l26 6"
    />
    :bear => <ellipse class="nose" cy="9" rx="14" ry="9"/>
    :rabbit => <ellipse cy="9" rx="9" ry="6" fill="#e8899b"/>
    :frog => <path class="feature" d="M-8 0h0M8 0h0"/>
    :pig => {
      <ellipse class="fur" cy="8" rx="19" ry="13"/>
      <path class="feature" d="M-7 6v4M7 6v4"/>
    }
  }
}
