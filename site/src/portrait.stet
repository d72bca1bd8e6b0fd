// A customer's face, which shows their mood.
import ./rules/customer { Customer, Mood }

pub view Portrait(customer: Customer, mood: Mood) {
  <svg
    class="portrait {customer.name} {mood.name}"
    viewBox="0 0 64 64"
    role="img"
    aria-label="{customer.called} the {customer.name}, {mood.name}"
  >
    <path class="coat" d="M11 66Q12 51 32 51T53 66Z"/>
    <g class="head">
      <Ear customer={customer}/>
      <g transform="matrix(-1 0 0 1 64 0)"><Ear customer={customer}/></g>
      <ellipse class="fur" cx="32" cy="38" rx="22" ry="18.5"/>
      if mood != :gone {
        <Features customer={customer}/>
        <Expression mood={mood} eye_level={if customer == :frog { 20 } else { 34 }}/>
      }
    </g>
  </svg>
}

// This is the left one. A frog's holds its eye.
view Ear(customer: Customer) {
  match customer {
    :rabbit => {
      <path class="fur" d="M19 26C9 4 18 -2 24 5Q29 12 29 23Z"/>
      <path class="pink" d="M22 22Q16 8 20 7Q25 9 25 21Z"/>
    }
    :cat => {
      <path class="fur" d="M11 32L11 10L29 21Z"/>
      <path class="pink" d="M14 26L14 15L23 21Z"/>
    }
    :frog => <circle class="fur" cx="22" cy="20" r="8.5"/>
    :pig => <path class="fur" d="M14 29Q5 21 7 14Q20 12 26 21Z"/>
    :owl => <path class="fur" d="M12 30L7 15L14 18L13 11L29 21Z"/>
    :bear => {
      <circle class="fur" cx="15" cy="22" r="8"/>
      <circle class="cream" cx="15" cy="22" r="4"/>
    }
  }
}

view Features(customer: Customer) {
  <ellipse class="pink" cx="17" cy="43" rx="3.5" ry="2.2"/>
  <ellipse class="pink" cx="47" cy="43" rx="3.5" ry="2.2"/>
  match customer {
    :rabbit => <path class="rosy" d="M29.5 39H34.5L32 42Z"/>
    :cat => {
      <path class="rosy" d="M30 39H34L32 41.5Z"/>
      <path d="M4 38L15 40M4 46L15 44M60 38L49 40M60 46L49 44M28 21V25M32 20V26M36 21V25"/>
    }
    :frog => {
      <path d="M29 35V36M35 35V36"/>
      <path class="rosy" d="M24 55L40 62V55L24 62Z"/>
    }
    :pig => {
      <ellipse class="rosy" cx="32" cy="39.5" rx="6" ry="4"/>
      <path d="M30 39V40M34 39V40"/>
    }
    :owl => {
      <circle class="lens" cx="22.5" cy="34" r="8.5"/>
      <circle class="lens" cx="41.5" cy="34" r="8.5"/>
      <path class="beak" d="M29 39H35L32 44Z"/>
    }
    :bear => {
      <ellipse class="cream" cx="32" cy="45.5" rx="10" ry="8.5"/>
      <ellipse class="ink" cx="32" cy="40.5" rx="3.4" ry="2.3"/>
    }
  }
}

view Expression(mood: Mood, eye_level: Int) {
  for x in [22, 42] {
    <g transform="translate({x} {eye_level})">
      match mood {
        :served => <path d="M-4 1.5Q0 -4.5 4 1.5"/>
        :fretting => {
          <circle class="lens" r="5"/>
          <circle class="ink" r="1.6"/>
        }
        else => {
          <circle class="ink" r="3.2"/>
          <circle class="cream" cx="1" cy="-1" r="1.1"/>
        }
      }
    </g>
  }

  match mood {
    :served => {
      <path class="rosy" d="M25 46H39A7 7 0 0 1 25 46Z"/>
      <path class="rosy" d="M55 15C44 8 51 0 55 6C59 0 66 8 55 15Z"/>
    }
    :fretting => {
      <ellipse class="ink" cx="32" cy="49.5" rx="3.2" ry="3.8"/>
      <path class="sweat" d="M56 20Q63 32 56 32T56 20Z"/>
    }
    else => <path d="M27 46.5Q32 51 37 46.5"/>
  }
}
