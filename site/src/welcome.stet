// What a visitor sees: what the app is for, and the way in.
import ./sign_in { SignInForm }

pub view Welcome() {
  <main class="welcome">
    <div class="pitch">
      <div class="stack">
        <h1>"Will the barrier close?"</h1>
        <p>
          "Each engineer estimates the small failures in private. At closing, the team sees the overall risk, the smallest combinations that stop the barrier, and the disagreements that matter."
        </p>
      </div>
      <Barrier/>
    </div>
    <div class="way-in"><SignInForm/></div>
  </main>
}

// A row of gates between their piers, one of which is stuck open.
view Barrier() {
  <svg viewBox="0 0 600 200" aria-hidden="true">
    for i in 0..4 {
      <g transform="translate({i * 150} 0)">
        <rect class="gate" x="0" y={if i == 2 { 52 } else { 98 }} width="150" height="62"/>
        <path class="ribs" d="M0 {if i == 2 { 66 } else { 112 }} h150 m0 16 h-150 m0 16 h150"/>
      </g>
    }
    for i in 0..5 {
      <path class="pier" d="M{i * 150 - 12} 200 V34 h5 V14 h14 V34 h5 V200 Z"/>
    }
    <path
      class="swell"
      d="M0 150 q37 -16 75 0 t75 0 t75 0 t75 0 t75 0 t75 0 t75 0 t75 0 V200 H0 Z"
    />
    <path class="sea" d="M0 172 q50 14 100 0 t100 0 t100 0 t100 0 t100 0 t100 0 V200 H0 Z"/>
  </svg>
}
