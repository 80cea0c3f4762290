// What's in the ideas' place until they've been paid for.
import ./hearts { waiter_price }
import ./referee
import ./tonight

pub view Waiter() {
  <div class="waiter">
    <svg viewBox="0 0 120 64" aria-hidden="true">
      <circle cx="60" cy="9" r="6" fill="#b98a4e"/>
      <path d="M16 54C16 -2 104 -2 104 54Z" fill="#d9dde3" stroke="#a9aeb8" stroke-width="2"/>
      <path
        d="M28 44Q31 26 48 21"
        fill="none"
        stroke="#fff"
        stroke-width="4"
        stroke-linecap="round"
      />
      <rect x="4" y="53" width="112" height="7" rx="3.5" fill="#b98a4e"/>
    </svg>
    <p>"The waiter has twelve ideas for this round. Tags and the whole menu are free."</p>
    <button type="button" disabled={tonight.is_counting} on.click={referee.ask_waiter()}>
      "Ask the waiter " <b>"({waiter_price} hearts)"</b>
    </button>
  </div>
}
