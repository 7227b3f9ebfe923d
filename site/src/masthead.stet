// The bar along the top. It stays in view, so that the total can be watched from anywhere.
import icons { Icon }
import ./state
import ./wording

pub view Masthead() {
  <header class="masthead">
    <span class="logo"><Icon name={icons.train_front}/></span>
    <hgroup>
      <h1>"Commuter Pass or Single Fares?"</h1>
      <p class="wide-only">
        "Put in your own days and fares. They’re kept in this browser, and go nowhere else."
      </p>
    </hgroup>
    <p class="running-total">
      <small>
        if state.best.given_up > 0 { "This plan" } else { "Cheapest" }
      </small>
      " {wording.yen(state.best.plan.total)}"
    </p>
    <div class="history">
      <button
        class="ghost icon"
        aria-label="Undo"
        data-tip="Undo"
        disabled={not state.can_undo}
        on.click={state.undo_change()}
      >
        <Icon name={icons.undo_2}/>
      </button>
      <button
        class="ghost icon"
        aria-label="Redo"
        data-tip="Redo"
        disabled={not state.can_redo}
        on.click={state.redo_change()}
      >
        <Icon name={icons.redo_2}/>
      </button>
    </div>
  </header>
}
